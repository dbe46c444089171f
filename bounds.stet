// What a summary answers with: two numbers that the truth lies between, or is one of.

pub data Bounds { low: Int, high: Int }

pub fn Bounds.is_exact(self) -> Bool { @low == @high }

// Returns the same bounds as a share of the total, or none if that's 0.
internal fn Bounds.share_of(self, total: Int) -> RatioBounds? {
  proved require 0 <= @low <= @high <= total
  claim is_share(result, self, total)

  if total == 0 { return none }
  RatioBounds { low_numerator: @low, high_numerator: @high, denominator: total }
}

pub Bounds is Shown {
  fn text(self) -> Text { span("{@low}", "{@high}") }
}

// Bounds on a number from 0 to 1, kept as exact fractions. These aren't in lowest terms.
pub data RatioBounds { low_numerator: i128, high_numerator: i128, denominator: i128 }
  where 0 <= low_numerator <= high_numerator <= denominator and denominator >= 1

// A percentage with this many decimal places still fits in an Int.
pub type Places = Int where 0 <= it <= 16

pub fn RatioBounds.is_exact(self) -> Bool { @low_numerator == @high_numerator }

// Each of these is the nearest float to its fraction, so the nearest to the truth lies within them.
pub fn RatioBounds.low(self) -> F64 { nearest_float(@low_numerator, @denominator) }
pub fn RatioBounds.high(self) -> F64 { nearest_float(@high_numerator, @denominator) }

// This rounds once. Dividing two floats would round each term first, if it's over 2^53.
internal fn nearest_float(part: i128, whole: i128) -> F64 {
  proved require 0 <= part <= whole and whole >= 1
  claim never panics
  claim if part == 0 { result == 0.0 }
  claim if part == whole { result == 1.0 }
  claim if whole <= 1 << 53 { identical(result, F64(part) / F64(whole)) }

  if whole <= 1 << 53 { return F64(part) / F64(whole) }
  if part == 0 { return 0.0 }
  if part == whole { return 1.0 }

  // Doubling the fraction until it's over a half gives the quotient more bits than a float has.
  var doubled = part, unit = 1.0 / F64(1 << 62)
  while doubled <= whole / 2 {
    decreases whole - doubled

    doubled *= 2
    unit /= 2.0
  }

  // Their sum is odd if the division leaves anything over, so that can't be taken for a tie.
  prove 0 < doubled <= whole
  below = i128(1 << 61).mul_div(doubled, whole, :floor) else panic("it's from 0 to 1")
  above = i128(1 << 61).mul_div(doubled, whole, :ceiling) else panic("it's from 0 to 1")
  F64(below + above) * unit
}

// Returns text such as "0.4120 to 0.4153". It's rounded outward, so it still holds the truth.
pub fn RatioBounds.decimal(self, places: Places = 4) -> Text {
  claim @is_rounded_outward_in(result, 1, places, "")

  @written(1, places, "")
}

// Returns text such as "41.2% to 41.6%", which is rounded outward too.
pub fn RatioBounds.percent(self, places: Places = 1) -> Text {
  claim @is_rounded_outward_in(result, 100, places, "%")

  @written(100, places, "%")
}

pub RatioBounds is Shown {
  fn text(self) -> Text {
    claim @is_rounded_outward_in(result, 1, 4, "")

    @decimal()
  }
}

fn RatioBounds.written(self, scale: Int, places: Places, suffix: Str) -> Text {
  require 1 <= scale <= 100
  claim @is_rounded_outward_in(result, scale, places, suffix)

  units = @rounded_outward(scale * units_in_one(places))
  range_text(units.low, units.high, places, suffix)
}

// Returns the bounds in whole units, of which `one` make 1.
fn RatioBounds.rounded_outward(self, one: Int) -> Bounds {
  require one >= 1
  claim 0 <= result.low <= one and 0 <= result.high <= one
  claim result.low == @low_numerator * one / @denominator
  claim result.high == (@high_numerator * one + @denominator - 1) / @denominator

  prove @low_numerator * one <= @high_numerator * one <= @denominator * one
  low = @low_numerator.mul_div(one, @denominator, :floor) else panic("it's from 0 to 1")
  high = @high_numerator.mul_div(one, @denominator, :ceiling) else panic("it's from 0 to 1")
  Bounds { low: Int(low), high: Int(high) }
}

fn range_text(low: Int, high: Int, places: Places, suffix: Str) -> Text {
  require low >= 0, high >= 0
  claim is_range(result, low, high, places, suffix)

  low_text = with_point(low, places) + suffix
  high_text = with_point(high, places) + suffix
  span(low_text, high_text)
}

fn units_in_one(places: Places) -> Int {
  claim result == 10.power(places) and 1 <= result <= 10_000_000_000_000_000

  10.pow(places)
}

fn with_point(units: Int, places: Places) -> Text {
  require units >= 0
  claim is_numeral(result, units, places)

  one = units_in_one(places)
  if places == 0 { "{units}" } else { "{units / one}.{(units % one).zero_pad(places)}" }
}

fn span(low: Str, high: Str) -> Text {
  if low == high { low } else { "{low} to {high}" }
}

// The claims are written in terms of these definitions, which are never compiled. They read the
// text as a user would, and measure numbers in units of the last decimal place.

// Whether the share is exactly `held` over the total. There's none of a total of 0.
pub spec fn is_share(share: RatioBounds?, held: Bounds, total: Int) -> Bool {
  ratio = share else return total == 0
  ratio.low_numerator == held.low
    and ratio.high_numerator == held.high
    and ratio.denominator == total
}

// Whether the text has the nearest numbers that enclose these bounds, when 1 is written as `scale`.
pub spec fn RatioBounds.is_rounded_outward_in(
  self,
  text: [u8],
  scale: Int,
  places: Int,
  suffix: [u8],
) -> Bool {
  one = scale * 10.power(places)
  low = @low_numerator * one / @denominator
  high = (@high_numerator * one + @denominator - 1) / @denominator
  is_range(text, low, high, places, suffix)
    and low * @denominator <= @low_numerator * one < (low + 1) * @denominator
    and (high - 1) * @denominator < @high_numerator * one <= high * @denominator
}

// Whether the text is "LOW to HIGH", or just one number if they're equal.
spec fn is_range(text: [u8], low: Int, high: Int, places: Int, suffix: [u8]) -> Bool {
  if low == high { return is_quantity(text, low, places, suffix) }
  any at in 0..text.size - 3 {
    is_quantity(text[..at], low, places, suffix)
      and text[at..at + 4] == " to "
      and is_quantity(text[at + 4..], high, places, suffix)
  }
}

spec fn is_quantity(text: [u8], units: Int, places: Int, suffix: [u8]) -> Bool {
  end = text.size - suffix.size
  end >= 0 and is_numeral(text[..end], units, places) and text[end..] == suffix
}

spec fn is_numeral(text: [u8], units: Int, places: Int) -> Bool {
  opaque

  if places <= 0 { return parsed_int(text) == units }
  point = text.size - places - 1
  point >= 0
    and text[point] == '.'
    and parsed_int(text[..point]) is some(whole)
    and parsed_int(text[point + 1..]) is some(fraction)
    and fraction >= 0
    and whole * 10.power(places) + fraction == units
}
