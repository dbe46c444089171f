// What a summary answers with: two numbers that the truth lies between, or is one of.

pub data Bounds { low: Int, high: Int }

pub fn Bounds.is_exact(self) -> Bool { @low == @high }

pub Bounds is Shown {
  fn text(self) -> Text { span("{@low}", "{@high}") }
}

// Bounds on a number from 0 to 1, kept as exact fractions. These aren't in lowest terms.
pub data RatioBounds { low_numerator: i128, high_numerator: i128, denominator: i128 }
  where 0 <= low_numerator <= high_numerator <= denominator and denominator >= 1

// A percentage with this many decimal places still fits in an Int.
pub type Places = Int where 0 <= it <= 16

pub fn RatioBounds.is_exact(self) -> Bool { @low_numerator == @high_numerator }

// These two round as floats do, so either may be off in its last bits.
pub fn RatioBounds.low(self) -> F64 { F64(@low_numerator) / F64(@denominator) }
pub fn RatioBounds.high(self) -> F64 { F64(@high_numerator) / F64(@denominator) }

// Returns text such as "0.4120 to 0.4153". It's rounded outward, so it still holds the truth.
pub fn RatioBounds.decimal(self, places: Places = 4) -> Text { @written(1, places, "") }

// Returns text such as "41.2% to 41.6%", which is rounded outward too.
pub fn RatioBounds.percent(self, places: Places = 1) -> Text { @written(100, places, "%") }

pub RatioBounds is Shown {
  fn text(self) -> Text { @decimal() }
}

fn RatioBounds.written(self, scale: Int, places: Places, suffix: Str) -> Text {
  units = scale * 10.pow(places)
  low = @low_numerator.mul_div(units, @denominator, :floor) else panic("it's from 0 to 1")
  high = @high_numerator.mul_div(units, @denominator, :ceiling) else panic("it's from 0 to 1")
  span(with_point(Int(low), places) + suffix, with_point(Int(high), places) + suffix)
}

fn with_point(units: Int, places: Places) -> Text {
  one = 10.pow(places)
  if places == 0 { "{units}" } else { "{units / one}.{(units % one).zero_pad(places)}" }
}

fn span(low: Str, high: Str) -> Text {
  if low == high { low } else { "{low} to {high}" }
}
