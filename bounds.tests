import big { Integer }

fn ratio(low_numerator: i128, high_numerator: i128, denominator: i128) -> RatioBounds {
  RatioBounds { low_numerator, high_numerator, denominator }
}

test "bounds that meet are written once" {
  expect "{Bounds { low: 3, high: 3 }}" == "3"
  expect "{Bounds { low: 3, high: 5 }}" == "3 to 5"
  expect "{ratio(1, 1, 4)}" == "0.2500"
}

test "bounds are exact only if they meet" {
  expect Bounds { low: 3, high: 3 }.is_exact() and not Bounds { low: 3, high: 4 }.is_exact()
  expect ratio(1, 1, 1 << 100).is_exact() and not ratio(1, 2, 1 << 100).is_exact()
}

test "a ratio's text is rounded outward" {
  expect ratio(2, 2, 3).percent() == "66.6% to 66.7%"
  expect ratio(1, 1, 3).decimal(2) == "0.33 to 0.34"
  expect ratio(0, 7, 7).percent(0) == "0% to 100%"
  expect ratio(1, 1, 1 << 40).decimal() == "0.0000 to 0.0001"
}

test "the largest ratio can be written with the most places" {
  most = i128.max_value()
  expect ratio(most - 1, most, most).percent(16) == "99.9999999999999999% to 100.0000000000000000%"
}

test "a ratio converts to floats" {
  expect ratio(1, 3, 4).low() == 0.25 and ratio(1, 3, 4).high() == 0.75
}

// Reads a number such as "41.2%" as a count of its last decimal place, which is 412.
fn read_units(text: Str, places: Places, suffix: Str) -> i128 {
  expect text.ends_with(suffix)
  (whole, fraction) = text.trim_suffix(suffix).cut('.')
  expect (fraction is none) == (places == 0) and (fraction else "").size == places
  expect whole == "0" or whole.get(0) is some('1'..='9')
  digits = whole + (fraction else "")
  digits.to_u64() else panic("{text} isn't a number")
}

// The text has to hold the bounds, and no nearer numbers could.
fn expect_rounded_outward(text: Str, bounds: RatioBounds, scale: Int, places: Places, suffix: Str) {
  (first, second) = text.cut_text(" to ")
  low = read_units(first, places, suffix)
  high = read_units(second else first, places, suffix)
  expect (second is none) == (low == high)
  one = scale * 10.pow(places)
  denominator = bounds.denominator
  expect low * denominator <= bounds.low_numerator * one < (low + 1) * denominator
  expect (high - 1) * denominator < bounds.high_numerator * one <= high * denominator
}

test "every small ratio's text is rounded outward" {
  places = each(0..=16)
  for denominator in 1..=12 {
    for high in 0..=denominator {
      for low in 0..=high {
        bounds = ratio(low, high, denominator)
        expect_rounded_outward(bounds.decimal(places), bounds, 1, places, "")
        expect_rounded_outward(bounds.percent(places), bounds, 100, places, "%")
      }
    }
  }
}

test "any ratio's text is rounded outward, in whatever terms" (terms: [u64; 3], places: Places) {
  [low, high, denominator] = terms.map(term => i128(term)).sorted() else panic("there are three")
  if denominator == 0 { return }
  bounds = ratio(low, high, denominator)
  expect_rounded_outward(bounds.decimal(places), bounds, 1, places, "")
  expect_rounded_outward(bounds.percent(places), bounds, 100, places, "%")

  // A Gini coefficient's terms can take up nearly all of an i128.
  factor = Int.max_value()
  enlarged = ratio(low * factor, high * factor, denominator * factor)
  expect enlarged.percent(places) == bounds.percent(places)
  expect (enlarged.low() - F64(low) / F64(denominator)).abs() <= 1e-15
  expect (enlarged.high() - F64(high) / F64(denominator)).abs() <= 1e-15
  expect 0.0 <= enlarged.low() <= enlarged.high() <= 1.0
}

// Floats hold these small terms exactly, so dividing them gives the nearest float to the truth.
test "a ratio's floats are the nearest ones, in whatever terms" (terms: [u32; 3], factor: u64) {
  [low, high, denominator] = terms.map(term => i128(term)).sorted() else panic("there are three")
  if denominator == 0 or factor == 0 { return }
  enlarged = ratio(low * factor, high * factor, denominator * factor)
  expect enlarged.low() == F64(low) / F64(denominator)
  expect enlarged.high() == F64(high) / F64(denominator)
}

fn expect_nearest_float(part: i128, whole: i128) {
  expect nearest_float(part, whole)
    == Integer.from_i128(part).divide_to_float(Integer.from_i128(whole))
}

test "a fraction's float is what big integers give" (terms: [(u64, u64); 2]) {
  joined = terms.map(((high, low)) => (i128(high >> 1) << 64) + low)
  [part, whole] = joined.sorted() else panic("there are two")
  if whole == 0 { return }
  for shift in 0..127 { expect_nearest_float(part >> shift, whole) }
}

test "a fraction that's halfway between two floats, or barely off it, is rounded once" {
  halfway = ((i128(1) << 53) + each(1, 3)) << each(0, 1, 40, 72)
  expect_nearest_float(halfway + each(-1, 0, 1), (i128(1) << 126) + each(-1, 0, 1))
}

test "the smallest and the largest fractions have floats" {
  most = i128.max_value()
  expect_nearest_float(each(0, 1, most / 2, most / 2 + 1, most - 1, most), most)
}
