// Measures the examples of wide bounds that README.md warns of. If a figure here changes, the one
// in README.md has to change with it.
import concentration { ClassLimit, Summary }

const members = 1_000_000

data Miss { what: Text }

Miss is Shown {
  fn text(self) -> Text { @what }
}

fn expect_text(name: Str, found: Str, expected: Str) {
  if found != expected { fail Miss { what: "{name}: {found}, and not {expected}" } }
}

// Goes through nearly all the numbers up to a million, in a scattered order.
fn scattered(at: Int) -> Int { at * 7_919 % 1_000_003 }

fn summary_of(amounts: [Int], max_classes: ClassLimit) -> Summary {
  var summary = Summary.new(max_classes)
  for amount in amounts { summary.add(amount) }
  summary
}

fn merged_in_turn(amounts: [Int], max_classes: ClassLimit) -> Summary {
  var summary = Summary.new(max_classes)
  for shard in amounts.chunks(1_000) { summary.merge(summary_of(shard, max_classes)) }
  summary
}

fn merged_in_pairs(amounts: [Int], max_classes: ClassLimit) -> Summary {
  decreases amounts.size

  if amounts.size <= 1_000 { return summary_of(amounts, max_classes) }
  var summary = merged_in_pairs(amounts[..amounts.size / 2], max_classes)
  summary.merge(merged_in_pairs(amounts[amounts.size / 2..], max_classes))
  summary
}

// The most that the bounds on any top group's share are apart, in percentage points.
fn width(summary: Summary, places: Int = 1) -> Text {
  lower = summary.lower_curve()
  upper = summary.upper_curve()
  var widest = 0
  for corner in lower.points() + upper.points() {
    widest = max(widest, upper.held_by_top(corner.members) - lower.held_by_top(corner.members))
  }

  (100.0 * F64(widest) / F64(summary.total)).to_fixed(places)
}

fn check_heavy_tail() {
  amounts = List.filled_by(members, at => 1_000_000_000 / (scattered(at) + 10))
  expect_text("merged in turn", width(merged_in_turn(amounts, 256)), "4.6")
  expect_text("merged in pairs", width(merged_in_pairs(amounts, 256)), "5.3")

  ranked = amounts.sorted().reversed()
  sweeps = List.filled_by(members, at => ranked[at / 1_000 + at % 1_000 * 1_000])
  for (max_classes, expected) in [(64, "2.1"), (128, "66.7"), (256, "51.8"), (512, "5.4")] {
    expect_text("sweeps in {max_classes}", width(summary_of(sweeps, max_classes)), expected)
  }

  expect_text("sweeps in 1024", width(summary_of(sweeps, 1_024), places: 2), "0.01")
  expect_text("sweeps merged in turn", width(merged_in_turn(sweeps, 256)), "57.3")

  // Only a class for each distinct amount is certain to help.
  distinct = Set.of(amounts).size
  expect_text("the distinct amounts", "{distinct}", "62237")
  if not summary_of(sweeps, distinct).is_exact() { fail Miss { what: "sweeps: not exact" } }
}

// Counts the payers of a million members who come after two, one with 0 and one with 5.
fn payers_after_two(first_limit: ClassLimit) -> Text {
  var summary = Summary.new(256)
  summary.merge(summary_of([0, 5], first_limit))
  for at in 0..members {
    summary.add(if at % 10 < 6 { 0 } else { 1 + scattered(at) })
  }

  summary.with_at_least(1).members.text()
}

fn main() {
  check_heavy_tail()
  expect_text("after a mixed class", payers_after_two(1), "398600 to 400001")
  expect_text("after two classes", payers_after_two(2), "400001")
}
