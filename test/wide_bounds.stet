// Measures the examples of wide bounds that README.md warns of. If a figure here changes, the one
// in README.md has to change with it.
import concentration { ClassLimit, Summary }
import ./checks { Miss, expect_text, widest_share }
import ./summaries { heavy_tailed, merged_in_pairs, merged_in_turn, mostly_zero, summary_of }

const members = 1_000_000

// The widest top share, in percentage points.
fn width(summary: Summary, places: Int = 1) -> Text {
  (100.0 * widest_share(summary)).to_fixed(places)
}

fn check_heavy_tail() {
  amounts = List.filled_by(members, heavy_tailed)
  expect_text("merged in turn", width(merged_in_turn(amounts)), "4.6")
  expect_text("merged in pairs", width(merged_in_pairs(amounts)), "5.3")

  ranked = amounts.sorted().reversed()
  sweeps = List.filled_by(members, at => ranked[at / 1_000 + at % 1_000 * 1_000])
  for (max_classes, expected) in [(64, "2.1"), (128, "66.7"), (256, "51.8"), (512, "5.4")] {
    expect_text("sweeps in {max_classes}", width(summary_of(sweeps, max_classes)), expected)
  }

  expect_text("sweeps in 1024", width(summary_of(sweeps, 1_024), places: 2), "0.01")
  expect_text("sweeps merged in turn", width(merged_in_turn(sweeps)), "57.3")

  // Only a class for each distinct amount is certain to help.
  distinct = Set.of(amounts).size
  expect_text("the distinct amounts", "{distinct}", "62237")
  if not summary_of(sweeps, distinct).is_exact() { fail Miss { what: "sweeps: not exact" } }
}

// Counts the payers of a million members who come after two, one with 0 and one with 5.
fn payers_after_two(first_limit: ClassLimit) -> Text {
  var summary = Summary.new(256)
  summary.merge(summary_of([0, 5], first_limit))
  for at in 0..members { summary.add(mostly_zero(at)) }
  summary.with_at_least(1).members.text()
}

fn main() {
  check_heavy_tail()
  expect_text("after a mixed class", payers_after_two(1), "398600 to 400001")
  expect_text("after two classes", payers_after_two(2), "400001")
}
