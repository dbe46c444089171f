// Cuts large summaries into a thousand tiers. That would take minutes if each cut looked at all the
// classes.
import concentration { Tier }
import random
import ./checks { Miss, checked_table, expect_text }
import ./summaries { scattered, summary_of }

fn expect_tier(tier: Tier, expected: Str) {
  expect_text("a tier", "{tier.held} | {tier.entry_amount?.text() else "none"}", expected)
}

// A million distinct amounts, in too few classes for them and then in enough.
fn check_million() {
  amounts = List.filled_by(1_000_000, scattered)
  joined = checked_table("100,000 classes", summary_of(amounts, 100_000), amounts, 1_000)
  expect_tier(joined[0], "999502469 to 999502540 | 998997 to 999009")
  expect_tier(joined[500], "499499434 to 499499583 | 498992 to 499009")
  expect_tier(joined[999], "499433 to 499519 | 0")

  exact = checked_table("1,000,000 classes", summary_of(amounts, 1_000_000), amounts, 1_000)
  expect_tier(exact[0], "999502500 | 999003")
  expect_tier(exact[500], "499499500 | 499000")
  expect_tier(exact[999], "499500 | 0")
}

// What's merged into an exact summary. Most of the classes still don't overlap each other, though
// all of them may be overlapped by a few.
type Overlap = nothing | one_crowd | scattered | nested | short

// Returns the amounts of each class that's to be merged in, which are all under `range`.
fn Overlap.groups(self, range: Int, edit rng: random.Rng) -> List<List<Int>> {
  match self {
    :nothing => []
    :one_crowd => [List.filled_by(200_000, _ => rng.below(range))]
    :scattered => List.filled_by(500, _ => List.filled_by(6, _ => rng.below(range)))
    :nested => List.filled_by(500, at => {
      margin = range / 1_000 * at
      [margin, margin + rng.below(range - 2 * margin), range - 1 - margin]
    })
    :short => List.filled_by(50_000, _ => {
      width = range / 10_000
      least = rng.below(range - width)
      List.filled_by(4, _ => least + rng.below(width))
    })
  }
}

// A table has to be quick whatever the size of the amounts, and however a few classes overlap the
// rest. Its entry amounts have to be just what asking for their ranks gives.
fn check_drawn(overlap: Overlap, bits: Int, edit rng: random.Rng) {
  name = "{overlap.name}, {bits} bits"
  var amounts = List.filled_by(200_000, _ => rng.below(1 << bits))
  var summary = summary_of(amounts, 1_000_000)
  for group in overlap.groups(1 << bits, edit rng) {
    summary.merge(summary_of(group, 1))
    amounts.extend(group)
  }

  tiers = checked_table(name, summary, amounts, 1_000)
  for _ in 0..3 {
    at = rng.below(tiers.size)
    if tiers[at].entry_amount != summary.amount_at(tiers[..=at].sum(tier => tier.members)) {
      fail Miss { what: "{name}: tier {at + 1} has another entry amount than its rank" }
    }
  }
}

fn main() {
  var rng = random.new(1)
  for overlap in Overlap.all {
    for bits in [20, 44] { check_drawn(overlap, bits, edit rng) }
  }

  check_million()
}
