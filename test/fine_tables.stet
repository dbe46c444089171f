// Cuts large summaries into a thousand tiers. That would take minutes if each cut looked at all the
// classes.
import concentration { ClassLimit, Fraction, Summary, Tier }
import random

// A built program has this long for a table. Even a script is well within it.
const time_limit = 10s

data Miss { what: Text }

Miss is Shown {
  fn text(self) -> Text { @what }
}

fn summary_of(amounts: [Int], max_classes: ClassLimit) -> Summary {
  var summary = Summary.new(max_classes)
  for amount in amounts { summary.add(amount) }
  summary
}

// Returns a table of 1,000 equal tiers, if it comes in time and holds what sorting everyone gives.
fn checked_table(name: Str, summary: Summary, amounts: [Int]) -> List<Tier> {
  start = Clock.monotonic()
  tiers = summary.tier_table(List.filled_by(999, at => Fraction(at + 1, 1_000)))
  elapsed = Clock.monotonic() - start
  Console.print("{name}: in {elapsed}")
  if elapsed > time_limit { fail Miss { what: "{name}: too slow" } }
  if tiers.size != 1_000 { fail Miss { what: "{name}: {tiers.size} tiers" } }

  ranked = amounts.sorted().reversed()
  for at, tier in tiers {
    real = ranked[(ranked.size * at).ceil_div(1_000)..(ranked.size * (at + 1)).ceil_div(1_000)]
    entry = tier.entry_amount else fail Miss { what: "{name}: tier {at + 1} is empty" }
    if tier.members != real.size
        or not (tier.held.low <= real.sum() <= tier.held.high)
        or not (entry.low <= real[real.size - 1] <= entry.high) {
      fail Miss { what: "{name}: tier {at + 1} misses the truth" }
    }
  }

  tiers
}

fn expect_tier(tier: Tier, expected: Str) {
  found = "{tier.held} | {tier.entry_amount?.text() else "none"}"
  if found != expected { fail Miss { what: "a tier is {found}, and not {expected}" } }
}

// The owner's million members, with the answers that they worked out.
fn check_known() {
  scattered = List.filled_by(1_000_000, at => at * 7_919 % 1_000_003)
  joined = checked_table("100,000 classes", summary_of(scattered, 100_000), scattered)
  expect_tier(joined[0], "999502469 to 999502540 | 998997 to 999009")
  expect_tier(joined[500], "499499434 to 499499583 | 498992 to 499009")
  expect_tier(joined[999], "499433 to 499519 | 0")

  exact = checked_table("1,000,000 classes", summary_of(scattered, 1_000_000), scattered)
  expect_tier(exact[0], "999502500 | 999003")
  expect_tier(exact[500], "499499500 | 499000")
  expect_tier(exact[999], "499500 | 0")
}

// What's merged into an exact summary. Most of the classes still don't overlap each other, though
// all of them may be overlapped by a few.
type Overlap = nothing | one_crowd | scattered | nested | short

// Returns the amounts of each class that's to be merged in, which are all under `range`.
fn Overlap.groups(self, range: Int, edit rng: random.Rng) -> List<List<Int>> {
  match self {
    :nothing => []
    :one_crowd => [List.filled_by(200_000, _ => rng.below(range))]
    :scattered => List.filled_by(500, _ => List.filled_by(6, _ => rng.below(range)))
    :nested => List.filled_by(500, at => {
      margin = range / 1_000 * at
      [margin, margin + rng.below(range - 2 * margin), range - 1 - margin]
    })
    :short => List.filled_by(50_000, _ => {
      width = range / 10_000
      least = rng.below(range - width)
      List.filled_by(4, _ => least + rng.below(width))
    })
  }
}

// A table has to be quick whatever the size of the amounts, and however a few classes overlap the
// rest. Its entry amounts have to be just what asking for their ranks gives.
fn check_drawn(overlap: Overlap, bits: Int, edit rng: random.Rng) {
  name = "{overlap.name}, {bits} bits"
  var amounts = List.filled_by(200_000, _ => rng.below(1 << bits))
  var summary = summary_of(amounts, 1_000_000)
  for group in overlap.groups(1 << bits, edit rng) {
    summary.merge(summary_of(group, 1))
    amounts.extend(group)
  }

  tiers = checked_table(name, summary, amounts)
  for _ in 0..3 {
    at = rng.below(tiers.size)
    if tiers[at].entry_amount != summary.amount_at(tiers[..=at].sum(tier => tier.members)) {
      fail Miss { what: "{name}: tier {at + 1} has another entry amount than its rank" }
    }
  }
}

fn main() {
  var rng = random.new(1)
  for overlap in Overlap.all {
    for bits in [20, 44] { check_drawn(overlap, bits, edit rng) }
  }

  check_known()
}
