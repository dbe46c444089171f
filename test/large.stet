// Runs a million members through summaries in several orders and shapes of merge, and compares the
// bounds with what sorting everyone gives. They have to hold the truth, and be tight enough to use.
import concentration { Summary }
import random

const members = 1_000_000

// How far apart the bounds may be.
data Widths { gini: F64, share: F64 }

const when_added = Widths { gini: 0.0005, share: 0.002 }
const when_merged = Widths { gini: 0.008, share: 0.05 }

// Judging a join by its own two classes would leave shares 0.05 and 0.12 apart.
const when_growing = Widths { gini: 0.005, share: 0.01 }
const when_dropping = Widths { gini: 0.02, share: 0.02 }

data Miss { what: Text }

Miss is Shown {
  fn text(self) -> Text { @what }
}

fn summary_of(amounts: [Int]) -> Summary {
  var summary = Summary.new()
  for amount in amounts { summary.add(amount) }
  summary
}

fn merged_in_turn(amounts: [Int]) -> Summary {
  var summary = Summary.new()
  for shard in amounts.chunks(1_000) { summary.merge(summary_of(shard)) }
  summary
}

fn merged_in_pairs(amounts: [Int]) -> Summary {
  decreases amounts.size

  if amounts.size <= 1_000 { return summary_of(amounts) }
  var summary = merged_in_pairs(amounts[..amounts.size / 2])
  summary.merge(merged_in_pairs(amounts[amounts.size / 2..]))
  summary
}

fn check(
  name: Str,
  ranked: [Int],
  loosest: Widths,
  summarize: fn() -> Summary fails concentration.Refusal,
) {
  start = Clock.monotonic()
  summary = summarize()
  elapsed = Clock.monotonic() - start

  total = ranked.sum()
  if summary.count != ranked.size or summary.total != total { fail Miss { what: "{name}: totals" } }
  lower = summary.lower_curve()
  upper = summary.upper_curve()
  var held = 0, half = 0, differences: i128 = 0, widest_share = 0.0
  for above, amount in ranked {
    if 2 * held < total { half += 1 }
    held += amount
    differences += i128(amount) * (ranked.size - 1 - 2 * above)
    if above > 10_000 and above % 97 != 0 { continue }  // The curves bend most near the top.
    low = lower.held_by_top(above + 1)
    high = upper.held_by_top(above + 1)
    if not (low <= held <= high) { fail Miss { what: "{name}: top {above + 1}" } }
    widest_share = max(widest_share, F64(high - low) / F64(total))
  }

  halves = summary.fewest_for_half()
  if not (halves.low <= half <= halves.high) { fail Miss { what: "{name}: half" } }
  gini = summary.gini() else fail Miss { what: "{name}: no Gini" }
  if not (gini.low_numerator <= differences <= gini.high_numerator) {
    fail Miss { what: "{name}: Gini" }
  }

  Console.print("{name}: Gini {gini}, shares within {widest_share.to_fixed(4)}, in {elapsed}")
  if gini.high() - gini.low() > loosest.gini { fail Miss { what: "{name}: loose Gini bounds" } }
  if widest_share > loosest.share { fail Miss { what: "{name}: loose share bounds" } }
}

fn check_population(name: Str, amounts: [Int]) {
  rising = amounts.sorted()
  ranked = rising.reversed()
  check("{name}, as they come", ranked, when_added, () => summary_of(amounts))
  check("{name}, rising", ranked, when_added, () => summary_of(rising))
  check("{name}, falling", ranked, when_added, () => summary_of(ranked))
  check("{name}, merged in turn", ranked, when_merged, () => merged_in_turn(amounts))
  check("{name}, merged in pairs", ranked, when_merged, () => merged_in_pairs(amounts))
}

fn main() {
  var rng = random.new(1)
  check_population("uniform", List.filled_by(members, _ => rng.below(1_000_000_000)))
  skewed = List.filled_by(members, _ => 1_000_000_000_000 / (rng.below(1_000_000_000) + 1_000))
  check_population("skewed", skewed)

  // A crowd arrives late, inside a class that was formed without it.
  late = List.filled_by(members * 9 / 10, _ => 50_000 + rng.below(100))
  check_population("shifting", skewed[..members / 10] + late)

  // The range of the amounts doubles every 50,000 members.
  growing = List.filled_by(members, at => rng.below(1 << (10 + at / 50_000)))
  check("growing", growing.sorted().reversed(), when_growing, () => summary_of(growing))

  // After the first hundredth of the members, the amounts are 200 times smaller.
  dropping = List.filled_by(members, at => rng.below(if at < 10_000 { 1_000_000 } else { 5_000 }))
  check("dropping", dropping.sorted().reversed(), when_dropping, () => summary_of(dropping))
}
