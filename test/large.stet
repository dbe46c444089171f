// Runs a million members through summaries in several orders and shapes of merge, and compares the
// bounds with what sorting everyone gives. They have to hold the truth, and be tight enough to use.
import concentration { Fraction, Summary }
import random
import ./checks { Miss, expect_text, widest_share }
import ./summaries {
  heavy_tailed, merged_in_pairs, merged_in_turn, mostly_zero, scattered, summary_of,
}

const members = 1_000_000

// How far apart the bounds may be.
data Widths { gini: F64, share: F64 }

const when_added = Widths { gini: 0.0005, share: 0.002 }
const when_merged = Widths { gini: 0.008, share: 0.05 }

// Judging a join by its own two classes would leave shares 0.05 and 0.12 apart.
const when_growing = Widths { gini: 0.005, share: 0.01 }
const when_dropping = Widths { gini: 0.02, share: 0.02 }

// What sorting everyone gives. The Gini coefficient is to six places.
data Truth { total: Int, top_fifth: Int, half: Int, gini: Text }

fn check(
  name: Str,
  ranked: [Int],
  loosest: Widths,
  summarize: fn() -> Summary fails concentration.Refusal,
) -> Truth {
  start = Clock.monotonic()
  summary = summarize()
  elapsed = Clock.monotonic() - start

  total = ranked.sum()
  if summary.count != ranked.size or summary.total != total { fail Miss { what: "{name}: totals" } }
  lower = summary.lower_curve()
  upper = summary.upper_curve()
  var held = 0, half = 0, differences: i128 = 0
  for above, amount in ranked {
    if 2 * held < total { half += 1 }
    held += amount
    differences += i128(amount) * (ranked.size - 1 - 2 * above)
    if above > 10_000 and above % 97 != 0 { continue }  // The curves bend most near the top.
    low = lower.held_by_top(above + 1)
    high = upper.held_by_top(above + 1)
    if not (low <= held <= high) { fail Miss { what: "{name}: top {above + 1}" } }
  }

  halves = summary.fewest_for_half()
  if not (halves.low <= half <= halves.high) { fail Miss { what: "{name}: half" } }
  gini = summary.gini() else fail Miss { what: "{name}: no Gini" }
  if not (gini.low_numerator <= differences <= gini.high_numerator) {
    fail Miss { what: "{name}: Gini" }
  }

  widest = widest_share(summary)
  Console.print("{name}: Gini {gini}, shares within {widest.to_fixed(4)}, in {elapsed}")
  if gini.high() - gini.low() > loosest.gini { fail Miss { what: "{name}: loose Gini bounds" } }
  if widest > loosest.share { fail Miss { what: "{name}: loose share bounds" } }
  true_gini = F64(differences) / F64(gini.denominator)
  Truth { total, top_fifth: ranked[..ranked.size / 5].sum(), half, gini: true_gini.to_fixed(6) }
}

fn check_population(name: Str, amounts: [Int]) {
  rising = amounts.sorted()
  ranked = rising.reversed()
  _ = check("{name}, as they come", ranked, when_added, () => summary_of(amounts))
  _ = check("{name}, rising", ranked, when_added, () => summary_of(rising))
  _ = check("{name}, falling", ranked, when_added, () => summary_of(ranked))
  _ = check("{name}, merged in turn", ranked, when_merged, () => merged_in_turn(amounts))
  _ = check("{name}, merged in pairs", ranked, when_merged, () => merged_in_pairs(amounts))
}

fn check_known(
  name: Str,
  amount_of: fn(Int) -> Int,
  summarize: fn([Int]) -> Summary fails concentration.Refusal,
  loosest: Widths,
  truth: Truth,
) {
  amounts = List.filled_by(members, at => amount_of(at))
  found = check(name, amounts.sorted().reversed(), loosest, () => summarize(amounts))
  if found != truth { fail Miss { what: "{name}: the truth is {found}" } }
}

fn dropping_once(at: Int) -> Int {
  scattered(at) / if at < 10_000 { 1 } else { 200 }
}

fn dropping_thrice(at: Int) -> Int {
  scattered(at) / match at {
    0..2_000 => 1
    2_000..20_000 => 10
    20_000..100_000 => 100
    else => 1_000
  }
}

fn doubling(at: Int) -> Int { scattered(at) * 2.pow(at / 50_000) / 1_000 }

// Exports often list the large members first, or the old and small ones. Each truth here was worked
// out apart from this script.
fn check_exports() {
  once = Truth { total: 7_464_786_294, top_fifth: 5_849_063_305, half: 4_971, gini: "0.770163" }
  check_known("one drop", dropping_once, all => summary_of(all), when_dropping, once)

  thrice = Truth { total: 2_740_051_882, top_fifth: 2_388_092_660, half: 6_226, gini: "0.850554" }
  check_known("three drops", dropping_thrice, all => summary_of(all), when_dropping, thrice)
  check_known("three drops, merged in turn", dropping_thrice, merged_in_turn, when_dropping, thrice)
  check_known(
    "three drops, merged in pairs",
    dropping_thrice,
    merged_in_pairs,
    when_dropping,
    thrice,
  )

  doubled = Truth {
    total: 26_215_077_717_350,
    top_fifth: 24_972_907_578_659,
    half: 38_768,
    gini: "0.877769",
  }

  check_known("doubling", doubling, all => summary_of(all), when_growing, doubled)

  heavy = Truth { total: 11_563_267_932, top_fifth: 9_954_267_936, half: 3_073, gini: "0.827101" }
  check_known("heavy-tailed", heavy_tailed, all => summary_of(all), when_added, heavy)
}

// The top 1%, the next 9%, the next 40% and the bottom half of a heavy tail, as in README.md.
fn check_tier_table() {
  summary = summary_of(List.filled_by(members, heavy_tailed))
  tiers = summary.tier_table([Fraction(1, 100), Fraction(1, 10), Fraction(1, 2)])
  for at, truth in [6_959_532_484, 2_301_685_703, 1_609_162_045, 692_887_700] {
    held = tiers[at].held
    if not (held.low <= truth <= held.high) { fail Miss { what: "tier {at + 1} holds {held}" } }
    share = tiers[at].share else fail Miss { what: "tier {at + 1} has no share" }
    if share.high() - share.low() >= 0.0005 { fail Miss { what: "tier {at + 1}: loose share" } }
  }

  entries = tiers.filter_map(tier => tier.entry_amount?.text()).join(", ")
  expect_text("the entry amounts", entries, "92895 to 103766, 9672 to 10200, 1990 to 2060, 999")
  expect_text("4 in 5", summary.fewest_for(Fraction(4, 5)).text(), "98941 to 98978")
  expect_text("at least 100,000", summary.with_at_least(100_000).members.text(), "9343 to 10517")
}

// A month in which only 4 members in 10 paid. They have to be counted exactly.
fn check_payers(name: Str, summarize: fn([Int]) -> Summary fails concentration.Refusal) {
  amounts = List.filled_by(members, mostly_zero)
  summary = summarize(amounts)
  payers = summary.with_at_least(1)
  expect_text("{name}, the payers", payers.members.text(), "400000")
  expect_text("{name}, their holding", payers.held.text(), "200000590496")
  expect_text("{name}, the whole total", summary.fewest_for(Fraction(1, 1)).text(), "400000")
  expect_text("{name}, rank 400,001", summary.amount_at(400_001)?.text() else "none", "0")
  expect_text("{name}, Gini", summary.gini()?.decimal() else "none", "0.7333 to 0.7334")

  halves = summary.tier_table([Fraction(1, 2)])
  expect_text("{name}, the top half's entry", halves[0].entry_amount?.text() else "none", "0")
  expect_text("{name}, the bottom half", halves[1].held.text(), "0")
}

fn main() {
  var rng = random.new(1)
  check_population("uniform", List.filled_by(members, _ => rng.below(1_000_000_000)))
  skewed = List.filled_by(members, _ => 1_000_000_000_000 / (rng.below(1_000_000_000) + 1_000))
  check_population("skewed", skewed)

  // A crowd arrives late, inside a class that was formed without it.
  late = List.filled_by(members * 9 / 10, _ => 50_000 + rng.below(100))
  check_population("shifting", skewed[..members / 10] + late)

  // The range of the amounts doubles every 50,000 members.
  growing = List.filled_by(members, at => rng.below(1 << (10 + at / 50_000)))
  _ = check("growing", growing.sorted().reversed(), when_growing, () => summary_of(growing))

  // After the first hundredth of the members, the amounts are 200 times smaller.
  dropping = List.filled_by(members, at => rng.below(if at < 10_000 { 1_000_000 } else { 5_000 }))
  _ = check("dropping", dropping.sorted().reversed(), when_dropping, () => summary_of(dropping))

  check_exports()
  check_tier_table()
  check_payers("added", all => summary_of(all))
  check_payers("merged in turn", merged_in_turn)
}
