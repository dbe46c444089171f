// The tier table.
import concentration { Fraction, Summary }
import random
import /model
import /test/summaries { summary_of }
import ./helpers { cuts_of, exactly, expect_share, lines_of, range_of, refusal_of_cuts, twelfths }
import ./samples {
  FewSteps, SmallLimit, after_steps, largest_class, largest_crowd, one_class, possible_populations,
  small_summary, ten_members, two_overlapping_classes,
}

test "an exact table, with an empty tier and a cut between equal amounts" {
  found = ten_members().tier_table(cuts_of([(1, 100), (1, 10), (1, 4), (1, 2)]))
  expect lines_of(found) == [
    "1 | 9000 | 9000 | 9000",
    "0 | 0 | 9000 | none",
    "2 | 9450 | 18450 | 2450",
    "2 | 800 | 19250 | 300",
    "5 | 750 | 20000 | 0",
  ]

  expect found[1].share?.percent() == "0.0%" and found[2].share?.percent(2) == "47.25%"
  expect found[2].share?.low() == 0.4725 and found[2].running_share?.percent(2) == "92.25%"
}

test "the table of one class" {
  expect lines_of(one_class().tier_table(cuts_of([(1, 3), (2, 3)]))) == [
    "2 | 135 to 200 | 135 to 200 | 35 to 100",
    "2 | 20 to 95 | 205 to 230 | 10 to 43",
    "2 | 20 to 45 | 250 | 10",
  ]
}

test "the table of classes that overlap" {
  expect lines_of(two_overlapping_classes().tier_table(cuts_of([(1, 2), (5, 8)]))) == [
    "4 | 52 to 58 | 52 to 58 | 5 to 10",
    "1 | 4 to 10 | 57 to 62 | 4 to 10",
    "3 | 4 to 9 | 66 | 0",
  ]
}

test "a table can give each member of classes that overlap a tier" {
  found = two_overlapping_classes().tier_table(List.filled_by(7, at => Fraction(at + 1, 8)))
  expect found.all(tier => tier.members == 1 and tier.entry_amount == tier.held)
  expect found.map(tier => tier.held.text()).join(", ")
    == "20, 11 to 18, 10 to 11, 5 to 10, 4 to 10, 4 to 5, 0 to 4, 0"
}

test "no cuts give one tier of everybody" {
  expect lines_of(one_class().tier_table([])) == ["6 | 250 | 250 | 10"]
  expect lines_of(Summary.new().tier_table([])) == ["0 | 0 | 0 | none"]
}

test "a total of 0 has a table, but no shares" {
  zeros = summary_of([0, 0, 0]).tier_table([Fraction(1, 2)])
  nobody = Summary.new().tier_table([Fraction(1, 2)])
  expect lines_of(zeros) == ["2 | 0 | 0 | 0", "1 | 0 | 0 | 0"]
  expect lines_of(nobody) == ["0 | 0 | 0 | none", "0 | 0 | 0 | none"]
  expect (zeros + nobody).all(tier => tier.share is none and tier.running_share is none)
}

test "cuts are refused unless they rise strictly, above 0 and below 1" {
  summary = summary_of(List.filled(each(0, 3), 5))
  expect refusal_of_cuts(summary, cuts_of([(1, 2), (2, 4)]))
    == "the cut 2 in 4 isn't above the one before it"
  expect refusal_of_cuts(summary, cuts_of([(1, 2), (1, 10)]))
    == "the cut 1 in 10 isn't above the one before it"
  expect refusal_of_cuts(summary, [Fraction(0, 1)]) == "the cut 0 in 1 isn't above 0 and below 1"
  expect refusal_of_cuts(summary, [Fraction(1, 1)]) == "the cut 1 in 1 isn't above 0 and below 1"
  expect refusal_of_cuts(summary, cuts_of([(1, 2), (7, 7), (1, 0)]))
    == "the cut 7 in 7 isn't above 0 and below 1"
}

test "cuts are used exactly, at the largest count and terms" {
  most = Int.max_value()
  found = largest_crowd().tier_table(cuts_of([(1, 3), (most - 1, most)]))
  expect found.map(tier => Int(tier.members))
    == [3_074_457_345_618_258_603, 6_148_914_691_236_517_203, 1]
  expect found.all(tier => tier.held == exactly(tier.members) and tier.entry_amount == exactly(1))

  // No float could tell these two apart.
  close = cuts_of([(most - 2, most - 1), (most - 1, most)])
  expect largest_crowd().tier_table(close).map(tier => Int(tier.members)) == [most - 1, 0, 1]
  expect largest_crowd().tier_table(close.reversed()) fails :cut_not_rising(_)
}

test "a tier's members times its first amount may be more than any total" {
  most = Int.max_value()
  expect largest_class(most).tier_table([Fraction(1, 2)]).map(tier => tier.held)
    == [exactly(most), exactly(0)]
}

test "the real tiers are within their bounds" (steps: FewSteps, limit: SmallLimit, cuts: u16) {
  (summary, amounts) = after_steps(steps, limit)
  found = summary.tier_table(cuts_of(twelfths(cuts)))
  real = model.tiers(amounts, twelfths(cuts))
  expect found.map(tier => Int(tier.members)) == real.map(tier => Int(tier.size))
  var members = 0
  for at, tier in found {
    expect tier.held.low <= real[at].sum() <= tier.held.high
    expect_share(tier.share, tier.held, amounts.sum())
    members += tier.members
    expect tier.running_held == summary.held_by_top(members)
    expect tier.running_share == summary.share_of_top(members)
    if real[at].last() is some(truth) {
      expect tier.entry_amount is some(entry) and entry.low <= truth <= entry.high
    } else {
      expect tier.entry_amount is none and tier.held == exactly(0)
    }
  }
}

// Each class is merged in whole, so they overlap, nest and tie in every way.
test "a table's entry amounts are just what asking for their ranks gives" (seed: u32) {
  var rng = random.new(seed), summary = Summary.new()
  for _ in 0..1 + rng.below(30) {
    least = rng.below(40)
    width = 1 << rng.below(6)
    summary.merge(summary_of(List.filled_by(1 + rng.below(5), _ => least + rng.below(width)), 1))
  }

  cuts = List.filled_by(summary.count - 1, above => Fraction(above + 1, summary.count))
  for above, tier in summary.tier_table(cuts) {
    expect tier.entry_amount == summary.amount_at(above + 1) and tier.entry_amount == tier.held
  }
}

test "a tier's bounds are what the classes allow, or within the limits for a middle one" (
  seed: u32,
  cuts: u16,
) {
  summary = small_summary(seed)
  tables = possible_populations(summary).map(amounts => model.tiers(amounts, twelfths(cuts)))
  var above = 0
  for at, tier in summary.tier_table(cuts_of(twelfths(cuts))) {
    if tier.members == 0 { continue }
    possible = tables.map(real => copy real[at])
    held = range_of(possible.map(amounts => amounts.sum()))
    first = range_of(possible.map(amounts => amounts[0]))
    entry = range_of(possible.map(amounts => amounts[tier.members - 1]))
    expect tier.entry_amount == entry
    if above == 0 or above + tier.members == summary.count { expect tier.held == held }

    without = summary.held_by_top(above)
    least = max(tier.running_held.low - without.high, tier.members * entry.low)
    most = min(tier.running_held.high - without.low, tier.members * first.high)
    expect least <= tier.held.low <= held.low and held.high <= tier.held.high <= most
    above += tier.members
  }
}
