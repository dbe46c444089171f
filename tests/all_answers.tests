// What holds of several answers at once: when they meet, how tight they are, and the largest sizes.
import concentration { Bounds, Fraction, Summary }
import random
import /model
import /test/summaries { summary_of }
import ./helpers { amounts_by_rank, exactly, expect_group, range_of }
import ./samples { SmallLimit, crowd, possible_populations }

type Pick = Int where 0 <= it < 5

test "the bounds meet while each distinct amount has a class" (
  left: List<Pick>,
  right: List<Pick>,
) {
  prices = [0, 1, 2, 499, 1_000_000]
  var summary = summary_of(left.map(pick => prices[pick]), max_classes: 5)
  summary.merge(summary_of(right.map(pick => prices[pick]), max_classes: 5))
  expect summary.classes().all(class => class.has_one_amount()) and summary.is_exact()
  expect summary.lower_curve().points() == summary.upper_curve().points()
  expect summary.fewest_for_half().is_exact()
  expect summary.held_by_top(left.size).is_exact()
  expect summary.fewest_for(Fraction(4, 5)).is_exact()
  expect summary.with_at_least(2).members.is_exact() and summary.with_at_least(2).held.is_exact()
  for tier in summary.tier_table([Fraction(1, 10), Fraction(1, 2)]) {
    expect tier.held.is_exact() and tier.entry_amount?.is_exact() != false
  }

  if summary.gini() is some(gini) { expect gini.is_exact() }
}

test "the bounds meet if no other members make the class, though it isn't exact" {
  summary = summary_of([3, 4, 9], max_classes: 1)
  expect not summary.is_exact()
  expect amounts_by_rank(summary) == "9, 4, 3"
  expect summary.held_by_top(2) == exactly(13)
  expect_group(summary, 4, exactly(2), exactly(13))
  expect summary.gini()?.text() == "0.2500"
}

test "the bounds are the least and the most that the classes allow" (seed: u32) {
  var rng = random.new(seed), summary = Summary.new(1 + rng.below(4))
  for _ in 0..2 {
    summary.merge(summary_of(List.filled_by(5, _ => rng.below(7)), 1 + rng.below(3)))
  }

  possible = possible_populations(summary)
  for members in 0..=11 {
    held = range_of(possible.map(amounts => model.held_by_top(amounts, members)))
    expect summary.held_by_top(members) == held
    share = summary.share_of_top(members) else continue
    expect share.low_numerator == held.low and share.high_numerator == held.high
  }

  expect summary.fewest_for_half()
    == range_of(possible.map(amounts => model.fewest_for_half(amounts)))
  gini = summary.gini() else return
  differences = range_of(possible.map(amounts => Int(model.pair_differences(amounts))))
  expect gini.low_numerator == differences.low and gini.high_numerator == differences.high
}

test "the largest summaries can be joined and measured" {
  var summary = Summary.new(each(1, 2, 3, 8))
  summary.merge(crowd(0, 62))
  summary.merge(crowd(1, 61))
  summary.merge(crowd(2, 60))
  summary.add((1 << 62) - 1)
  expect summary.total == Int.max_value()

  // Each 1 is above the 0s, each 2 is above both, and the last member is above everyone.
  ones = i128(1) << 61
  twos = i128(1) << 60
  zeros = i128(1) << 62
  top = zeros - 1
  differences = ones * zeros + twos * (2 * zeros + ones) + top * (zeros + ones + twos) - (1 << 62)
  gini = summary.gini() else panic("the total isn't 0")
  expect gini.low_numerator <= differences <= gini.high_numerator
  expect summary.fewest_for_half() == Bounds { low: 2, high: 2 }
  expect summary.held_by_top(1) == Bounds { low: (1 << 62) - 1, high: (1 << 62) - 1 }
}

type Shift = Int where 0 <= it <= 48
type Sample = List<u8> where 1 <= it.size <= 12

// Doubling a population leaves its Gini coefficient alone, so the model can judge a huge one.
test "the bounds hold right up to a refusal" (sample: Sample, shift: Shift, limit: SmallLimit) {
  amounts = sample.map(amount => Int(amount) << shift)
  var summary = summary_of(amounts, limit), copies = 1
  loop {
    summary.merge(copy summary) catch _ { break }
    copies *= 2
  }

  expect max(summary.count, summary.total) > Int.max_value() / 2
  held = summary.held_by_top(copies)
  expect held.low <= copies * model.held_by_top(amounts, 1) <= held.high
  half = summary.fewest_for_half()
  expect half.low <= copies * model.fewest_for_half(amounts)
  expect half.high > copies * (model.fewest_for_half(amounts) - 1)
  gini = summary.gini() else return
  expect gini.low_numerator
    <= model.pair_differences(amounts) * copies * copies
    <= gini.high_numerator
}
