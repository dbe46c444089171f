// Keeping those who have nothing apart from the payers.
import concentration { Fraction, Summary }
import json
import random
import /test/summaries { summary_of }
import ./helpers {
  amounts_by_rank, between, cuts_of, exactly, expect_group, lines_of, rows, twelfths,
}
import ./samples { class_json, read_summary }

test "making room keeps those who have nothing apart" {
  summary = summary_of([0, 0, 0, 0, 1, 2, 50, 100], max_classes: 4)
  expect rows(summary) == [(4, 0, 0, 0), (3, 53, 1, 50), (1, 100, 100, 100)]
}

test "two classes are enough to count the payers" {
  summary = summary_of([5, 9, 7, 0, 0, 6], max_classes: 2)
  expect rows(summary) == [(2, 0, 0, 0), (4, 27, 5, 9)]
  expect_group(summary, 1, exactly(4), exactly(27))
  expect summary.fewest_for(Fraction(1, 1)) == exactly(4)
  expect amounts_by_rank(summary) == "9, 7 to 8, 5 to 6, 5, 0, 0"
}

test "a merge puts both sides' members with 0 in one class, even if they were saved" {
  var ours = summary_of([0, 0, 1, 40], 3), theirs = summary_of([0, 3, 90], 3)
  if each(false, true) {
    ours = json.decode<Summary>(json.encode(ours))
    theirs = json.decode<Summary>(json.encode(theirs))
  }

  ours.merge(theirs)
  expect rows(ours) == [(3, 0, 0, 0), (3, 44, 1, 40), (1, 90, 90, 90)]
}

test "no class is set aside if nobody has 0" {
  summary = summary_of([1, 1, 1, 1, 2, 3, 50, 100], max_classes: 4)
  expect rows(summary) == [(6, 9, 1, 3), (2, 150, 50, 100)]
}

test "a saved class that mixes 0 with larger amounts isn't split or set aside" {
  var summary = read_summary(3, [class_json(4, 20, 0, 10)]) else panic("it's a possible summary")
  expect summary.with_at_least(1).members == between(2, 3)
  for amount in [0, 0, 12, 500] { summary.add(amount) }
  expect rows(summary) == [(2, 0, 0, 0), (4, 20, 0, 10), (2, 512, 12, 500)]
  expect summary.with_at_least(1).members == between(4, 5)

  summary.add(5)
  expect rows(summary) == [(2, 0, 0, 0), (5, 25, 0, 10), (2, 512, 12, 500)]
}

test "a limit of one class leaves no place for a class of 0" {
  single = summary_of([0, 4, 0, 6, 10], max_classes: 1)
  expect rows(single) == [(5, 20, 0, 10)]
  var whole = summary_of([0])
  whole.merge(single)
  expect rows(whole) == [(1, 0, 0, 0), (5, 20, 0, 10)]
  expect whole.with_at_least(1).members == between(2, 4)
}

test "a class of 0 beside a mixed class leaves the payers uncertain, but not the lowest tier" {
  var summary = Summary.new(2)
  summary.merge(summary_of([0, 4, 0, 6, 10], max_classes: 1))
  summary.add(0)
  expect lines_of(summary.tier_table([Fraction(1, 2), Fraction(5, 6)]))
    == ["3 | 17 to 20 | 17 to 20 | 0 to 5", "2 | 0 to 3 | 20 | 0", "1 | 0 | 20 | 0"]

  expect summary.fewest_for(Fraction(1, 1)) == between(2, 4)
}

// With so few amounts, many classes have the same extremes, and their order settles the joins.
test "members with 0 don't change how the others are joined" (seed: u32) {
  var rng = random.new(seed), payers = Summary.new(12)
  while payers.classes().size < 12 {
    payers.merge(summary_of(List.filled_by(2 + rng.below(5), _ => 1 + rng.below(4)), 1))
  }

  limit = 2 + rng.below(10)
  var without_zero = Summary.new(limit), with_zero = summary_of([0], limit)
  without_zero.merge(payers)
  with_zero.merge(payers)
  expect rows(with_zero) == [(1, 0, 0, 0)] + rows(without_zero)
}

test "the payers are counted exactly, after any adds and merges with two classes or more" (
  seed: u32,
) {
  var rng = random.new(seed), summary = Summary.new(2 + rng.below(8)), amounts = List<Int>()
  for _ in 0..4 {
    shard = List.filled_by(rng.below(15), _ => rng.below(1 << rng.below(9)))
    if rng.below(2) == 0 {
      summary.merge(summary_of(shard, 2 + rng.below(8)))
    } else {
      for amount in shard { summary.add(amount) }
    }

    amounts.append(shard)
  }

  payers = amounts.count(amount => amount > 0)
  expect_group(summary, 1, exactly(payers), exactly(amounts.sum()))
  expect summary.fewest_for(Fraction(1, 1)) == exactly(payers)
  var above = 0
  for tier in summary.tier_table(cuts_of(twelfths(0x7ff))) {
    expect (tier.held == exactly(0)) == (above >= payers or tier.members == 0)
    above += tier.members
  }
}
