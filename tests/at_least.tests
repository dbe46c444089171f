// The members who have at least an amount.
import concentration { Summary }
import /model
import /test/summaries { summary_of }
import ./helpers { between, exactly, expect_group, range_of }
import ./samples {
  FewSteps, SmallLimit, after_steps, largest_class, one_class, possible_populations, small_summary,
  ten_members, two_overlapping_classes,
}

test "how many have at least an amount, and what they hold" {
  expect_group(ten_members(), 300, exactly(6), exactly(19_550))
  expect_group(ten_members(), 301, exactly(4), exactly(18_950))
  expect_group(ten_members(), 9_001, exactly(0), exactly(0))
  expect_group(one_class(), 30, between(2, 5), between(153, 240))
  expect_group(one_class(), 50, between(1, 3), between(100, 220))
  expect_group(two_overlapping_classes(), 8, between(3, 5), between(45, 62))
}

test "everyone has at least 0, or any negative amount" {
  least = each(0, -5, Int.min_value())
  expect_group(ten_members(), least, exactly(10), exactly(20_000))
  expect_group(summary_of([0, 0, 0]), least, exactly(3), exactly(0))
  expect_group(Summary.new(), least, exactly(0), exactly(0))
}

test "those with at least an amount are counted in the largest classes" {
  most = Int.max_value()
  half = most / 2
  expect_group(largest_class(half), 1, between(3, half + 2), exactly(most))
  expect_group(largest_class(half), half, between(1, 2), between(half, most - 1))
  expect_group(largest_class(2), 2, between(1, half), between(2, most - 1))
  expect_group(largest_class(most), most, exactly(1), exactly(most))
}

test "those with at least an amount are within their bounds" (steps: FewSteps, limit: SmallLimit) {
  (summary, amounts) = after_steps(steps, limit)
  for least in Set.of(amounts.flat_map(amount => [amount, amount + 1])) {
    group = summary.with_at_least(least)
    truth = model.with_at_least(amounts, least)
    expect group.members.low <= truth.size <= group.members.high
    expect group.held.low <= truth.sum() <= group.held.high
  }
}

test "the bounds on those with at least an amount are what the classes allow" (seed: u32) {
  summary = small_summary(seed)
  possible = possible_populations(summary)
  for least in -1..=8 {
    groups = possible.map(amounts => model.with_at_least(amounts, least))
    members = range_of(groups.map(group => Int(group.size)))
    expect_group(summary, least, members, range_of(groups.map(group => group.sum())))
  }
}
