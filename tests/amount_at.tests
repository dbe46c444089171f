// The amount at a rank.
import concentration { Summary }
import /model
import /test/summaries { summary_of }
import ./helpers { amounts_by_rank, between, exactly, range_of }
import ./samples {
  FewSteps, SmallLimit, after_steps, largest_class, largest_crowd, one_class, possible_populations,
  small_summary, ten_members, two_overlapping_classes,
}

test "the amount at each rank" {
  expect amounts_by_rank(ten_members()) == "9000, 7000, 2450, 500, 300, 300, 250, 120, 80, 0"
  expect amounts_by_rank(one_class()) == "100, 35 to 100, 14 to 60, 10 to 43, 10 to 35, 10"
  expect amounts_by_rank(two_overlapping_classes())
    == "20, 11 to 18, 10 to 11, 5 to 10, 4 to 10, 4 to 5, 0 to 4, 0"
}

test "there's no amount at a rank that nobody has" {
  expect ten_members().amount_at(each(Int.min_value(), -1, 0, 11, Int.max_value())) is none
  expect Summary.new().amount_at(1) is none
}

test "the largest ranks and amounts are found" {
  most = Int.max_value()
  expect summary_of([0, most]).amount_at(1) == exactly(most)
  expect largest_crowd().amount_at(most) == exactly(1)
  expect largest_class(most / 2).amount_at(2) == between(1, most / 2)
  expect largest_class(most / 2).amount_at(3) == between(1, 1 << 61)
  expect largest_class(2).amount_at(most - 1) == between(0, 1)
}

test "the amount at a rank is within its bounds" (steps: FewSteps, limit: SmallLimit) {
  (summary, amounts) = after_steps(steps, limit)
  for above, truth in amounts.sorted().reversed() {
    expect summary.amount_at(above + 1) is some(amount) and amount.low <= truth <= amount.high
  }
}

test "the bounds on the amount at a rank are what the classes allow" (seed: u32) {
  summary = small_summary(seed)
  possible = possible_populations(summary)
  for rank in 1..=summary.count {
    expect summary.amount_at(rank)
      == range_of(possible.map(amounts => model.amount_at(amounts, rank)))
  }
}
