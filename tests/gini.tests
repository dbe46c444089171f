// The Gini coefficient, and the fewest who hold half beside it.
import concentration { Bounds, Summary }
import random
import /model
import /test/summaries { summary_of }
import ./samples { FewSteps, SmallLimit, after_steps, class_json, read_summary }

test "the Gini coefficient runs from equality to total concentration" {
  expect summary_of([9]).gini()?.decimal(2) == "0.00"
  expect summary_of([9, 9, 9, 9]).gini()?.decimal(2) == "0.00"
  expect summary_of([1, 2, 3, 4]).gini()?.decimal(2) == "0.25"
  expect summary_of([0, 0, 0, 9]).gini()?.decimal(2) == "0.75"
}

// The count times the total is over 2^53, so a float can't hold the fraction's terms.
test "the floats hold the Gini coefficient of a million members" {
  classes = [
    class_json(750_003, 0, 0, 0),
    class_json(250_001, 250_001 * 1_000_005, 1_000_005, 1_000_005),
  ]

  gini = read_summary(2, classes)?.gini() else panic("it's a possible summary")
  expect gini.decimal() == "0.7500"
  expect gini.low() == 0.75 and gini.high() == 0.75
}

test "a total of 0 has no Gini coefficient, and nobody is needed for half of it" {
  summary = summary_of(List.filled(each(0, 3), 0))
  expect summary.gini() is none and summary.fewest_for_half() == Bounds { low: 0, high: 0 }
}

fn expect_truth_within_bounds(summary: Summary, amounts: [Int]) {
  half = summary.fewest_for_half()
  expect half.low <= model.fewest_for_half(amounts) <= half.high
  gini = summary.gini() else return
  expect gini.low_numerator <= model.pair_differences(amounts) <= gini.high_numerator
  expect gini.denominator == i128(amounts.size) * amounts.sum()
}

test "the Gini and the half are within their bounds" (steps: FewSteps, limit: SmallLimit) {
  (summary, amounts) = after_steps(steps, limit)
  expect_truth_within_bounds(summary, amounts)
}

test "the bounds hold for merged summaries whose classes overlap" (seed: u32, limit: SmallLimit) {
  var rng = random.new(seed), summary = Summary.new(4 * limit), amounts = List<Int>()
  for _ in 0..5 {
    shard = List.filled_by(30, _ => rng.below(1 << rng.below(12)))
    summary.merge(summary_of(shard, 3 * limit))
    amounts.append(shard)
  }

  expect_truth_within_bounds(summary, amounts)
}
