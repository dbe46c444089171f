// What the top members hold, their share, and the two curves.
import concentration { Bounds, Count, Curve, Summary }
import /model
import /test/summaries { summary_of }
import ./helpers { between, exactly, expect_share }
import ./samples { SmallLimit, Step, after_steps, one_class }

test "one class bounds the top two, and its curves say so" {
  // The class could be 10 14 14 14 20, or 10 10 12 20 20.
  summary = summary_of([12, 20, 10, 11, 19], max_classes: 1)
  expect not summary.is_exact()
  expect summary.held_by_top(2) == Bounds { low: 34, high: 40 }
  expect summary.share_of_top(2)?.percent() == "47.2% to 55.6%"
  expect summary.lower_curve().points().map(point => Int(point.held)) == [0, 20, 62, 72]
  expect summary.upper_curve().points().map(point => Int(point.held)) == [0, 40, 52, 72]
}

fn corners(curve: Curve) -> List<(Int, Int)> {
  curve.points().map(point => (Int(point.members), Int(point.held)))
}

test "the same amount in several classes makes one straight stretch of a curve" {
  var summary = Summary.new(3)
  for shard in [[2, 5, 5, 8], [5, 6, 7, 10]] { summary.merge(summary_of(shard, max_classes: 1)) }
  summary.merge(summary_of([5, 5], max_classes: 1))
  expect corners(summary.lower_curve())
    == [(0, 0), (1, 10), (2, 18), (3, 25), (4, 31), (9, 56), (10, 58)]
  expect corners(summary.upper_curve()) == [(0, 0), (1, 10), (4, 34), (8, 54), (10, 58)]

  gini = summary.gini() else panic("the total isn't 0")
  expect (gini.low_numerator, gini.high_numerator, gini.denominator) == (106, 138, 580)
  expect "{gini}" == "0.1827 to 0.2380"
}

test "a top group's share is its holding over the total, from nobody to more than everybody" {
  summary = summary_of([1, 3, 4, 6, 7, 10], max_classes: 1)
  expect_share(summary.share_of_top(0), exactly(0), 31)
  expect_share(summary.share_of_top(2), between(15, 20), 31)
  expect_share(summary.share_of_top(each(6, 7)), exactly(31), 31)
}

test "a curve answers for any top group, from nobody to more than everybody" {
  groups: List<Count> = [0, 1, 2, 3, 4, 5, 6, 7, Int.max_value()]
  lower = one_class().lower_curve()
  upper = one_class().upper_curve()
  expect groups.map(top => lower.held_by_top(top)) == [0, 100, 135, 170, 205, 240, 250, 250, 250]
  expect groups.map(top => upper.held_by_top(top)) == [0, 100, 200, 220, 230, 240, 250, 250, 250]
  for empty in [Summary.new().lower_curve(), Summary.new().upper_curve()] {
    expect groups.all(top => empty.held_by_top(top) == 0)
  }
}

test "a curve's shares run from nothing to everything" {
  shares = summary_of([1, 5, 1, 1]).upper_curve().shares()
  expect shares is some(corners) and corners == [(0.0, 0.0), (0.25, 0.625), (1.0, 1.0)]
}

test "there are no shares of nothing" {
  summary = summary_of(List.filled(each(0, 3), 0))
  expect summary.held_by_top(1) == Bounds { low: 0, high: 0 }
  expect summary.share_of_top(1) is none and summary.lower_curve().shares() is none
}

test "the floats hold a share of a total that's over 2^53" {
  quarter = (1 << 53) + each(1, 3)
  summary = summary_of([3 * quarter, quarter])
  expect summary.lower_curve().shares() is some(shares) and shares[1] == (0.5, 0.75)
  expect summary.share_of_top(1) is some(share) and share.low() == 0.75 and share.high() == 0.75
}

test "every top group's holding is within its bounds" (steps: List<Step>, limit: SmallLimit) {
  (summary, amounts) = after_steps(steps, limit)
  lower = summary.lower_curve()
  upper = summary.upper_curve()
  var held = 0
  for above, amount in amounts.sorted().reversed() {
    held += amount
    expect lower.held_by_top(above + 1) <= held <= upper.held_by_top(above + 1)
  }

  for members in [0, 1, amounts.size / 5, amounts.size + 1] {
    share = summary.share_of_top(members) else continue
    expect share.low_numerator <= model.held_by_top(amounts, members) <= share.high_numerator
    expect share.denominator == amounts.sum()
  }
}
