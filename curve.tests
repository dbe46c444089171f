import ./model

fn curve_of(runs: [(Int, Int)]) -> Curve {
  Curve.of(runs.map(((amount, count)) => Run { amount, count }))
}

test "a curve has one corner for each distinct amount, largest first" {
  points = curve_of([(1, 2), (10, 1), (7, 0), (0, 3), (1, 1)]).points()
  expect points.map(point => (point.members, point.held)) == [(0, 0), (1, 10), (4, 13), (7, 13)]
}

test "a curve of nobody is a single point" {
  curve = curve_of([])
  expect curve.points() == [Point { members: 0, held: 0 }]
  expect curve.held_by_top(3) == 0 and curve.fewest_for_half() == 0
}

test "exactly half is enough, and an odd total needs more" {
  expect curve_of([(5, 4)]).fewest_for_half() == 2
  expect curve_of([(1, 5)]).fewest_for_half() == 3
}

type Few = Int where 0 <= it <= 4

test "a curve measures what a plain list does" (runs: List<(u8, Few)>) {
  curve = curve_of(runs.map(((amount, count)) => (Int(amount), Int(count))))
  amounts = runs.flat_map(((amount, count)) => List.filled(count, Int(amount)))
  expect curve.count == amounts.size and curve.total == amounts.sum()
  expect curve.fewest_for_half() == model.fewest_for_half(amounts)
  expect curve.pair_differences() == model.pair_differences(amounts)
  expect curve.points().all(point => point.held == model.held_by_top(amounts, point.members))
  for members in 0..=amounts.size + 1 {
    expect curve.held_by_top(members) == model.held_by_top(amounts, members)
  }
}

test "the largest count and total don't overflow" {
  most = Int.max_value()
  curve = curve_of([(0, most - 1), (most, 1)])
  expect curve.held_by_top(most) == most and curve.fewest_for_half() == 1
  expect curve.pair_differences() == i128(most) * (most - 1)
  expect curve_of([(1, most)]).fewest_for_half() == 1 << 62
}
