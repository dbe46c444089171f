import ./model

fn curve_of(terms: [(Int, Int)]) -> Curve {
  var runs = List<Run>()
  add_runs(edit runs, terms.map(((amount, count)) => Run { amount, count }))
  Curve.of(runs)
}

fn Curve.fewest_for_half(self) -> Count { @fewest_to_hold(Fraction(1, 2).part_of(@total)) }

test "a curve has one corner for each distinct amount, largest first" {
  points = curve_of([(1, 2), (10, 1), (7, 0), (0, 3), (1, 1)]).points()
  expect points.map(point => (point.members, point.held)) == [(0, 0), (1, 10), (4, 13), (7, 13)]
}

test "a curve of nobody is a single point" {
  curve = curve_of([])
  expect curve.points() == [Point { members: 0, held: 0 }]
  expect curve.held_by_top(3) == 0 and curve.fewest_for_half() == 0
}

test "exactly half is enough, and an odd total needs more" {
  expect curve_of([(5, 4)]).fewest_for_half() == 2
  expect curve_of([(1, 5)]).fewest_for_half() == 3
}

type Few = Int where 0 <= it <= 4

test "a curve measures what a plain list does" (runs: List<(u8, Few)>) {
  curve = curve_of(runs.map(((amount, count)) => (Int(amount), Int(count))))
  amounts = runs.flat_map(((amount, count)) => List.filled(count, Int(amount)))
  expect curve.count == amounts.size and curve.total == amounts.sum()
  expect curve.fewest_for_half() == model.fewest_for_half(amounts)
  expect curve.pair_differences() == model.pair_differences(amounts)
  expect curve.points().all(point => point.held == model.held_by_top(amounts, point.members))
  for members in 0..=amounts.size + 1 {
    expect curve.held_by_top(members) == model.held_by_top(amounts, members)
  }
}

test "the largest count and total don't overflow" {
  most = Int.max_value()
  curve = curve_of([(0, most - 1), (most, 1)])
  expect curve.held_by_top(most) == most and curve.fewest_for_half() == 1
  expect curve.pair_differences() == i128(most) * (most - 1)
  expect curve_of([(1, most)]).fewest_for_half() == 1 << 62
}

// With so few amounts, several runs often have the same one.
test "the points and shares are all the corners, and nothing else" (runs: List<(Few, Few)>) {
  curve = curve_of(runs.map(((amount, count)) => (Int(amount), Int(count))))
  amounts = runs.flat_map(((amount, count)) => List.filled(count, Int(amount)))
  corners = model.corners(amounts)
  expect curve.points().map(point => (Int(point.members), Int(point.held))) == corners
  expect (curve.shares() is none) == (amounts.sum() == 0)
  shares = curve.shares() else return
  expect shares == corners.map(
    ((members, held)) => (F64(members) / F64(amounts.size), F64(held) / F64(amounts.sum()))
  )
}

test "the shares rise from exactly 0 to exactly 1, even where floats round" {
  most = Int.max_value()
  shares = curve_of([(0, 2), (1, most - 3), (3, 1)]).shares() else panic("the total isn't 0")
  expect shares.size == 4 and shares[0] == (0.0, 0.0) and shares[3] == (1.0, 1.0)
  for i in 1..shares.size {
    expect shares[i - 1].0 <= shares[i].0 and shares[i - 1].1 <= shares[i].1
  }
}

type Factor = Int where 1 <= it <= 1 << 56

test "the shares are the same at any scale" (runs: [(Few, Few); 4], factor: Factor) {
  plain = curve_of(runs.map(((amount, count)) => (Int(amount), Int(count))))
  richer = curve_of(runs.map(((amount, count)) => (amount * factor, Int(count))))
  larger = curve_of(runs.map(((amount, count)) => (Int(amount), count * factor)))
  expect richer.shares() == plain.shares() and larger.shares() == plain.shares()
}
