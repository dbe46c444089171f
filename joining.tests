import ./curve { Curve }

fn class_of(amounts: [Int]) -> SizeClass {
  var class = SizeClass.of_one(amounts[0])
  for amount in amounts[1..] { class = class.joined(SizeClass.of_one(amount)) }
  class
}

fn extremes(classes: [SizeClass]) -> List<(Int, Int)> {
  classes.map(class => (Int(class.smallest), Int(class.largest)))
}

// How far apart the Gini bounds are, times the count and the total.
fn gini_gap(classes: [SizeClass]) -> i128 {
  Curve.of(classes.flat_map(class => class.most_uneven())).pair_differences()
    - Curve.of(classes.flat_map(class => class.most_even())).pair_differences()
}

fn with_join_at(classes: [SizeClass], at: Int) -> List<SizeClass> {
  classes[..at] + [classes[at].joined(classes[at + 1])] + classes[at + 2..]
}

// The plain version, which tries every two neighbors again for each join.
fn plain_join_down_to(classes: [SizeClass], target: Int) -> List<SizeClass> {
  var row = classes.sorted_by(class => (class.smallest, class.largest))
  while row.size > target {
    costs = List.filled_by(row.size - 1, at => {
      joined = row[at].joined(row[at + 1])
      loss = gini_gap([joined]) - gini_gap([row[at]]) - gini_gap([row[at + 1]])
      (loss, joined.largest - joined.smallest, at)
    })

    row = with_join_at(row, costs.sorted()[0].2)
  }

  row
}

test "a crowd stays apart from its close neighbor, while a few distant members are joined" {
  crowds = [class_of(List.filled(500, 10)), class_of(List.filled(500, 12))]
  few = [class_of([900, 900, 900]), class_of([100, 100, 100])]
  expect extremes(join_down_to(few[..] + crowds, 3)) == [(10, 10), (12, 12), (100, 900)]
}

test "of the joins that lose nothing, the narrowest is made" {
  classes = [1, 50, 52, 90].map(amount => SizeClass.of_one(amount))
  expect extremes(join_down_to(classes, 3)) == [(1, 1), (50, 52), (90, 90)]
}

type Target = Int where 1 <= it <= 6

test "it makes the plain version's joins" (groups: List<(u8, List<u8>)>, target: Target) {
  classes = groups.map(((first, rest)) => class_of(([first] + rest).map(amount => Int(amount))))
  expect join_down_to(classes, target) == plain_join_down_to(classes, target)
}

test "where no classes overlap, no other join leaves tighter Gini bounds" (groups: List<List<u8>>) {
  classes = List.filled_by(groups.size, at => {
    class_of([300 * at] + groups[at].map(offset => 300 * at + offset))
  })

  if classes.size < 2 { return }
  gap = gini_gap(join_down_to(classes, classes.size - 1))
  for at in 0..classes.size - 1 { expect gap <= gini_gap(with_join_at(classes, at)) }
}
