import ./size_class { class_of }

test "the gaps of classes that overlap add up" {
  // The first class could be 0 5 5 10 or 0 0 10 10, and the second 4 8 8 12 or 4 4 12 12.
  gaps = Gaps.of([class_of([0, 3, 7, 10]), class_of([4, 6, 10, 12]), class_of([6, 6])])
  expect List.filled_by(14, at => gaps.at(at)) == [0, 1, 2, 3, 4, 6, 6, 6, 6, 4, 2, 1, 0, 0]
}

test "the widest gap is the most that the two curves differ by" (groups: List<(u8, List<u8>)>) {
  classes = groups.map(((first, rest)) => class_of(([first] + rest).map(amount => Int(amount))))
  gaps = Gaps.of(classes)
  for at in 0..=256 { expect gaps.at(at) == classes.sum(class => class.gap_at(at)) }

  lower = size_class.curve_of(classes, :even)
  upper = size_class.curve_of(classes, :uneven)
  apart = List.filled_by(lower.count + 1, top => upper.held_by_top(top) - lower.held_by_top(top))
  expect List.filled_by(256, at => gaps.at(at)).max() == apart.max()
}

test "the largest count and total don't overflow" {
  most = Int.max_value()
  var class = SizeClass.of_one(0)
  for _ in 0..62 { class = class.joined(class) }
  gaps = Gaps.of([class.joined(class_of([most / 2, most / 2])), SizeClass.of_one(1)])
  expect gaps.at(0) == 0 and gaps.at(1) == most / 2 - 1 and gaps.at(most) == 0
}
