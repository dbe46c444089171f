import ./model

pub fn class_of(amounts: [Int]) -> SizeClass {
  var class = SizeClass.of_one(amounts[0])
  for amount in amounts[1..] { class = class.joined(SizeClass.of_one(amount)) }
  class
}

fn amounts_of(runs: [Run]) -> List<Int> {
  runs.flat_map(run => List.filled(run.count, Int(run.amount))).sorted()
}

fn expect_extremes_enclose(amounts: [Int]) {
  class = class_of(amounts)
  even = amounts_of(class.most_even())
  uneven = amounts_of(class.most_uneven())

  // Either could be the truth, so no tighter bounds would be safe.
  expect class_of(even) == class and class_of(uneven) == class
  var widest_gap = 0
  for members in 0..=amounts.size {
    held = model.held_by_top(amounts, members)
    expect model.held_by_top(even, members) <= held <= model.held_by_top(uneven, members)
    gap = model.held_by_top(uneven, members) - model.held_by_top(even, members)
    widest_gap = max(widest_gap, gap)
  }

  expect class.gap_at(class.peak()) == widest_gap

  // The gap only bends at a member's amount.
  for threshold in amounts + even + uneven + [0, Int.max_value()] {
    gap = class.gap_at(threshold)
    expect gap == model.excess(uneven, threshold) - model.excess(even, threshold)
    expect gap <= widest_gap
    if widest_gap > 0 and threshold < class.peak() { expect gap < widest_gap }
  }
}

test "a class keeps the count, the sum and the extremes" {
  class = class_of([12, 20, 10, 11, 19])
  expect class == SizeClass { count: 5, sum: 72, smallest: 10, largest: 20 }
  expect amounts_of(class.most_even()) == [10, 14, 14, 14, 20]
  expect amounts_of(class.most_uneven()) == [10, 10, 12, 20, 20]
}

test "every small class lies between its extremes" {
  for size in 1..=5 {
    for digits in 0..5.pow(size) {
      expect_extremes_enclose(List.filled_by(size, at => digits / 5.pow(at) % 5))
    }
  }
}

test "any class lies between its extremes" (first: u32, rest: List<u32>) {
  expect_extremes_enclose([Int(first)] + rest.map(amount => Int(amount)))
}

test "the largest classes don't overflow" {
  most = Int.max_value()
  expect_extremes_enclose([0, 0, 0, most])
  expect_extremes_enclose([0, 1, most / 3, most / 3, most / 3])
  crowd = SizeClass { count: most, sum: most, smallest: 0, largest: 2 }
  expect crowd.gap_at(crowd.peak()) == most / 2 - 1
  expect SizeClass { count: most, sum: most, smallest: 0, largest: most / 2 }.gap_at(9)
    == most / 2 - 9
}

test "a few large members among many zeros have their peak above 0" {
  class = class_of(List.filled(1_000, 0) + [90, 90, 90])
  expect class.peak() == 1 and class.gap_at(1) == 178
}
