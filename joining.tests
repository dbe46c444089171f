import random
import ./class_set { ClassSet }
import ./curve { Run }
import ./size_class { class_of }

fn extremes(classes: [SizeClass]) -> List<(Int, Int)> {
  classes.map(class => (Int(class.smallest), Int(class.largest)))
}

// The square of the most that the two curves differ by.
fn squared_gap(classes: [SizeClass]) -> i128 {
  lower = size_class.curve_of(classes, :even)
  upper = size_class.curve_of(classes, :uneven)
  gaps = List.filled_by(lower.count + 1, top => upper.held_by_top(top) - lower.held_by_top(top))
  widest = i128(gaps.sorted()[lower.count])
  widest * widest
}

fn with_join_at(classes: [SizeClass], at: Int) -> List<SizeClass> {
  classes[..at] + [classes[at].joined(classes[at + 1])] + classes[at + 2..]
}

fn excess_of(runs: [Run], threshold: Int) -> Int {
  runs.sum(run => run.count * max(run.amount - threshold, 0))
}

fn plain_gap(classes: [SizeClass], at: Int) -> Int {
  classes.sum(class => excess_of(class.most_uneven(), at) - excess_of(class.most_even(), at))
}

// The rule in NOTES.md. A gap only bends at a member's amount, so it's first widest at one.
fn plain_loss(first: SizeClass, second: SizeClass, at_start: [SizeClass]) -> i128 {
  joined = first.joined(second)
  bends = (joined.most_even()[..] + joined.most_uneven()).map(run => Int(run.amount))
  at = bends.sorted_by(amount => (-plain_gap([joined], amount), amount))[0]
  before = i128(max(plain_gap(at_start, at), plain_gap([first, second], at)))
  after = before + plain_gap([joined], at) - plain_gap([first, second], at)
  after * after - before * before
}

// The plain version, which tries every two neighbors again for each join.
fn plain_join_down_to(classes: [SizeClass], target: Int) -> List<SizeClass> {
  var row = classes.sorted_by(class => (class.largest, class.smallest))
  while row.size > target {
    costs = List.filled_by(row.size - 1, at => {
      joined = row[at].joined(row[at + 1])
      (plain_loss(row[at], row[at + 1], classes), joined.largest - joined.smallest, at)
    })

    row = with_join_at(row, costs.sorted()[0].2)
  }

  row
}

fn plain_make_room(classes: [SizeClass], max_classes: Int) -> List<SizeClass> {
  if max_classes == 1 { return plain_join_down_to(classes, 1) }
  others = plain_join_down_to(classes.filter(class => class.sum > 0), (max_classes + 1) / 2)
  classes.filter(class => class.sum == 0) + others
}

test "a crowd stays apart from its close neighbor, while a few distant members are joined" {
  crowds = [class_of(List.filled(500, 10)), class_of(List.filled(500, 12))]
  few = [class_of([900, 900, 900]), class_of([700, 700, 700])]

  // The three joins would open gaps of 499, 1,370 and 200.
  expect extremes(join_down_to(few[..] + crowds, 3)) == [(10, 10), (12, 12), (700, 900)]
}

test "of the joins that lose nothing, the narrowest is made" {
  classes = [1, 50, 52, 90].map(amount => SizeClass.of_one(amount))
  expect extremes(join_down_to(classes, 3)) == [(1, 1), (50, 52), (90, 90)]
}

test "a join costs more under a wide class than out in the open" {
  under = [class_of([40, 40]), class_of([50, 50])]
  open = [class_of([9_000, 9_000]), class_of([9_020, 9_020])]

  // By themselves, the two joins would open gaps of 5 and 10.
  expect extremes(join_down_to(under[..] + open, 3)) == [(40, 50), (9_000, 9_000), (9_020, 9_020)]

  // The wide class has a gap of 45 at 45, so the first now loses 50² - 45², and the second 10².
  wide = class_of([0, 500, 500, 1_000])
  expect extremes(join_down_to(under[..] + open + [wide], 4))
    == [(40, 40), (50, 50), (0, 1_000), (9_000, 9_020)]
}

test "two wide classes over one range are cheap to join, since their gaps already add up" {
  wide = class_of(List.filled_by(101, at => 10 * at))
  narrow = [class_of(List.filled(100, 5_000)), class_of(List.filled(100, 5_400))]

  // The wide two would lose 50,000² - 49,000², and the narrow two 19,800².
  expect extremes(join_down_to(narrow[..] + [wide, wide], 3))
    == [(0, 1_000), (5_000, 5_000), (5_400, 5_400)]
}

test "of the joins that lose the same and are as narrow, the first is made" {
  classes = [30, 20, 10].map(amount => class_of([amount, amount]))
  expect extremes(join_down_to(classes, 2)) == [(10, 20), (30, 30)]
}

type Target = Int where 1 <= it <= 6

test "it makes the plain version's joins" (groups: List<(u8, List<u8>)>, target: Target) {
  classes = groups.map(((first, rest)) => class_of(([first] + rest).map(amount => Int(amount))))
  expect join_down_to(classes, target) == plain_join_down_to(classes, target)
}

// With so few amounts, many joins tie. Shifted up, their losses are far beyond an Int.
test "room is made by the plain version's joins, however large the amounts" (seed: u32) {
  var rng = random.new(seed), set = ClassSet.new()
  shift = each(0, 28, 52)
  max_classes = 1 + rng.below(12)
  while set.items.size <= max_classes {
    set.insert_all([class_of(List.filled_by(1 + rng.below(5), _ => rng.below(12) << shift))])
  }

  expected = plain_make_room(set.items, max_classes)
  set.make_room(max_classes)
  expect set.items == expected
}

type Counts = List<u8> where it.size <= 20

test "among single amounts, no other join leaves the curves closer" (counts: Counts) {
  classes = List.filled_by(counts.size, at => class_of(List.filled(counts[at] % 9 + 1, at * at)))
  if classes.size < 2 { return }
  gap = squared_gap(join_down_to(classes, classes.size - 1))
  for at in 0..classes.size - 1 { expect gap <= squared_gap(with_join_at(classes, at)) }
}
