// How many members have at least an amount, and so what amount there is at a rank.
//
// The curves can't answer these. The members who put the fewest or the most at or above an amount
// are neither the most even nor the most uneven, and they differ from one amount to the next.
import ./bounds { Bounds }
import ./curve { Amount, Point }
import ./size_class { SizeClass, count_of, totals_fit }

// Which end of the bounds is wanted.
pub type End = low | high

internal fn bounds_at(classes: [SizeClass], rank: Int) -> Bounds {
  proved require totals_fit(classes) and 1 <= rank <= count_of(classes)

  Bounds { low: amount_at(classes, rank, :low), high: amount_at(classes, rank, :high) }
}

// Returns one end of the bounds on the amount at a rank. That's the largest amount which `rank`
// members must have, or may have, so it's found by binary search.
internal fn amount_at(classes: [SizeClass], rank: Int, end: End) -> Amount {
  proved require totals_fit(classes) and 1 <= rank <= count_of(classes)

  highest = classes.max_by(class => class.largest) else panic("somebody has this rank")
  highest.largest.partition_point(amount => at_least(classes, amount + 1, end).members >= rank)
}

// Returns one end of the bounds on how many have at least the amount, and on what they hold. Each
// class's members are independent of the others', so the ends add up even where classes overlap.
internal fn at_least(classes: [SizeClass], amount: Int, end: End) -> Point {
  proved require totals_fit(classes)

  var members = 0, held = 0
  for class in classes {
    group = at_least_in(class, amount, end)
    members += group.members
    held += group.held
  }

  Point { members, held }
}

fn at_least_in(class: SizeClass, amount: Int, end: End) -> Point {
  if amount > class.largest { return Point { members: 0, held: 0 } }
  if amount <= class.smallest { return Point { members: class.count, held: class.sum } }

  // The largest member has the amount, and the smallest doesn't. That leaves those between them,
  // whose amounts are measured from the smallest from here on.
  between = class.count - 2
  width = class.largest - class.smallest
  spare = class.sum - class.count * class.smallest - width
  level = amount - class.smallest
  group = match end {
    :low => fewest_reaching(level, between, spare, width)
    :high => most_reaching(level, between, spare, width)
  }

  Point {
    members: 1 + group.members,
    held: class.largest + group.members * class.smallest + group.held,
  }
}

// Of `count` members who share `sum` and have from 0 to `most` each, returns the fewest who can
// have at least `level`, with the least that they can hold. Everyone is filled to just under the
// level, and what's left over goes to as few as can take it.
fn fewest_reaching(level: Int, count: Int, sum: Int, most: Int) -> Point {
  proved require 1 <= level <= most and count >= 0 and 0 <= sum <= count * most

  under = i128(count) * (level - 1)
  if under >= sum { return Point { members: 0, held: 0 } }
  left_over = sum - Int(under)
  members = left_over.ceil_div(most - level + 1)
  Point { members, held: members * (level - 1) + left_over }
}

// Likewise returns the most who can, with the most that they can hold. As many as possible get just
// the level, and then all of the rest that they have room for.
fn most_reaching(level: Int, count: Int, sum: Int, most: Int) -> Point {
  proved require 1 <= level <= most and count >= 0 and 0 <= sum <= count * most

  members = min(sum / level, count)
  Point { members, held: Int(min(i128(members) * most, sum)) }
}
