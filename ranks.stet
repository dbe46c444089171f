// How many members have at least an amount, and so what amount there is at a rank.
//
// The curves can't answer these. The members who put the fewest or the most at or above an amount
// are neither the most even nor the most uneven, and they differ from one amount to the next.
import ./bounds { Bounds }
import ./curve { Amount, Count }
import ./population { Members, are_within, can_share, count_from, has_group, held_from }
import ./size_class {
  SizeClass, Split, are_in_order, can_be_dealt, could_rank, count_of, have_single_amounts, sum_of,
  totals_fit,
}

part rank_index, proofs/ranks

// Which end of the bounds is wanted.
pub type End = low | high

// Some of the members, and what they hold together.
internal data Tally { members: Count, held: Amount }

// For one rank, looking at every class is quicker than putting them in order for a `RankIndex`.
internal fn bounds_at(classes: [SizeClass], rank: Int) -> Bounds {
  proved require totals_fit(classes) and 1 <= rank <= count_of(classes)
  claim is_end_at_rank(classes, rank, :low, result.low)
  claim is_end_at_rank(classes, rank, :high, result.high)
  claim if have_single_amounts(classes) { result.low == result.high } by {
    single_amounts_settle_a_rank(classes, rank, result)
  }

  Bounds { low: amount_at(classes, rank, :low), high: amount_at(classes, rank, :high) }
}

// Returns one end of the bounds on the amount at a rank. That's the largest amount which `rank`
// members must have, or may have, so it's found by binary search.
fn amount_at(classes: [SizeClass], rank: Int, end: End) -> Amount {
  proved require totals_fit(classes) and 1 <= rank <= count_of(classes)
  claim is_end_at_rank(classes, rank, end, result)

  var highest = 0
  for class in classes { highest = max(highest, class.largest) }
  found = highest.partition_point(amount => at_least(classes, amount + 1, end).members >= rank)
  proof search_finds_the_end(classes, rank, end, found, highest)
  found
}

// Returns one end of the bounds on how many have at least the amount, and on what they hold. Each
// class's members are independent of the others', so the ends add up even where classes overlap.
internal fn at_least(classes: [SizeClass], amount: Int, end: End) -> Tally {
  proved require totals_fit(classes)
  claim never panics
  claim result.members == members_from(classes, amount, end) and result.held <= sum_of(classes)
  claim is_never_passed(classes, amount, end, result.members, result.held)
  claim is_reached(classes, amount, result.members, result.held)
  claim if parts_no_class(amount, classes) {
    is_whole_classes(classes, amount, result.members, result.held)
  }

  var members = 0, held = 0
  for at, class in classes {
    invariant 0 <= members <= count_of(classes[..at]) and 0 <= held <= sum_of(classes[..at])
    invariant members == members_from(classes[..at], amount, end)
    invariant if parts_no_class(amount, classes) {
      is_whole_classes(classes[..at], amount, members, held)
    }

    // No members of the classes so far pass this end, and some reach it.
    invariant is_never_passed(classes[..at], amount, end, members, held)
      and is_reached(classes[..at], amount, members, held)

    group = at_least_in(class, amount, end)
    prove classes[..at + 1] == classes[..at] + [class]
    proof limits_add_up(classes[..at], class, amount, end, Tally { members, held }, group)
    proof groups_add_up(classes[..at], class, amount, Tally { members, held }, group)
    members += group.members
    held += group.held
  }

  Tally { members, held }
}

fn at_least_in(class: SizeClass, amount: Int, end: End) -> Tally {
  claim result.members <= class.count and result.held <= class.sum
  claim is_end_in(class, amount, end, result.members, result.held)

  if amount > class.largest { return Tally { members: 0, held: 0 } }
  if amount <= class.smallest { return Tally { members: class.count, held: class.sum } }

  // The largest member has the amount, and the smallest doesn't. That leaves those between them,
  // whose amounts are measured from the smallest from here on.
  between = class.count - 2
  width = class.largest - class.smallest
  spare = class.sum - class.count * class.smallest - width
  level = amount - class.smallest
  group = match end {
    :low => fewest_reaching(level, between, spare, width)
    :high => most_reaching(level, between, spare, width)
  }

  Tally {
    members: 1 + group.members,
    held: class.largest + group.members * class.smallest + group.held,
  }
}

// Of `count` members who share `sum` and have from 0 to `most` each, returns the fewest who can
// have at least `level`, with the least that they can hold. Everyone is filled to just under the
// level, and what's left over goes to as few as can take it.
fn fewest_reaching(level: Int, count: Int, sum: Int, most: Int) -> Tally {
  proved require 1 <= level <= most and count >= 0 and 0 <= sum <= count * most
  claim can_reach(level, count, sum, most, result.members, result.held)
  claim every members: Int {
    every held: Int {
      if can_reach(level, count, sum, most, members, held) {
        result.members <= members and result.held <= held
      }
    }
  }

  under = i128(count) * (level - 1)
  if under >= sum { return Tally { members: 0, held: 0 } }
  left_over = sum - Int(under)
  members = left_over.ceil_div(most - level + 1)
  Tally { members, held: members * (level - 1) + left_over }
}

// Likewise returns the most who can, with the most that they can hold. As many as possible get just
// the level, and then all of the rest that they have room for.
fn most_reaching(level: Int, count: Int, sum: Int, most: Int) -> Tally {
  proved require 1 <= level <= most and count >= 0 and 0 <= sum <= count * most
  claim can_reach(level, count, sum, most, result.members, result.held)
  claim every members: Int {
    every held: Int {
      if can_reach(level, count, sum, most, members, held) {
        result.members >= members and result.held >= held
      }
    }
  }

  members = min(sum / level, count)
  Tally { members, held: Int(min(i128(members) * most, sum)) }
}

// The claims are written in terms of these definitions, which are never compiled.

// One end of the bounds on how many have at least the amount, added up a class at a time.
spec fn members_from(classes: [SizeClass], amount: Int, end: End) -> Int {
  classes.sum(class => at_least_in(class, amount, end).members)
}

// Whether the truth is on the right side of this end of its bounds.
internal spec fn End.allows(self, bound: Int, truth: Int) -> Bool {
  if self is :low { bound <= truth } else { truth <= bound }
}

spec fn End.allows_group(self, members: Int, held: Int, amounts: [Int], least: Int) -> Bool {
  @allows(members, count_from(amounts, least)) and @allows(held, held_from(amounts, least))
}

// Whether this end of the bounds holds for any members who would make exactly these classes.
internal spec fn is_never_passed(
  classes: [SizeClass],
  amount: Int,
  end: End,
  members: Int,
  held: Int,
) -> Bool {
  opaque

  every all: Members {
    if can_be_dealt(all.amounts, classes) { end.allows_group(members, held, all.amounts, amount) }
  }
}

// Whether it's the true answer for some of those members.
internal spec fn is_reached(classes: [SizeClass], amount: Int, members: Int, held: Int) -> Bool {
  opaque

  any all: Members {
    can_be_dealt(all.amounts, classes) and has_group(all.amounts, amount, members, held)
  }
}

// Whether this end of the bounds holds for any members who would make exactly these classes, and is
// the true answer for some.
internal spec fn is_end_at_rank(classes: [SizeClass], rank: Int, end: End, amount: Int) -> Bool {
  opaque

  holds = every all: Members {
    if could_rank(classes, all) {
      all.amounts.get(rank - 1) is some(truth) and end.allows(amount, truth)
    }
  }

  holds and any all: Members {
    could_rank(classes, all) and all.amounts.get(rank - 1) == amount
  }
}

// Whether in each class, everyone has at least the amount or nobody does.
internal spec fn parts_no_class(amount: Int, classes: [SizeClass]) -> Bool {
  every class in classes { amount <= class.smallest or amount > class.largest }
}

// Whether the group is just the classes whose members all have at least the amount.
internal spec fn is_whole_classes(
  classes: [SizeClass],
  amount: Int,
  members: Int,
  held: Int,
) -> Bool {
  whole = classes.filter(class => class.smallest >= amount)
  members == count_of(whole) and held == sum_of(whole)
}

// Whether just `members` of the `count` can have at least the level, and hold `held` of the sum.
spec fn can_reach(level: Int, count: Int, sum: Int, most: Int, members: Int, held: Int) -> Bool {
  can_share(members, held, level, most) and can_share(count - members, sum - held, 0, level - 1)
}
