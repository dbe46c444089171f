// Why no members pass an end of the bounds, and how to make some who reach it.
part of ranks

// Whether the class can be parted into `members` who have at least the amount and hold `held`, and
// others who have less. The largest member is among the first, and the smallest among the others.
spec fn can_part(class: SizeClass, amount: Int, members: Int, held: Int) -> Bool {
  if amount > class.largest { return members == 0 and held == 0 }
  if amount <= class.smallest { return members == class.count and held == class.sum }
  others = class.count - members
  can_share(members - 1, held - class.largest, amount, class.largest)
    and can_share(others - 1, class.sum - held - class.smallest, class.smallest, amount - 1)
}

spec fn shared_out(count: Int, sum: Int, least: Int, most: Int) -> [Int] {
  claim if can_share(count, sum, least, most) {
    result.size == count and result.sum() == sum and are_within(result, least, most)
  }

  if count <= 0 { return [] }
  last = min(most, sum - (count - 1) * least)
  shared_out(count - 1, sum - last, least, most) + [last]
}

proof fn members_part_their_class(group: [Int], class: SizeClass, amount: Int) {
  require class.could_be(group)
  claim can_part(class, amount, count_from(group, amount), held_from(group, amount))

  if class.smallest < amount <= class.largest and group.find(class.smallest) is some(first) {
    rest = group.without(first)
    if rest.find(class.largest) is some(second) {
      population.parting_shares_the_sum(rest.without(second), amount, class.smallest, class.largest)
    }
  }
}

proof fn any_parting_has_members(class: SizeClass, amount: Int, members: Int, held: Int) {
  require can_part(class, amount, members, held)
  claim any group: Members {
    class.could_be(group.amounts) and has_group(group.amounts, amount, members, held)
  }

  if class.smallest < amount <= class.largest {
    above = shared_out(members - 1, held - class.largest, amount, class.largest)
    rest = class.sum - held - class.smallest
    below = shared_out(class.count - members - 1, rest, class.smallest, amount - 1)
    population.parting_shares_the_sum(above, amount, amount, class.largest)
    population.parting_shares_the_sum(below, amount, class.smallest, amount - 1)
    found = Members { amounts: above + below + [class.largest, class.smallest] }
    prove class.could_be(found.amounts) and has_group(found.amounts, amount, members, held)
  } else {
    found = Members { amounts: curve.amounts_in(class.most_even()) }
    members_part_their_class(found.amounts, class, amount)
    prove class.could_be(found.amounts) and has_group(found.amounts, amount, members, held)
  }
}

spec fn is_end_in(class: SizeClass, amount: Int, end: End, members: Int, held: Int) -> Bool {
  opaque

  can_part(class, amount, members, held) and every other_members: Int {
    every other_held: Int {
      if can_part(class, amount, other_members, other_held) {
        end.allows(members, other_members) and end.allows(held, other_held)
      }
    }
  }
}

proof fn limits_add_up(
  classes: [SizeClass],
  class: SizeClass,
  amount: Int,
  end: End,
  ours: Tally,
  its: Tally,
) {
  require is_never_passed(classes, amount, end, ours.members, ours.held)
  require is_end_in(class, amount, end, its.members, its.held)
  claim is_never_passed(
    classes + [class],
    amount,
    end,
    ours.members + its.members,
    ours.held + its.held,
  )

  members = ours.members + its.members
  held = ours.held + its.held
  prove every all: Members {
    if can_be_dealt(all.amounts, classes + [class]) {
      end.allows_group(members, held, all.amounts, amount)
    }
  } by {
    size_class.taking_one_out(all.amounts, classes + [class], classes.size, classes)
    prove every split: Split {
      if split.is_of(all.amounts, classes, class) {
        end.allows_group(members, held, all.amounts, amount)
      }
    } by {
      members_part_their_class(split.group, class, amount)
    }
  }
}

proof fn groups_add_up(
  classes: [SizeClass],
  class: SizeClass,
  amount: Int,
  ours: Tally,
  its: Tally,
) {
  require is_reached(classes, amount, ours.members, ours.held)
  require can_part(class, amount, its.members, its.held)
  claim is_reached(classes + [class], amount, ours.members + its.members, ours.held + its.held)

  members = ours.members + its.members
  held = ours.held + its.held
  any_parting_has_members(class, amount, its.members, its.held)
  prove every others: Members {
    every group: Members {
      if can_be_dealt(others.amounts, classes)
          and has_group(others.amounts, amount, ours.members, ours.held)
          and class.could_be(group.amounts)
          and has_group(group.amounts, amount, its.members, its.held) {
        is_reached(classes + [class], amount, members, held)
      }
    }
  } by {
    size_class.dealing_one_more(others.amounts, classes, group.amounts, class)
  }
}

// At this end of the bounds, `rank` members have at least `found`, and fewer have more than that.
proof fn search_finds_the_end(classes: [SizeClass], rank: Int, end: End, found: Int, most: Int) {
  require totals_fit(classes), 1 <= rank <= count_of(classes), classes.size <= 1 << 48
  require 0 <= found <= most <= Int.max_value(), every class in classes { class.largest <= most }
  require found == 0 or at_least(classes, found, end).members >= rank
  require found == most or at_least(classes, found + 1, end).members < rank
  claim is_end_at_rank(classes, rank, end, found)

  here = at_least(classes, found, end)
  next = at_least(classes, min(found + 1, most), end)
  prove every all: Members {
    if could_rank(classes, all) {
      all.amounts.get(rank - 1) is some(truth) and end.allows(found, truth)
    }
  } by {
    size_class.dealing_keeps_the_totals(all.amounts, classes, most)
    population.rank_goes_by_count(all.amounts, rank, found)
    population.rank_goes_by_count(all.amounts, rank, found + 1)
  }

  // The low end is reached by putting the fewest above it, and the high by putting the most at it.
  amount = if end is :low { min(found + 1, most) } else { found }
  group = if end is :low { next } else { here }
  ranked_members_reach_it(classes, amount, group.members, group.held)
  prove every all: Members {
    if could_rank(classes, all) and count_from(all.amounts, amount) == group.members {
      all.amounts.get(rank - 1) == found
    }
  }
}

proof fn ranked_members_reach_it(classes: [SizeClass], amount: Int, members: Int, held: Int) {
  require is_reached(classes, amount, members, held)

  spec is_found = any all: Members {
    could_rank(classes, all) and count_from(all.amounts, amount) == members
  }

  claim is_found

  prove every all: Members {
    if can_be_dealt(all.amounts, classes) and has_group(all.amounts, amount, members, held) {
      is_found
    }
  } by {
    ranked = population.in_rank_order(all.amounts)
    size_class.dealing_in_any_order(all.amounts, ranked, classes)
  }
}

// The amount at a rank is the difference of two top groups' holdings, which are both known.
proof fn single_amounts_settle_a_rank(classes: [SizeClass], rank: Int, amount: Bounds) {
  require have_single_amounts(classes)
  require is_end_at_rank(classes, rank, :low, amount.low)
  require is_end_at_rank(classes, rank, :high, amount.high)
  claim amount.low == amount.high

  prove every a: Members {
    every b: Members {
      if could_rank(classes, a) and could_rank(classes, b) {
        a.amounts.get(rank - 1) == b.amounts.get(rank - 1)
      }
    }
  } by {
    size_class.single_amounts_settle_the_top(a, b, classes, rank)
    size_class.single_amounts_settle_the_top(a, b, classes, rank - 1)
  }
}
