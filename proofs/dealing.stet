// Why the real members, the most even and the most uneven can all be dealt into the classes.
//
// The claims know the members only as amounts that can be dealt into the classes. Adds and merges
// keep that true, and every answer follows from it. The limits on the classes' excess say less,
// since they don't bound the amount at a rank. They're needed only to compare members with a curve,
// and to measure what a join costs. The lemmas at the end of this file lead from dealing to them.
part of size_class

proof fn runs_could_be_class(runs: [Run], class: SizeClass) {
  require count_in(runs) == class.count, total_in(runs) == class.sum
  require curve.count_with(runs, class.smallest) > 0, curve.count_with(runs, class.largest) > 0
  require every run in runs {
    run.count == 0 or class.smallest <= run.amount <= class.largest
  }

  claim class.could_be(amounts_in(runs))

  curve.runs_give_counts(runs, class.smallest)
  curve.runs_give_counts(runs, class.largest)
  curve.runs_give_range(runs, class.smallest, class.largest)
}

internal proof fn dealing_one_more(
  amounts: [Int],
  classes: [SizeClass],
  group: [Int],
  class: SizeClass,
) {
  require can_be_dealt(amounts, classes), class.could_be(group)
  claim can_be_dealt(amounts + group, classes + [class])

  prove every deal: Deal {
    if deal.is_of(amounts, classes) { can_be_dealt(amounts + group, classes + [class]) }
  } by {
    dealing_by(Deal { groups: deal.groups + [group] }, amounts + group, classes + [class])
  }
}

proof fn dealing_by(deal: Deal, amounts: [Int], classes: [SizeClass]) {
  require deal.is_of(amounts, classes)
  claim can_be_dealt(amounts, classes)
}

proof fn dealing_more_runs(runs: [Run], classes: [SizeClass], more: [Run], class: SizeClass) {
  require can_be_dealt(amounts_in(runs), classes), class.could_be(amounts_in(more))
  claim can_be_dealt(amounts_in(runs + more), classes + [class])

  curve.amounts_follow_runs(runs, more)
  dealing_one_more(amounts_in(runs), classes, amounts_in(more), class)
}

proof fn dealing_one_member(amount: Int, class: SizeClass) {
  require class.count == 1, class.sum == amount
  claim can_be_dealt([amount], [class])

  dealing_by(Deal { groups: [[amount]] }, [amount], [class])
}

internal proof fn dealing_both(a: [Int], a_classes: [SizeClass], b: [Int], b_classes: [SizeClass]) {
  require can_be_dealt(a, a_classes), can_be_dealt(b, b_classes)
  claim can_be_dealt(a + b, a_classes + b_classes)

  prove every first: Deal {
    every second: Deal {
      if first.is_of(a, a_classes) and second.is_of(b, b_classes) {
        can_be_dealt(a + b, a_classes + b_classes)
      }
    }
  } by {
    dealing_by(Deal { groups: first.groups + second.groups }, a + b, a_classes + b_classes)
  }
}

internal proof fn dealing_in_any_order(amounts: [Int], reordered: [Int], classes: [SizeClass]) {
  require can_be_dealt(amounts, classes), is_permutation(amounts, reordered)
  claim can_be_dealt(reordered, classes)
}

// The members of one class, and those of all the others.
internal spec data Split { others: List<Int>, group: List<Int> }

internal spec fn Split.is_of(self, amounts: [Int], others: [SizeClass], class: SizeClass) -> Bool {
  is_permutation(@others + @group, amounts)
    and can_be_dealt(@others, others)
    and class.could_be(@group)
}

internal proof fn taking_one_out(
  amounts: [Int],
  classes: [SizeClass],
  at: Int,
  others: [SizeClass],
) {
  require can_be_dealt(amounts, classes), 0 <= at < classes.size, others == classes.without(at)
  claim any split: Split { split.is_of(amounts, others, classes[at]) }

  prove every deal: Deal {
    if deal.is_of(amounts, classes) {
      any split: Split { split.is_of(amounts, others, classes[at]) }
    }
  } by {
    rest = Deal { groups: deal.groups[..at] + deal.groups[at + 1..] }
    found = Split { others: rest.groups.flat_map(group => group), group: deal.groups[at] }
    prove deal.groups == deal.groups[..at] + [deal.groups[at]] + deal.groups[at + 1..]
    dealing_by(rest, found.others, others)
    prove found.is_of(amounts, others, classes[at])
  }
}

// Setting one class aside, and making the others coarser, makes them all coarser.
internal proof fn coarser_but_for_one(others: [SizeClass], before: [SizeClass], at: Int) {
  require 0 <= at < before.size, is_as_coarse(others, before.without(at))
  claim is_as_coarse(others + [before[at]], before)

  after = others + [before[at]]
  prove every members: Members {
    if can_be_dealt(members.amounts, before) { can_be_dealt(members.amounts, after) }
  } by {
    taking_one_out(members.amounts, before, at, before.without(at))
    prove every split: Split {
      if split.is_of(members.amounts, before.without(at), before[at]) {
        can_be_dealt(members.amounts, after)
      }
    } by {
      dealing_one_more(split.others, others, split.group, before[at])
    }
  }
}

internal proof fn dealing_into_coarser(amounts: [Int], after: [SizeClass], before: [SizeClass]) {
  require can_be_dealt(amounts, before), is_as_coarse(after, before)
  claim can_be_dealt(amounts, after)
}

internal proof fn reordering_is_as_coarse(after: [SizeClass], before: [SizeClass]) {
  require is_permutation(after, before)
  claim is_as_coarse(after, before)

  if after.last() is some(last) and before.find(last) is some(at) {
    others = after[..after.size - 1]
    reordering_is_as_coarse(others, before.without(at))
    coarser_but_for_one(others, before, at)
  }
}

internal proof fn reordering_is_as_certain(after: [SizeClass], before: [SizeClass]) {
  require is_permutation(after, before)
  claim is_as_certain(after, before)

  reordering_is_as_coarse(after, before)
  reordering_is_as_coarse(before, after)  // Likewise the other way.
}

// The members of two classes make exactly their join.
internal proof fn joining_is_coarser(
  others: [SizeClass],
  a: SizeClass,
  b: SizeClass,
  joined: SizeClass,
) {
  require is_join(joined, a, b)
  claim is_as_coarse(others + [joined], others + [a] + [b])

  after = others + [joined]
  prove every members: Members {
    if can_be_dealt(members.amounts, others + [a] + [b]) { can_be_dealt(members.amounts, after) }
  } by {
    taking_one_out(members.amounts, others + [a] + [b], others.size + 1, others + [a])
    prove every of_b: Split {
      if of_b.is_of(members.amounts, others + [a], b) { can_be_dealt(members.amounts, after) }
    } by {
      taking_one_out(of_b.others, others + [a], others.size, others)
      prove every of_a: Split {
        if of_a.is_of(of_b.others, others, a) { can_be_dealt(members.amounts, after) }
      } by {
        dealing_one_more(of_a.others, others, of_a.group + of_b.group, joined)
        dealing_in_any_order(of_a.others + (of_a.group + of_b.group), members.amounts, after)
      }
    }
  }
}

// If they all have the same amount, the members of a join make its two classes again.
internal proof fn joining_equals_is_as_certain(
  others: [SizeClass],
  a: SizeClass,
  b: SizeClass,
  joined: SizeClass,
) {
  require is_join(joined, a, b), joined.smallest == joined.largest
  claim is_as_certain(others + [joined], others + [a] + [b])

  joining_is_coarser(others, a, b, joined)
  apart = others + [a] + [b]
  prove every members: Members {
    if can_be_dealt(members.amounts, others + [joined]) { can_be_dealt(members.amounts, apart) }
  } by {
    taking_one_out(members.amounts, others + [joined], others.size, others)
    prove every split: Split {
      if split.is_of(members.amounts, others, joined) { can_be_dealt(members.amounts, apart) }
    } by {
      equals_can_be_parted(split.group, a, b, joined)
      of_a = split.group[..a.count]
      of_b = split.group[a.count..]
      dealing_one_more(split.others, others, of_a, a)
      dealing_one_more(split.others + of_a, others + [a], of_b, b)  // Likewise for b.
      dealing_in_any_order(split.others + of_a + of_b, members.amounts, apart)
    }
  }
}

proof fn equals_can_be_parted(group: [Int], a: SizeClass, b: SizeClass, joined: SizeClass) {
  require is_join(joined, a, b), joined.smallest == joined.largest, joined.could_be(group)
  claim group.size == a.count + b.count
  claim a.could_be(group[..a.count]) and b.could_be(group[a.count..])

  prove group[0] == a.smallest and group[a.count] == b.smallest
}

internal proof fn dealing_keeps_the_totals(amounts: [Int], classes: [SizeClass], most: Int) {
  require can_be_dealt(amounts, classes), every class in classes { class.largest <= most }
  decreases classes.size

  spec is_kept = amounts.size == count_of(classes)
    and amounts.sum() == sum_of(classes)
    and population.are_within(amounts, 0, most)
  claim is_kept

  if classes.last() is some(last) {
    others = classes[..classes.size - 1]
    taking_one_out(amounts, classes, others.size, others)
    prove every split: Split {
      if split.is_of(amounts, others, last) { is_kept }
    } by {
      dealing_keeps_the_totals(split.others, others, most)
    }
  }
}

proof fn real_excess_is_within_limits(group: [Int], class: SizeClass, threshold: Int) {
  require class.could_be(group)
  claim class.least_excess(threshold) <= excess(group, threshold) <= class.most_excess(threshold)

  members = population.count_from(group, threshold)
  held = population.held_from(group, threshold)
  population.excess_is_the_groups(group, threshold)
  population.parting_shares_the_sum(group, threshold, class.smallest, class.largest)
  no_group_has_more_excess(class, threshold, members, held)

  population.excess_limits(group, threshold)
  if class.smallest < class.largest and group.find(class.smallest) is some(first) {
    rest = group.without(first)
    prove rest.has(class.largest)
    if rest.find(class.largest) is some(second) {
      population.excess_limits(rest.without(second), threshold)
    }
  }
}

proof fn dealt_excess_is_within_limits(amounts: [Int], classes: [SizeClass], threshold: Int) {
  require can_be_dealt(amounts, classes)
  decreases classes.size

  spec is_within = least_excess_of(classes, threshold)
    <= excess(amounts, threshold)
    <= most_excess_of(classes, threshold)
  claim is_within

  if classes.last() is some(last) {
    others = classes[..classes.size - 1]
    taking_one_out(amounts, classes, others.size, others)
    prove every split: Split {
      if split.is_of(amounts, others, last) { is_within }
    } by {
      dealt_excess_is_within_limits(split.others, others, threshold)
      real_excess_is_within_limits(split.group, last, threshold)
    }
  }
}

internal proof fn dealt_members_are_within_limits(amounts: [Int], classes: [SizeClass]) {
  require can_be_dealt(amounts, classes)
  claim amounts.size == count_of(classes) and amounts.sum() == sum_of(classes)
  claim population.are_amounts(amounts)
  claim every threshold: Int {
    least_excess_of(classes, threshold)
      <= excess(amounts, threshold)
      <= most_excess_of(classes, threshold)
  } by {
    dealt_excess_is_within_limits(amounts, classes, threshold)
  }

  dealing_keeps_the_totals(amounts, classes, Int.max_value())
}

internal proof fn dealt_top_is_between_curves(
  ranked: [Int],
  classes: [SizeClass],
  lower: Curve,
  upper: Curve,
  members: Int,
) {
  require can_be_dealt(ranked, classes),
    population.is_ranked(ranked),
    are_curves_of(lower, upper, classes)
  claim top(lower.amounts(), members) <= top(ranked, members) <= top(upper.amounts(), members)

  dealt_members_are_within_limits(ranked, classes)
  population.more_even_top_holds_less(lower.amounts(), ranked, members)
  population.more_even_top_holds_less(ranked, upper.amounts(), members)
}

internal proof fn single_amounts_settle_the_top(
  a: Members,
  b: Members,
  classes: [SizeClass],
  members: Int,
) {
  require have_single_amounts(classes), could_rank(classes, a), could_rank(classes, b)
  claim a.amounts.size == b.amounts.size and top(a.amounts, members) == top(b.amounts, members)

  dealing_keeps_the_totals(a.amounts, classes, Int.max_value())
  dealing_keeps_the_totals(b.amounts, classes, Int.max_value())
  prove every threshold: Int { excess(a.amounts, threshold) == excess(b.amounts, threshold) } by {
    dealt_excess_is_within_limits(a.amounts, classes, threshold)
    dealt_excess_is_within_limits(b.amounts, classes, threshold)  // Likewise for b.
    single_amounts_leave_no_gap(classes, threshold)
  }

  population.more_even_top_holds_less(a.amounts, b.amounts, members)
  population.more_even_top_holds_less(b.amounts, a.amounts, members)
}

spec fn could_have_excess(classes: [SizeClass], threshold: Int, wanted: Int) -> Bool {
  opaque

  any all: Members {
    can_be_dealt(all.amounts, classes) and excess(all.amounts, threshold) == wanted
  }
}

// Some members who would make exactly the classes have the least excess, and some the most.
proof fn excess_limit_is_reached(classes: [SizeClass], spread: Spread, threshold: Int) {
  require Int.min_value() <= threshold <= Int.max_value()
  decreases classes.size
  claim could_have_excess(classes, threshold, excess_of(classes, spread, threshold))

  if classes.last() is some(last) {
    others = classes[..classes.size - 1]
    runs = if spread is :even { last.most_even() } else { last.most_uneven() }
    group = amounts_in(runs)
    curve.runs_give_excess(runs, threshold)
    excess_limit_is_reached(others, spread, threshold)
    excess_adds_up(others, last, group, excess_of(others, spread, threshold), threshold)
  }
}

proof fn excess_adds_up(
  others: [SizeClass],
  class: SizeClass,
  group: [Int],
  of_others: Int,
  threshold: Int,
) {
  spec is_reached =
    could_have_excess(others + [class], threshold, of_others + excess(group, threshold))

  require could_have_excess(others, threshold, of_others), class.could_be(group)

  claim is_reached

  prove every rest: Members {
    if can_be_dealt(rest.amounts, others) and excess(rest.amounts, threshold) == of_others {
      is_reached
    }
  } by {
    dealing_one_more(rest.amounts, others, group, class)
  }
}

// So classes that are as certain as each other have the same two curves.
internal proof fn coarser_limits_are_wider(
  after: [SizeClass],
  before: [SizeClass],
  threshold: Int,
) {
  require is_as_coarse(after, before), Int.min_value() <= threshold <= Int.max_value()
  claim least_excess_of(after, threshold) <= least_excess_of(before, threshold)
  claim most_excess_of(after, threshold) >= most_excess_of(before, threshold)

  excess_limit_is_reached(before, :even, threshold)
  excess_limit_is_reached(before, :uneven, threshold)
  prove every all: Members {
    if can_be_dealt(all.amounts, before) {
      least_excess_of(after, threshold)
        <= excess(all.amounts, threshold)
        <= most_excess_of(after, threshold)
    }
  } by {
    dealt_excess_is_within_limits(all.amounts, after, threshold)
  }
}
