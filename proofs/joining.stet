// How the classes in a row add up, and why there is always a pair to join.
part of joining

spec fn adds_up(all: [SizeClass], others: [SizeClass], class: SizeClass) -> Bool {
  all.size == others.size + 1
    and is_permutation(all, others + [class])
    and count_of(all) == count_of(others) + class.count
    and sum_of(all) == sum_of(others) + class.sum
    and every threshold: Int {
      least_excess_of(all, threshold)
          == least_excess_of(others, threshold) + class.least_excess(threshold)
        and most_excess_of(all, threshold)
          == most_excess_of(others, threshold) + class.most_excess(threshold)
    }
}

proof fn emptying_removes_one(places: [SizeClass?], at: Int) {
  claim if places.get(at) is some(some(class)) {
    adds_up(classes_in(places), classes_in(places.with_item_at(at, none)), class)
  }

  if places.get(at) is some(some(class)) {
    before = places[..at]
    after = places[at + 1..]
    prove places.with_item_at(at, none) == before + [none] + after
    prove classes_in(places) == classes_in(before) + [class] + classes_in(after)
    prove classes_in(places.with_item_at(at, none)) == classes_in(before) + classes_in(after)
  }
}

proof fn any_two_fit(places: [SizeClass?], left: Int, right: Int) {
  require totals_fit(classes_in(places)), left != right
  claim if places.get(left) is some(some(first)) and places.get(right) is some(some(second)) {
    totals_fit([first, second])
  }

  if 0 <= left < places.size {
    emptying_removes_one(places, left)
    emptying_removes_one(places.with_item_at(left, none), right)
  }
}

proof fn one_join(
  after: [SizeClass],
  before: [SizeClass],
  others: [SizeClass],
  first: SizeClass,
  second: SizeClass,
  joined: SizeClass,
) {
  require size_class.is_join(joined, first, second)
  require is_permutation(others + [first] + [second], before)
  require is_permutation(after, others + [joined])
  claim is_joined_from(after, before)

  size_class.reordering_is_as_coarse(others + [first] + [second], before)
  size_class.joining_is_coarser(others, first, second, joined)
  size_class.reordering_is_as_coarse(after, others + [joined])
  prove keeps_zeros_apart(others + [first] + [second], before)
  prove keeps_zeros_apart(after, others + [joined])
}

proof fn joins_only_widen_gaps(after: [SizeClass], before: [SizeClass]) {
  require is_as_coarse(after, before)
  claim every threshold: Int { gap_of(before, threshold) <= gap_of(after, threshold) } by {
    size_class.coarser_limits_are_wider(after, before, threshold)
  }
}

// The first class that's left has a neighbor, unless it's the only one.
proof fn two_classes_make_a_pair(row: Row) {
  require classes_in(row.places).size >= 2
  claim any left in 0..row.places.size { row.count_of_pair(left) > 0 }

  if row.places.find_where(place => place is not none) is some(first) {
    emptying_removes_one(row.places, first)
    others = row.places.with_item_at(first, none)
    prove classes_in(others).size >= 1
    prove others.find_where(place => place is not none) is some(second)
      and second > first
      and row.places[second] is not none
  }
}

// The other classes' gap is within their sum, which leaves these two's sum for the joined class's.
proof fn any_widening_fits(row: Row, left: Int, right: Int) {
  require left != right
  claim if row.places.get(left) is some(some(first))
      and row.places.get(right) is some(some(second)) {
    widening_fits(first, second, row.gaps)
  }

  if 0 <= left < row.places.size and 0 <= right < row.places.size {
    emptying_removes_one(row.places, left)
    emptying_removes_one(row.places.with_item_at(left, none), right)
    others = classes_in(row.places.with_item_at(left, none).with_item_at(right, none))
    prove every threshold: Int { threshold < 0 or gap_of(others, threshold) <= sum_of(others) } by {
      if threshold >= 0 { size_class.gap_is_within_sum(others, threshold) }
    }
  }
}

// Every pair has a proposal with its real cost, so none can beat the first in the heap.
proof fn first_proposal_is_cheapest(row: Row, first: Proposal) {
  require every at in 0..row.places.size { row.is_proposed(at) }
  require row.is_sound(first) and first.count == row.count_of_pair(first.left) > 0
  require is_minimum(first, row.proposals.items(), is_cheaper)
  claim is_cheapest(row.places, row.links, row.gaps, first.left)

  prove every at in 0..row.places.size {
    if cost_at(row.places, row.links, row.gaps, at) is some(other) {
      (first.loss, first.width, first.left) <= (other.loss, other.width, at)
    }
  } by {
    prove any proposal in row.proposals.items() {
      proposal.left == at and proposal.count == row.count_of_pair(at)
    }
  }
}
