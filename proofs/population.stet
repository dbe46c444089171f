// Why a more even population has smaller top groups and a smaller Gini coefficient, and needs more
// members to hold a fraction of its total.
part of population

// The threshold that settles it is the amount of the last member in the uneven top group.
pub proof fn more_even_top_holds_less(even: [Int], uneven: [Int], members: Int) {
  require is_as_even(even, uneven), is_ranked(uneven)
  claim top(even, members) <= top(uneven, members)

  if 0 < members < even.size {
    threshold = uneven[members - 1]
    excess_limits(even[..members], threshold)
    excess_limits(uneven[..members], threshold)
    excess_limits(uneven[members..], threshold)
  }
}

pub proof fn excess_limits(amounts: [Int], threshold: Int) {
  claim excess(amounts, threshold) >= max(amounts.sum() - amounts.size * threshold, 0)
  claim if every amount in amounts { amount <= threshold } { excess(amounts, threshold) == 0 }
  claim if every amount in amounts { amount >= threshold } {
    excess(amounts, threshold) == amounts.sum() - amounts.size * threshold
  }

  if amounts.size > 0 { excess_limits(amounts[..amounts.size - 1], threshold) }
}

pub proof fn more_even_needs_more(
  even: [Int],
  uneven: [Int],
  for_even: Int,
  for_uneven: Int,
  share: Fraction,
) {
  require is_as_even(even, uneven), is_ranked(uneven), share.is_valid()
  require is_fewest_for(even, for_even, share), is_fewest_for(uneven, for_uneven, share)
  claim for_uneven <= for_even

  more_even_top_holds_less(even, uneven, for_even)
}

// The pair differences go by the area under the curve, and the more even curve is the lower.
pub proof fn more_even_differs_less(even: [Int], uneven: [Int]) {
  require is_as_even(even, uneven), is_ranked(even), is_ranked(uneven)
  claim pair_differences(even) <= pair_differences(uneven)

  differences_by_area(even)
  more_even_has_less_area(even, uneven, even.size)
}

spec fn area(ranked: [Int]) -> Int {
  if ranked.size == 0 { 0 } else { area(ranked[..ranked.size - 1]) + ranked.sum() }
}

proof fn more_even_has_less_area(even: [Int], uneven: [Int], members: Int) {
  require is_as_even(even, uneven), is_ranked(uneven), 0 <= members <= even.size
  claim area(even[..members]) <= area(uneven[..members])

  if members > 0 {
    more_even_has_less_area(even, uneven, members - 1)
    more_even_top_holds_less(even, uneven, members)
  }
}

proof fn differences_by_area(ranked: [Int]) {
  require is_ranked(ranked)
  claim pair_differences(ranked) == 2 * area(ranked) - (ranked.size + 1) * ranked.sum()

  if ranked.last() is some(last) {
    others = ranked[..ranked.size - 1]
    differences_by_area(others)
    differences_with_smallest(others, last)
  }
}

pub proof fn differences_with_smallest(others: [Int], last: Int) {
  require every other in others { other >= last }
  claim pair_differences(others + [last])
    == pair_differences(others) + others.sum() - others.size * last
}

pub proof fn top_rises_evenly(ranked: [Int], start: Int, end: Int, amount: Int) {
  require all_have(ranked, start, end, amount)
  claim top(ranked, end) == top(ranked, start) + (end - start) * amount

  if start < end { top_rises_evenly(ranked, start, end - 1, amount) }
}

// The member at a rank has an amount just if at least that many members do.
pub proof fn rank_goes_by_count(ranked: [Int], rank: Int, least: Int) {
  require is_ranked(ranked), 1 <= rank <= ranked.size
  claim (ranked[rank - 1] >= least) == (count_from(ranked, least) >= rank)
}

// A top group holds the whole total just if it has everyone who has at least 1.
pub proof fn payers_hold_the_total(ranked: [Int], members: Int) {
  require is_ranked(ranked), are_amounts(ranked), members >= 0
  claim (top(ranked, members) >= ranked.sum()) == (members >= count_from(ranked, 1))
}

// An insertion sort, for any number of members.
pub spec fn in_rank_order(amounts: [Int]) -> [Int] {
  claim is_ranked(result) and is_permutation(amounts, result)

  last = amounts.last() else return []
  with_member(in_rank_order(amounts[..amounts.size - 1]), last)
}

spec fn with_member(ranked: [Int], amount: Int) -> [Int] {
  claim is_permutation(ranked + [amount], result)
  claim if is_ranked(ranked) { is_ranked(result) }

  if ranked.last() is some(last) and last < amount {
    return with_member(ranked[..ranked.size - 1], amount) + [last]
  }

  ranked + [amount]
}

pub proof fn parting_shares_the_sum(amounts: [Int], amount: Int, least: Int, most: Int) {
  require are_within(amounts, least, most)

  spec members = count_from(amounts, amount)
  spec held = held_from(amounts, amount)
  claim can_share(members, held, amount, most)
  claim can_share(amounts.size - members, amounts.sum() - held, least, amount - 1)
  claim if amount > most { members == 0 and held == 0 }
  claim if amount <= least { members == amounts.size and held == amounts.sum() }

  if amounts.size > 0 {
    parting_shares_the_sum(amounts[..amounts.size - 1], amount, least, most)
  }
}

pub proof fn excess_is_the_groups(amounts: [Int], least: Int) {
  claim excess(amounts, least) == held_from(amounts, least) - count_from(amounts, least) * least

  if amounts.size > 0 { excess_is_the_groups(amounts[..amounts.size - 1], least) }
}
