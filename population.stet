// What the package's claims mean, in terms of a plain list with every member's amount. Nothing
// here is compiled.
//
// The proofs go by the excess over a threshold. Unlike a top group's holding, it adds up over
// classes even if they overlap, and yet knowing it for every threshold settles the whole curve.

// What the members have beyond the threshold, all together.
pub spec fn excess(amounts: [Int], threshold: Int) -> Int {
  amounts.sum(amount => max(amount - threshold, 0))
}

pub spec fn are_amounts(amounts: [Int]) -> Bool {
  every amount in amounts { 0 <= amount <= Int.max_value() }
}

// Whether the amounts go from the largest to the smallest.
pub spec fn is_ranked(amounts: [Int]) -> Bool {
  every i in 0..amounts.size {
    every j in 0..i { amounts[j] >= amounts[i] }
  }
}

// What the first `members` hold, or everybody if there aren't that many.
pub spec fn top(ranked: [Int], members: Int) -> Int {
  ranked[..max(0, min(members, ranked.size))].sum()
}

// Whether two populations have the same count and total, and the first is at least as even.
pub spec fn is_as_even(even: [Int], uneven: [Int]) -> Bool {
  are_amounts(even)
    and are_amounts(uneven)
    and even.size == uneven.size
    and even.sum() == uneven.sum()
    and every threshold: Int { excess(even, threshold) <= excess(uneven, threshold) }
}

// The threshold that settles it is the amount of the last member in the uneven top group.
pub proof fn more_even_top_holds_less(even: [Int], uneven: [Int], members: Int) {
  require is_as_even(even, uneven), is_ranked(uneven)
  claim top(even, members) <= top(uneven, members)

  if 0 < members < even.size {
    threshold = uneven[members - 1]
    excess_of_parts(even, members, threshold)
    excess_of_parts(uneven, members, threshold)
    excess_limits(even[..members], threshold)
    excess_limits(even[members..], threshold)
    excess_limits(uneven[..members], threshold)
    excess_limits(uneven[members..], threshold)
    prove excess(even, threshold) <= excess(uneven, threshold)
  }
}

proof fn excess_of_parts(amounts: [Int], at: Int, threshold: Int) {
  require 0 <= at <= amounts.size
  claim excess(amounts, threshold)
    == excess(amounts[..at], threshold) + excess(amounts[at..], threshold)
}

pub proof fn excess_limits(amounts: [Int], threshold: Int) {
  claim excess(amounts, threshold) >= max(amounts.sum() - amounts.size * threshold, 0)
  claim if every amount in amounts { amount <= threshold } { excess(amounts, threshold) == 0 }
  claim if every amount in amounts { amount >= threshold } {
    excess(amounts, threshold) == amounts.sum() - amounts.size * threshold
  }

  if amounts.size > 0 { excess_limits(amounts[..amounts.size - 1], threshold) }
}
