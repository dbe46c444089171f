// What the package's claims mean, in terms of a plain list with every member's amount. Nothing
// here is compiled.
//
// Curves are compared by their excess over a threshold. Unlike a top group's holding, it adds up
// over classes even if they overlap, and yet knowing it for every threshold settles the whole
// curve.
import ./fraction { Fraction }

part proofs/population

// For an `every` or an `any` that covers more members than a real list has room for.
pub spec data Members { amounts: List<Int> }

// What the members have beyond the threshold, all together.
pub spec fn excess(amounts: [Int], threshold: Int) -> Int {
  amounts.sum(amount => max(amount - threshold, 0))
}

pub spec fn are_amounts(amounts: [Int]) -> Bool {
  every amount in amounts { 0 <= amount <= Int.max_value() }
}

pub spec fn are_within(amounts: [Int], least: Int, most: Int) -> Bool {
  every amount in amounts { least <= amount <= most }
}

// Whether `count` members can share the sum, if each has from `least` to `most`.
pub spec fn can_share(count: Int, sum: Int, least: Int, most: Int) -> Bool {
  count >= 0 and count * least <= sum <= count * most
}

// How many members have at least `least`.
pub spec fn count_from(amounts: [Int], least: Int) -> Int {
  amounts.count(amount => amount >= least)
}

// What those members hold together.
pub spec fn held_from(amounts: [Int], least: Int) -> Int {
  amounts.sum(amount => if amount >= least { amount } else { 0 })
}

pub spec fn has_group(amounts: [Int], least: Int, members: Int, held: Int) -> Bool {
  count_from(amounts, least) == members and held_from(amounts, least) == held
}

// Whether the amounts go from the largest to the smallest.
pub spec fn is_ranked(amounts: [Int]) -> Bool {
  every i in 0..amounts.size {
    every j in 0..i { amounts[j] >= amounts[i] }
  }
}

// What the first `members` hold, or everybody if there aren't that many.
pub spec fn top(ranked: [Int], members: Int) -> Int {
  ranked[..max(0, min(members, ranked.size))].sum()
}

// Whether two populations have the same count and total, and the first is at least as even.
pub spec fn is_as_even(even: [Int], uneven: [Int]) -> Bool {
  are_amounts(even)
    and are_amounts(uneven)
    and even.size == uneven.size
    and even.sum() == uneven.sum()
    and every threshold: Int { excess(even, threshold) <= excess(uneven, threshold) }
}

// The differences between every two members' amounts, added up.
pub spec fn pair_differences(amounts: [Int]) -> Int {
  last = amounts.last() else return 0
  others = amounts[..amounts.size - 1]
  pair_differences(others) + others.sum(other => max(other - last, last - other))
}

// Whether `members` is the size of the smallest top group that holds at least this fraction.
pub spec fn is_fewest_for(ranked: [Int], members: Int, fraction: Fraction) -> Bool {
  needed = ranked.sum() * fraction.numerator
  members >= 0
    and top(ranked, members) * fraction.denominator >= needed
    and every fewer in 0..members { top(ranked, fewer) * fraction.denominator < needed }
}

// Whether the curve starts, ends or bends after this many members.
pub spec fn is_corner(ranked: [Int], members: Int) -> Bool {
  if 0 < members < ranked.size { return ranked[members - 1] != ranked[members] }
  members == 0 or members == ranked.size
}

// Whether there are members from `start` up to `end`, and they all have the same amount.
pub spec fn is_level(ranked: [Int], start: Int, end: Int) -> Bool {
  0 <= start < end <= ranked.size and all_have(ranked, start, end, ranked[start])
}

pub spec fn all_have(ranked: [Int], start: Int, end: Int, amount: Int) -> Bool {
  0 <= start <= end <= ranked.size and every i in start..end { ranked[i] == amount }
}
