// What the package's claims mean, in terms of a plain list with every member's amount. Nothing
// here is compiled.
//
// The proofs go by the excess over a threshold. Unlike a top group's holding, it adds up over
// classes even if they overlap, and yet knowing it for every threshold settles the whole curve.

// What the members have beyond the threshold, all together.
pub spec fn excess(amounts: [Int], threshold: Int) -> Int {
  amounts.sum(amount => max(amount - threshold, 0))
}

pub spec fn are_amounts(amounts: [Int]) -> Bool {
  every amount in amounts { 0 <= amount <= Int.max_value() }
}
