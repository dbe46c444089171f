// The slow and obvious way to measure a population, from all of its amounts. It calls nothing of
// the package's, so that it shares no mistakes with it.

pub fn held_by_top(amounts: [Int], members: Int) -> Int {
  amounts.sorted().reversed().first_items(members).sum()
}

pub fn excess(amounts: [Int], threshold: Int) -> Int {
  amounts.filter(amount => amount > threshold).sum(amount => amount - threshold)
}

pub fn fewest_for_half(amounts: [Int]) -> Int {
  var members = 0
  while 2 * i128(held_by_top(amounts, members)) < amounts.sum() { members += 1 }
  members
}

pub fn fewest_for(amounts: [Int], numerator: Int, denominator: Int) -> Int {
  var members = 0, held: i128 = 0
  for amount in amounts.sorted().reversed() {
    if held * denominator >= i128(amounts.sum()) * numerator { break }
    members += 1
    held += amount
  }

  members
}

pub fn amount_at(amounts: [Int], rank: Int) -> Int { amounts.sorted().reversed()[rank - 1] }

pub fn with_at_least(amounts: [Int], least: Int) -> List<Int> {
  amounts.filter(amount => amount >= least)
}

// Each tier's amounts, largest first. A member is below a cut once those above make up its
// fraction.
pub fn tiers(amounts: [Int], cuts: [(Int, Int)]) -> List<List<Int>> {
  var tiers = List.filled(cuts.size + 1, List<Int>())
  for above, amount in amounts.sorted().reversed() {
    cuts_above = cuts.count(((part, whole)) => above * whole >= amounts.size * part)
    tiers[cuts_above].push(amount)
  }

  tiers
}

pub fn pair_differences(amounts: [Int]) -> i128 {
  var differences: i128 = 0
  for at, first in amounts {
    for second in amounts[..at] { differences += (first - second).abs() }
  }

  differences
}

// The curve starts at nobody, and has a corner after the last member with each amount.
pub fn corners(amounts: [Int]) -> List<(Int, Int)> {
  var corners: List<(Int, Int)> = [(0, 0)]
  for least in Set.of(amounts).keys().sorted().reversed() {
    group = amounts.filter(amount => amount >= least)
    corners.push((group.size, group.sum()))
  }

  corners
}

// Every group of members that has this count, sum and extremes, each in rising order.
pub fn groups_with(count: Int, sum: Int, smallest: Int, largest: Int) -> List<List<Int>> {
  var groups: List<List<Int>> = [[smallest]]
  for size in 1..count {
    var longer = List<List<Int>>()
    for group in groups {
      for amount in group[size - 1]..=largest { longer.push(group + [amount]) }
    }

    groups = longer
  }

  groups.filter(group => group.sum() == sum and group.last() == largest)
}
