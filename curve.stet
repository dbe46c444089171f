// A population whose amounts are all known, ranked from the largest amount to the smallest.
import ./bounds { nearest_float }
import ./fraction { Fraction }
import ./population {
  all_have, are_amounts, excess, is_corner, is_level, is_fewest_for, is_ranked, pair_differences,
  top,
}

part proofs/curve

pub type Amount = Int where it >= 0
pub type Count = Int where it >= 0

// Some members who each have the same amount. There may be none.
pub data Run { amount: Amount, count: Count }

// A corner of a curve, which says that the top `members` hold `held` between them.
pub data Point { members: Count, held: Amount }

// How much the top members hold, for every number of them.
pub type Curve {
  runs: List<Run>,    // There's one for each distinct amount.
  tops: List<Point>,  // The corner where each run starts, and then the curve's end.
  pub readonly count: Count,
  pub readonly total: Amount,
}
  claim @count == count_in(@runs) and @total == total_in(@runs)
  claim are_sorted(@runs) and are_distinct(@runs) and is_ranked(amounts_in(@runs))
  claim none_is_empty(@runs)
  claim are_tops_of(@tops, @runs)

// Adds those of the runs that have any members.
internal fn add_runs(edit runs: List<Run>, more: [Run]) {
  proved require none_is_empty(runs)
  claim none_is_empty(runs) and amounts_in(runs) == amounts_in(old runs + more)
  claim every threshold: Int {
    excess_in(runs, threshold) == excess_in(old runs + more, threshold)
  }

  for at, run in more {
    invariant none_is_empty(runs) and amounts_in(runs) == amounts_in(old runs + more[..at])

    if run.count > 0 { runs.push(run) }
  }
}

// The runs may be in any order.
internal fn Curve.of(take runs: List<Run>) -> Curve {
  proved require count_in(runs) <= Int.max_value() and total_in(runs) <= Int.max_value()
  proved require none_is_empty(runs)
  claim never panics
  claim result.count == count_in(old runs) and result.total == total_in(old runs)
  claim every threshold: Int {
    excess(result.amounts(), threshold) == excess_in(old runs, threshold)
  } by {
    runs_give_excess(old runs, threshold)
  }

  claim is_permutation(result.amounts(), amounts_in(old runs))

  runs.sort_by_int(run => -run.amount)
  spec sorted = runs
  proof same_counts_give_same_amounts(sorted, old runs)
  join_equal_amounts(edit runs)
  proof runs_are_ranked(runs, 0)
  tops = tops_of(runs)
  everybody = tops[runs.size]
  Curve { runs, tops, count: everybody.members, total: everybody.held }
}

fn join_equal_amounts(edit runs: List<Run>) {
  proved require count_in(runs) <= Int.max_value() and are_sorted(runs)
  proved require none_is_empty(runs)
  claim amounts_in(runs) == amounts_in(old runs) and are_sorted(runs) and are_distinct(runs)
  claim none_is_empty(runs)

  var kept = 0
  for at in 0..runs.size {
    invariant 0 <= kept <= at and runs.size == (old runs).size and runs[at..] == (old runs)[at..]
    invariant amounts_in(runs[..kept]) == amounts_in((old runs)[..at])
    invariant at == 0 or (kept > 0 and runs[kept - 1].amount == (old runs)[at - 1].amount)

    run = runs[at]
    spec before = runs[..kept]
    prove run == (old runs)[at] and (old runs)[..at + 1][..at] == (old runs)[..at]
    if kept > 0 and runs[kept - 1].amount == run.amount {
      runs[kept - 1].count += run.count
      proof longer_last_run(runs[..kept], before, run)
    } else {
      runs[kept] = run
      kept += 1
    }
  }

  runs.truncate(kept)
}

fn tops_of(runs: [Run]) -> List<Point> {
  proved require count_in(runs) <= Int.max_value() and total_in(runs) <= Int.max_value()
  claim are_tops_of(result, runs)

  var tops = List<Point>(), members = 0, held = 0
  tops.reserve(runs.size + 1)
  tops.push(Point { members, held })
  for at, run in runs {
    invariant members == count_in(runs[..at]) and held == total_in(runs[..at])

    members += run.count
    held += run.count * run.amount
    tops.push(Point { members, held })
  }

  tops
}

// Returns what the top `members` hold, which is the total if there aren't that many. It's a binary
// search, so it's quick however large the curve is.
pub fn Curve.held_by_top(self, members: Count) -> Amount {
  claim result == top(@amounts(), members) and result <= @total

  if members >= @count { return @total }

  // This is the run of the first member who's left out.
  at = @tops.partition_point(top => top.members <= members) - 1
  above = @tops[at]
  prove members < @tops[at + 1].members == above.members + @runs[at].count
  proof top_within_run(@runs, at, members - above.members)
  above.held + (members - above.members) * @runs[at].amount
}

// Returns the curve's corners, from nobody to everybody. It's straight between them.
pub fn Curve.points(self) -> List<Point> {
  claim result.first() == Point { members: 0, held: 0 }
  claim result.last() == Point { members: @count, held: @total }
  claim every point in result { point.held == top(@amounts(), point.members) }

  // No corner is left out, and every point between the ends is one.
  claim every i in 1..result.size {
    is_level(@amounts(), result[i - 1].members, result[i].members)
  }

  claim every point in result { is_corner(@amounts(), point.members) }

  proof tops_are_the_corners(self)
  @tops
}

// Returns the corners as (share of the members, share of the total), from (0, 0) to (1, 1). There
// are no shares of a total of 0.
pub fn Curve.shares(self) -> List<(F64, F64)>? {
  claim (result is none) == (@total == 0)
  claim if result is some(shares) {
    shares.size == @points().size and every i, point in @points() {
      identical(
        shares[i],
        (nearest_float(point.members, @count), nearest_float(point.held, @total)),
      )
    }
  }

  claim if result is some(shares) { shares.first() == (0.0, 0.0) and shares.last() == (1.0, 1.0) }

  if @total == 0 { return none }
  @points().map(point => (nearest_float(point.members, @count), nearest_float(point.held, @total)))
}

// Returns the fewest members who hold at least `needed` between them. That's also the answer for
// each share of the total that rounds up to it.
internal fn Curve.fewest_to_hold(self, needed: Amount) -> Count {
  proved require needed <= @total
  claim every share: Fraction {
    if share.is_valid() and share.rounds_up_to(needed, @total) {
      is_fewest_for(@amounts(), result, share)
    }
  }

  if needed == 0 { return 0 }

  // This is the run of the last member who's needed.
  at = @tops.partition_point(top => top.held < needed) - 1
  above = @tops[at]
  prove needed <= @tops[at + 1].held == above.held + @runs[at].count * @runs[at].amount
  taken = (needed - above.held - 1) / @runs[at].amount + 1
  proof reached_within_run(@runs, at, taken, needed)
  above.members + taken
}

// Adds up the difference between the amounts of every two members. Divided by the count and by the
// total, that's the Gini coefficient.
internal fn Curve.pair_differences(self) -> i128 {
  claim result == pair_differences(@amounts())
  claim 0 <= result <= @count * @total

  var differences: i128 = 0
  for at, run in @runs {
    invariant 0 <= differences <= count_in(@runs[..at]) * total_in(@runs[..at])

    proof runs_above_hold_more(@runs[..at], run.amount)
    proof differences_through_run(@runs, at)
    above = @tops[at]
    differences += i128(run.count) * (above.held - above.members * run.amount)
  }

  differences
}

// Returns what the members have beyond the threshold, all together.
internal fn Curve.excess_over(self, threshold: Amount) -> Amount {
  claim result == excess(@amounts(), threshold)

  at = @runs.partition_point(run => run.amount > threshold)
  proof runs_give_excess(@runs, threshold)
  proof excess_of_leading_runs(@runs, at, threshold)
  above = @tops[at]
  above.held - above.members * threshold
}

// The claims are written in terms of these definitions, which are never compiled.

// Every member's amount, largest first.
pub spec fn Curve.amounts(self) -> [Int] {
  claim is_ranked(result) and are_amounts(result)
  claim result.size == @count and result.sum() == @total

  amounts_in(@runs)
}

internal spec fn count_in(runs: [Run]) -> Int { runs.sum(run => run.count) }
internal spec fn total_in(runs: [Run]) -> Int { runs.sum(run => run.count * run.amount) }

internal spec fn excess_in(runs: [Run], threshold: Int) -> Int {
  runs.sum(run => run.count * max(run.amount - threshold, 0))
}

spec fn are_tops_of(tops: [Point], runs: [Run]) -> Bool {
  tops.size == runs.size + 1 and every at, top in tops {
    top.members == count_in(runs[..at]) and top.held == total_in(runs[..at])
  }
}

internal spec fn none_is_empty(runs: [Run]) -> Bool {
  every run in runs { run.count > 0 }
}

spec fn are_sorted(runs: [Run]) -> Bool {
  every i in 0..runs.size {
    every j in 0..i { runs[j].amount >= runs[i].amount }
  }
}

spec fn are_distinct(runs: [Run]) -> Bool {
  every i in 1..runs.size { runs[i - 1].amount != runs[i].amount }
}

internal spec fn amounts_in(runs: [Run]) -> [Int] {
  claim result.size == count_in(runs) and result.sum() == total_in(runs) and are_amounts(result)

  last = runs.last() else return []
  amounts_in(runs[..runs.size - 1]) + repeated(last.amount, last.count)
}

spec fn repeated(amount: Int, count: Int) -> [Int] {
  claim result.size == max(count, 0) and result.sum() == result.size * amount
  claim every item in result { item == amount }

  if count <= 0 { [] } else { repeated(amount, count - 1) + [amount] }
}
