// How a list of runs relates to the list of every member's amount.
part of curve

proof fn repeated_excess(amount: Int, count: Int, threshold: Int) {
  require count >= 0
  claim excess(repeated(amount, count), threshold) == count * max(amount - threshold, 0)

  if count > 0 { repeated_excess(amount, count - 1, threshold) }
}

internal proof fn runs_give_excess(runs: [Run], threshold: Int) {
  claim excess(amounts_in(runs), threshold) == excess_in(runs, threshold)

  if runs.last() is some(last) {
    runs_give_excess(runs[..runs.size - 1], threshold)
    repeated_excess(last.amount, last.count, threshold)
  }
}

proof fn runs_are_ranked(runs: [Run], floor: Int) {
  require are_sorted(runs)
  require every run in runs { run.amount >= floor }
  claim is_ranked(amounts_in(runs))
  claim every amount in amounts_in(runs) { amount >= floor }

  if runs.last() is some(last) { runs_are_ranked(runs[..runs.size - 1], last.amount) }
}

// The members of the first runs are the top members.
proof fn first_runs_lead(runs: [Run], size: Int) {
  require 0 <= size <= runs.size
  claim amounts_in(runs[..size]).is_prefix_of(amounts_in(runs))

  if size < runs.size { first_runs_lead(runs[..runs.size - 1], size) }
}

// What a top group holds, if it ends `taken` members into a run.
proof fn top_within_run(runs: [Run], at: Int, taken: Int) {
  require 0 <= at < runs.size, 0 <= taken <= runs[at].count
  claim top(amounts_in(runs), count_in(runs[..at]) + taken)
    == total_in(runs[..at]) + taken * runs[at].amount

  above = amounts_in(runs[..at])
  first_runs_lead(runs, at + 1)
  prove runs[..at + 1][..at] == runs[..at]
  prove amounts_in(runs[..at + 1]) == above + repeated(runs[at].amount, runs[at].count)
  prove amounts_in(runs)[..above.size + taken] == above + repeated(runs[at].amount, taken)
}

proof fn differences_with_run(above: [Int], amount: Int, count: Int) {
  require count >= 0, every other in above { other >= amount }
  claim pair_differences(above + repeated(amount, count))
    == pair_differences(above) + count * (above.sum() - above.size * amount)

  if count > 0 {
    others = above + repeated(amount, count - 1)
    differences_with_run(above, amount, count - 1)
    population.differences_with_smallest(others, amount)
  }
}

proof fn differences_through_run(runs: [Run], at: Int) {
  require 0 <= at < runs.size, are_sorted(runs)
  claim pair_differences(amounts_in(runs[..at + 1]))
    == pair_differences(amounts_in(runs[..at]))
      + runs[at].count * (total_in(runs[..at]) - count_in(runs[..at]) * runs[at].amount)

  runs_are_ranked(runs[..at], runs[at].amount)
  differences_with_run(amounts_in(runs[..at]), runs[at].amount, runs[at].count)
}

// A holding is reached `taken` members into a run, if it isn't reached one member sooner.
proof fn reached_within_run(runs: [Run], at: Int, taken: Int, needed: Int) {
  require 0 <= at < runs.size, 1 <= taken <= runs[at].count
  require total_in(runs[..at]) + taken * runs[at].amount >= needed
  require total_in(runs[..at]) + (taken - 1) * runs[at].amount < needed
  claim top(amounts_in(runs), count_in(runs[..at]) + taken) >= needed
  claim every fewer in 0..count_in(runs[..at]) + taken { top(amounts_in(runs), fewer) < needed }

  top_within_run(runs, at, taken)
  top_within_run(runs, at, taken - 1)
}

proof fn members_of_run(runs: [Run], at: Int) {
  require 0 <= at < runs.size
  claim all_have(
    amounts_in(runs),
    count_in(runs[..at]),
    count_in(runs[..at]) + runs[at].count,
    runs[at].amount,
  )
}

proof fn corner_after_run(runs: [Run], at: Int) {
  require 0 <= at < runs.size, none_is_empty(runs)
  claim if at + 1 == runs.size or runs[at + 1].amount != runs[at].amount {
    is_corner(amounts_in(runs), count_in(runs[..at]) + runs[at].count)
  }

  if at + 1 < runs.size { members_of_run(runs, at + 1) }
}

proof fn tops_are_the_corners(curve: Curve) {
  spec tops = curve.tops
  spec ranked = curve.amounts()

  claim every i in 1..tops.size { tops[i].held == top(ranked, tops[i].members) } by {
    top_within_run(curve.runs, i - 1, curve.runs[i - 1].count)
  }

  claim every i in 1..tops.size { is_level(ranked, tops[i - 1].members, tops[i].members) } by {
    members_of_run(curve.runs, i - 1)
  }

  claim every i in 1..tops.size { is_corner(ranked, tops[i].members) } by {
    corner_after_run(curve.runs, i - 1)
  }
}

// Making the last run longer gives the same members as putting another with its amount after it.
proof fn longer_last_run(after: [Run], before: [Run], more: Run) {
  spec last = before.size - 1

  require after.size == before.size > 0, after[..last] == before[..last]
  require after[last].amount == before[last].amount == more.amount
  require after[last].count == before[last].count + more.count

  claim amounts_in(after) == amounts_in(before) + repeated(more.amount, more.count)
}

internal spec fn count_with(runs: [Run], amount: Int) -> Int {
  runs.sum(run => if run.amount == amount { run.count } else { 0 })
}

internal proof fn runs_give_counts(runs: [Run], amount: Int) {
  claim amounts_in(runs).count_of(amount) == count_with(runs, amount)

  if runs.size > 0 { runs_give_counts(runs[..runs.size - 1], amount) }
}

proof fn same_counts_give_same_amounts(a: [Run], b: [Run]) {
  require every amount: Int { count_with(a, amount) == count_with(b, amount) }
  claim is_permutation(amounts_in(a), amounts_in(b))

  prove every amount in amounts_in(a) + amounts_in(b) {
    amounts_in(a).count_of(amount) == amounts_in(b).count_of(amount)
  } by {
    runs_give_counts(a, amount)
  }
}

internal proof fn runs_give_range(runs: [Run], smallest: Int, largest: Int) {
  require every run in runs { run.count == 0 or smallest <= run.amount <= largest }
  claim every amount in amounts_in(runs) { smallest <= amount <= largest }

  if runs.size > 0 { runs_give_range(runs[..runs.size - 1], smallest, largest) }
}

internal proof fn amounts_follow_runs(a: [Run], b: [Run]) {
  claim amounts_in(a + b) == amounts_in(a) + amounts_in(b)

  if b.size > 0 { amounts_follow_runs(a, b[..b.size - 1]) }
}

proof fn runs_above_hold_more(runs: [Run], amount: Int) {
  require every run in runs { run.amount >= amount }
  claim total_in(runs) >= count_in(runs) * amount

  if runs.size > 0 { runs_above_hold_more(runs[..runs.size - 1], amount) }
}

// Only the first `size` runs are above the threshold.
proof fn excess_of_leading_runs(runs: [Run], size: Int, threshold: Int) {
  require 0 <= size <= runs.size
  require every at, run in runs { (run.amount > threshold) == (at < size) }
  claim excess_in(runs, threshold) == total_in(runs[..size]) - count_in(runs[..size]) * threshold

  if runs.size > 0 {
    excess_of_leading_runs(runs[..runs.size - 1], min(size, runs.size - 1), threshold)
  }
}
