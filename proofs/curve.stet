// How a list of runs relates to the list of every member's amount.
part of curve

proof fn repeated_excess(amount: Int, count: Int, threshold: Int) {
  require count >= 0
  claim excess(repeated(amount, count), threshold) == count * max(amount - threshold, 0)

  if count > 0 { repeated_excess(amount, count - 1, threshold) }
}

proof fn runs_give_excess(runs: [Run], threshold: Int) {
  claim excess(amounts_in(runs), threshold) == excess_in(runs, threshold)

  if runs.last() is some(last) {
    runs_give_excess(runs[..runs.size - 1], threshold)
    repeated_excess(last.amount, last.count, threshold)
  }
}

proof fn runs_are_ranked(runs: [Run], floor: Int) {
  require every i in 0..runs.size {
    every j in 0..i { runs[j].amount >= runs[i].amount }
  }

  require every run in runs { run.amount >= floor }
  claim is_ranked(amounts_in(runs))
  claim every amount in amounts_in(runs) { amount >= floor }

  if runs.last() is some(last) { runs_are_ranked(runs[..runs.size - 1], last.amount) }
}

// The members of the first runs are the top members.
proof fn first_runs_lead(runs: [Run], size: Int) {
  require 0 <= size <= runs.size
  claim amounts_in(runs[..size]).is_prefix_of(amounts_in(runs))

  if size < runs.size {
    first_runs_lead(runs[..runs.size - 1], size)
    prove runs[..runs.size - 1][..size] == runs[..size]
  }
}

// What a top group holds, if it ends `taken` members into a run.
proof fn top_within_run(runs: [Run], at: Int, taken: Int) {
  require 0 <= at < runs.size, 0 <= taken <= runs[at].count
  claim top(amounts_in(runs), count_in(runs[..at]) + taken)
    == total_in(runs[..at]) + taken * runs[at].amount

  above = amounts_in(runs[..at])
  first_runs_lead(runs, at + 1)
  prove runs[..at + 1][..at] == runs[..at]
  prove amounts_in(runs[..at + 1]) == above + repeated(runs[at].amount, runs[at].count)
  prove amounts_in(runs)[..above.size + taken] == above + repeated(runs[at].amount, taken)
}
