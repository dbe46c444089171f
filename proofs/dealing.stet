// Why the most even members, and the most uneven, could really have made their classes.
part of size_class

proof fn runs_could_be_class(runs: [Run], class: SizeClass) {
  require count_in(runs) == class.count, total_in(runs) == class.sum
  require curve.count_with(runs, class.smallest) > 0, curve.count_with(runs, class.largest) > 0
  require every run in runs {
    run.count == 0 or class.smallest <= run.amount <= class.largest
  }

  claim class.could_be(amounts_in(runs))

  curve.runs_give_counts(runs, class.smallest)
  curve.runs_give_counts(runs, class.largest)
  curve.runs_give_range(runs, class.smallest, class.largest)
}

proof fn dealing_one_more(amounts: [Int], classes: [SizeClass], group: [Int], class: SizeClass) {
  require can_be_dealt(amounts, classes), class.could_be(group)
  claim can_be_dealt(amounts + group, classes + [class])

  prove every deal: Deal {
    if deal.is_of(amounts, classes) { can_be_dealt(amounts + group, classes + [class]) }
  } by {
    dealing_by(Deal { groups: deal.groups + [group] }, amounts + group, classes + [class])
  }
}

proof fn dealing_by(deal: Deal, amounts: [Int], classes: [SizeClass]) {
  require deal.is_of(amounts, classes)
  claim can_be_dealt(amounts, classes)
}

proof fn dealing_more_runs(runs: [Run], classes: [SizeClass], more: [Run], class: SizeClass) {
  require can_be_dealt(amounts_in(runs), classes), class.could_be(amounts_in(more))
  claim can_be_dealt(amounts_in(runs + more), classes + [class])

  curve.amounts_follow_runs(runs, more)
  dealing_one_more(amounts_in(runs), classes, amounts_in(more), class)
}
