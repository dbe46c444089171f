// Why a summary's answers follow from its two curves, and why its payers are counted exactly.
part of concentration

// This takes a caller's proof from what `add` and `merge` claim to what the answers need.
pub proof fn members_can_be_ranked(summary: Summary, amounts: [Int], ranked: Members) {
  require summary.could_be(amounts)
  require is_permutation(amounts, ranked.amounts), is_ranked(ranked.amounts)
  claim summary.could_rank(ranked)
}

// A caller who writes `describes` needn't cite that one, since the prover applies this by itself.
pub proof fn described_in_any_order(summary: Summary, amounts: [Int], reordered: [Int]) {
  about summary.describes(amounts), is_permutation(amounts, reordered)

  require summary.describes(amounts), is_permutation(amounts, reordered)

  claim summary.describes(reordered)
}

proof fn exact_curves_meet(summary: Summary) {
  require summary.is_exact()
  claim is_as_even(summary.lower_curve().amounts(), summary.upper_curve().amounts())
  claim is_as_even(summary.upper_curve().amounts(), summary.lower_curve().amounts())

  prove every threshold: Int {
    least_excess_of(summary.set.items, threshold) == most_excess_of(summary.set.items, threshold)
  } by {
    size_class.single_amounts_leave_no_gap(summary.set.items, threshold)
  }
}

proof fn curves_bound_the_fewest(summary: Summary, share: Fraction, fewest: Bounds) {
  spec lower = summary.lower_curve().amounts()
  spec upper = summary.upper_curve().amounts()

  require share.is_valid()
  require is_fewest_for(upper, fewest.low, share), is_fewest_for(lower, fewest.high, share)

  claim if summary.is_exact() { fewest.low == fewest.high } by {
    exact_curves_meet(summary)
    population.more_even_needs_more(lower, upper, fewest.high, fewest.low, share)
    population.more_even_needs_more(upper, lower, fewest.low, fewest.high, share)
  }

  claim every ranked: Members {
    every members: Int {
      if summary.could_rank(ranked) and is_fewest_for(ranked.amounts, members, share) {
        fewest.low <= members <= fewest.high
      }
    }
  } by {
    // The truth is no less even than the upper curve.
    population.more_even_needs_more(ranked.amounts, upper, members, fewest.low, share)

    // And it's no more even than the lower.
    population.more_even_needs_more(lower, ranked.amounts, fewest.high, members, share)
  }

  claim if summary.is_unmixed() and share.numerator == share.denominator {
    fewest.low == fewest.high == summary.sure_payers()
  } by {
    whole_total_takes_the_payers(summary, Members { amounts: upper }, fewest.low, share)
    whole_total_takes_the_payers(summary, Members { amounts: lower }, fewest.high, share)
  }
}

// The curves that bound every top group bound the Gini coefficient too.
proof fn curves_bound_the_gini(summary: Summary, lower_curve: Curve, upper_curve: Curve) {
  spec lower = lower_curve.amounts()
  spec upper = upper_curve.amounts()

  require lower_curve == summary.lower_curve(), upper_curve == summary.upper_curve()

  claim summary.total == 0 or summary.count >= 1
  claim every ranked: Members {
    if summary.could_rank(ranked) {
      pair_differences(lower) <= pair_differences(ranked.amounts) <= pair_differences(upper)
    }
  } by {
    population.more_even_differs_less(lower, ranked.amounts)
    population.more_even_differs_less(ranked.amounts, upper)
  }

  claim pair_differences(lower) <= pair_differences(upper)
  claim if summary.is_exact() { pair_differences(lower) == pair_differences(upper) } by {
    exact_curves_meet(summary)
    population.more_even_differs_less(upper, lower)
  }
}

// The table was built from the same classes, in order of size.
proof fn table_is_right(summary: Summary, classes: [SizeClass], found: [Tier]) {
  require is_permutation(classes, summary.set.items)
  require every at, tier in found { tier.is_right_for(classes, members_in(found[..at])) }
  claim every at, tier in found {
    tier.is_right_for(summary.set.items, members_in(found[..at]))
  } by {
    tiers.order_of_classes_is_ignored(tier, classes, summary.set.items, members_in(found[..at]))
  }

  claim every at, tier in found {
    if summary.is_unmixed() and members_in(found[..at]) >= summary.sure_payers() {
      tier.held.high == 0
    }
  } by {
    tier_below_the_payers_holds_nothing(summary, tier, members_in(found[..at]))
  }
}

proof fn sure_payers_hold_the_total(summary: Summary, ranked: Members, members: Int) {
  require summary.is_unmixed(), summary.could_rank(ranked), members >= 0
  claim ranked.amounts.sum() == summary.total
  claim (top(ranked.amounts, members) >= summary.total) == (members >= summary.sure_payers())

  payers = summary.with_at_least(1).members
  prove payers.low <= count_from(ranked.amounts, 1) <= payers.high
  size_class.dealing_keeps_the_totals(ranked.amounts, summary.set.items, Int.max_value())
  population.payers_hold_the_total(ranked.amounts, members)
}

proof fn whole_total_takes_the_payers(
  summary: Summary,
  ranked: Members,
  fewest: Int,
  whole: Fraction,
) {
  require summary.is_unmixed(), summary.could_rank(ranked)
  require whole.numerator == whole.denominator >= 1, is_fewest_for(ranked.amounts, fewest, whole)
  claim fewest == summary.sure_payers()

  sure_payers_hold_the_total(summary, ranked, fewest)
  sure_payers_hold_the_total(summary, ranked, summary.sure_payers())
}

proof fn tier_below_the_payers_holds_nothing(summary: Summary, tier: Tier, above: Int) {
  require summary.is_unmixed(),
    tier.is_right_for(summary.set.items, above),
    above >= summary.sure_payers()
  claim tier.held.high == 0

  prove every ranked: Members {
    if summary.could_rank(ranked) { top(ranked.amounts, above) >= summary.total }
  } by {
    sure_payers_hold_the_total(summary, ranked, above)
  }
}
