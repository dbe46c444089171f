// A size class: some members of whom only the count, the sum and the extremes are remembered.
//
// Of all the ways in which its members could share that sum, one is the most even and one the most
// uneven. Every bound in this package is a measure of one or the other.
import bytes { Bytes }
import json { Json }
import ./curve { Amount, Count, Curve, Run, amounts_in, count_in, excess_in, total_in }
import ./population { Members, excess, top }

part proofs/size_class, proofs/dealing

pub type SizeClass {
  pub readonly count: Count,
  pub readonly sum: Amount,
  pub readonly smallest: Amount,
  pub readonly largest: Amount,
}
  claim @count >= 1 and @smallest <= @largest

  // One member has the smallest amount, one has the largest, and the rest are between them.
  claim @sum >= @largest + (@count - 1) * @smallest
  claim @sum <= @smallest + (@count - 1) * @largest

pub SizeClass is Json, Bytes

// Whether a class's members share its sum as evenly as they can, or as unevenly.
internal type Spread = even | uneven

internal fn SizeClass.of_one(amount: Amount) -> SizeClass {
  claim result.count == 1 and result.sum == amount
  claim can_be_dealt([amount], [result]) by { dealing_one_member(amount, result) }

  SizeClass { count: 1, sum: amount, smallest: amount, largest: amount }
}

internal fn SizeClass.joined(self, other: SizeClass) -> SizeClass {
  proved require @count + other.count <= Int.max_value() and @sum + other.sum <= Int.max_value()
  claim is_join(result, self, other)
  claim every threshold: Int {
    result.least_excess(threshold) <= @least_excess(threshold) + other.least_excess(threshold)
      and result.most_excess(threshold) >= @most_excess(threshold) + other.most_excess(threshold)
  } by {
    joining_widens(self, other, result, threshold)
  }

  SizeClass {
    count: @count + other.count,
    sum: @sum + other.sum,
    smallest: min(@smallest, other.smallest),
    largest: max(@largest, other.largest),
  }
}

pub fn SizeClass.has_one_amount(self) -> Bool { @smallest == @largest }

// A class's runs are padded with this to a fixed size, which saves allocating a list for each
// class.
const nobody = Run { amount: 0, count: 0 }

// One member is at each extreme, and those between them are as equal as whole amounts can be.
internal fn SizeClass.most_even(self) -> [Run; 4] {
  claim count_in(result) == @count and total_in(result) == @sum
  claim every threshold: Int { excess_in(result, threshold) == @least_excess(threshold) }
  claim @could_be(amounts_in(result)) by { runs_could_be_class(result, self) }

  if @has_one_amount() {
    return [Run { amount: @smallest, count: @count }, nobody, nobody, nobody]
  }

  least = Run { amount: @smallest, count: 1 }
  most = Run { amount: @largest, count: 1 }
  between = @count - 2
  if between == 0 { return [least, most, nobody, nobody] }
  rest = @sum - @smallest - @largest
  [
    least,
    most,
    Run { amount: rest / between, count: between - rest % between },
    Run { amount: rest / between + 1, count: rest % between },
  ]
}

// As many members as possible have the largest amount, one gets what's left over, and the others
// have the smallest.
internal fn SizeClass.most_uneven(self) -> [Run; 4] {
  claim count_in(result) == @count and total_in(result) == @sum
  claim every threshold: Int { excess_in(result, threshold) == @most_excess(threshold) }
  claim @could_be(amounts_in(result)) by { runs_could_be_class(result, self) }

  if @has_one_amount() {
    return [Run { amount: @smallest, count: @count }, nobody, nobody, nobody]
  }

  width = @largest - @smallest
  spare = @sum - @count * @smallest
  [
    Run { amount: @largest, count: spare / width },
    Run { amount: @smallest + spare % width, count: 1 },
    Run { amount: @smallest, count: @count - spare / width - 1 },
    nobody,
  ]
}

// Returns the curve of all the members, if those of every class are spread in this way.
internal fn curve_of(classes: [SizeClass], spread: Spread) -> Curve {
  proved require totals_fit(classes)
  claim can_be_dealt(result.amounts(), classes)
  claim result.count == count_of(classes) and result.total == sum_of(classes)
  claim every threshold: Int {
    excess(result.amounts(), threshold) == excess_of(classes, spread, threshold)
  }

  var runs = List<Run>()
  runs.reserve(classes.size)
  for at, class in classes {
    invariant count_in(runs) == count_of(classes[..at]) and total_in(runs) == sum_of(classes[..at])
    invariant every threshold: Int {
      excess_in(runs, threshold) == excess_of(classes[..at], spread, threshold)
    }

    more = match spread {
      :even => class.most_even()
      :uneven => class.most_uneven()
    }

    proof dealing_more_runs(runs, classes[..at], more, class)
    curve.add_runs(edit runs, more)
  }

  Curve.of(runs)
}

// What the members of `most_uneven` have beyond the threshold, less what those of `most_even` have.
// It's worked out directly, since this is where making room spends its time.
internal fn SizeClass.gap_at(self, threshold: Amount) -> Amount {
  claim result == @most_excess(threshold) - @least_excess(threshold)

  if threshold <= @smallest or threshold >= @largest { return 0 }

  // From here on, amounts are measured from the smallest. The largest member is left out, as it's
  // the same in both.
  width = @largest - @smallest
  spare = @sum - @count * @smallest - width
  level = threshold - @smallest
  prove spare / width == @at_top() - 1 and spare % width == @left_over()
  uneven = spare / width * (width - level) + max(spare % width - level, 0)
  even = max(spare - i128(@count - 2) * level, 0)
  uneven - Int(even)
}

// The lowest threshold at which the gap is widest, if there's any gap. It's the mean of the members
// between the extremes, rounded one way or the other.
internal fn SizeClass.peak(self) -> Amount {
  claim every threshold: Int { gap_of([self], threshold) <= gap_of([self], result) } by {
    gap_is_widest_beside_mean(self, threshold)
  }

  if @count <= 2 or @has_one_amount() { return @smallest }
  mean = (@sum - @smallest - @largest) / (@count - 2)
  if @gap_at(mean + 1) > @gap_at(mean) { mean + 1 } else { mean }
}

// The claims are written in terms of these definitions, which are never compiled.

internal spec fn count_of(classes: [SizeClass]) -> Int { classes.sum(class => class.count) }
internal spec fn sum_of(classes: [SizeClass]) -> Int { classes.sum(class => class.sum) }

internal spec fn totals_fit(classes: [SizeClass]) -> Bool {
  count_of(classes) <= Int.max_value() and sum_of(classes) <= Int.max_value()
}

internal spec fn least_excess_of(classes: [SizeClass], threshold: Int) -> Int {
  classes.sum(class => class.least_excess(threshold))
}

internal spec fn most_excess_of(classes: [SizeClass], threshold: Int) -> Int {
  classes.sum(class => class.most_excess(threshold))
}

internal spec fn excess_of(classes: [SizeClass], spread: Spread, threshold: Int) -> Int {
  match spread {
    :even => least_excess_of(classes, threshold)
    :uneven => most_excess_of(classes, threshold)
  }
}

internal spec fn gap_of(classes: [SizeClass], threshold: Int) -> Int {
  most_excess_of(classes, threshold) - least_excess_of(classes, threshold)
}

// Whether these are the curves of the classes' most even members, and of their most uneven.
internal spec fn are_curves_of(lower: Curve, upper: Curve, classes: [SizeClass]) -> Bool {
  lower.count == upper.count == count_of(classes)
    and lower.total == upper.total == sum_of(classes)
    and can_be_dealt(lower.amounts(), classes)
    and can_be_dealt(upper.amounts(), classes)
    and every threshold: Int {
      excess(lower.amounts(), threshold) == least_excess_of(classes, threshold)
        and excess(upper.amounts(), threshold) == most_excess_of(classes, threshold)
    }
}

internal spec fn are_in_order(classes: [SizeClass]) -> Bool {
  every i in 0..classes.size {
    every j in 0..i { classes[j].largest <= classes[i].largest }
  }
}

internal spec fn have_single_amounts(classes: [SizeClass]) -> Bool {
  every class in classes { class.smallest == class.largest }
}

// Whether each class has a single amount, which is one of these.
internal spec fn have_only(classes: [SizeClass], amounts: [Int]) -> Bool {
  every class in classes {
    class.smallest == class.largest and amounts.has(class.smallest)
  }
}

// Whether no two classes have the same single amount.
internal spec fn have_no_repeats(classes: [SizeClass]) -> Bool {
  every i in 0..classes.size {
    every j in 0..i {
      min(classes[i].smallest, classes[j].smallest) < max(classes[i].largest, classes[j].largest)
    }
  }
}

// Whether members with these amounts would make exactly this class.
internal spec fn SizeClass.could_be(self, amounts: [Int]) -> Bool {
  opaque

  amounts.size == @count
    and amounts.sum() == @sum
    and amounts.has(@smallest)
    and amounts.has(@largest)
    and every amount in amounts { @smallest <= amount <= @largest }
}

// Whether the amounts can be dealt into groups that make exactly these classes.
internal spec fn can_be_dealt(amounts: [Int], classes: [SizeClass]) -> Bool {
  opaque

  any deal: Deal { deal.is_of(amounts, classes) }
}

// Whether these members can, and are in order of rank.
internal spec fn could_rank(classes: [SizeClass], ranked: Members) -> Bool {
  can_be_dealt(ranked.amounts, classes) and population.is_ranked(ranked.amounts)
}

// Whether any members who could make exactly the classes `before` could make those `after` too.
internal spec fn is_as_coarse(after: [SizeClass], before: [SizeClass]) -> Bool {
  opaque

  claim if result {
    count_of(after) == count_of(before) and sum_of(after) == sum_of(before)
  }

  count_of(after) == count_of(before)
    and sum_of(after) == sum_of(before)
    and every members: Members {
      if can_be_dealt(members.amounts, before) { can_be_dealt(members.amounts, after) }
    }
}

// Whether just the same members could make both, so that neither is more certain than the other.
internal spec fn is_as_certain(after: [SizeClass], before: [SizeClass]) -> Bool {
  is_as_coarse(after, before) and is_as_coarse(before, after)
}

spec data Deal { groups: List<List<Int>> }

spec fn Deal.is_of(self, amounts: [Int], classes: [SizeClass]) -> Bool {
  is_permutation(@groups.flat_map(group => group), amounts)
    and @groups.size == classes.size
    and every at, class in classes { class.could_be(@groups[at]) }
}

// The excess of the most even members over a threshold.
internal spec fn SizeClass.least_excess(self, threshold: Int) -> Int {
  opaque

  if @count == 1 { return max(@sum - threshold, 0) }
  max(@smallest - threshold, 0)
    + max(@largest - threshold, 0)
    + max(@sum - @smallest - @largest - (@count - 2) * threshold, 0)
}

// The excess of the most uneven members over a threshold.
internal spec fn SizeClass.most_excess(self, threshold: Int) -> Int {
  opaque

  if threshold >= @largest { return 0 }
  if threshold <= @smallest { return @sum - @count * threshold }
  @at_top() * (@largest - threshold) + max(@smallest + @left_over() - threshold, 0)
}

spec fn SizeClass.at_top(self) -> Int {
  if @smallest == @largest { 0 } else { (@sum - @count * @smallest) / (@largest - @smallest) }
}

spec fn SizeClass.left_over(self) -> Int {
  if @smallest == @largest { 0 } else { (@sum - @count * @smallest) % (@largest - @smallest) }
}

internal spec fn is_join(joined: SizeClass, a: SizeClass, b: SizeClass) -> Bool {
  joined.count == a.count + b.count
    and joined.sum == a.sum + b.sum
    and joined.smallest == min(a.smallest, b.smallest)
    and joined.largest == max(a.largest, b.largest)
}
