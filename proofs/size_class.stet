// Why joining two classes can only widen the limits on their excess.
part of size_class

proof fn joining_widens(a: SizeClass, b: SizeClass, joined: SizeClass, threshold: Int) {
  require is_join(joined, a, b)
  claim joined.least_excess(threshold) <= a.least_excess(threshold) + b.least_excess(threshold)
  claim joined.most_excess(threshold) >= a.most_excess(threshold) + b.most_excess(threshold)

  // The members who give each class its most excess could also be a group in the joined class.
  from_a = a.most_above(threshold)
  from_b = b.most_above(threshold)
  held_a = a.most_excess(threshold) + from_a * threshold
  held_b = b.most_excess(threshold) + from_b * threshold
  most_excess_is_reached(a, threshold)  // The argument needs this of both classes.
  most_excess_is_reached(b, threshold)  // Likewise for b.

  // Wider extremes allow whatever narrower ones do.
  prove from_a * a.largest <= from_a * joined.largest
  prove from_b * b.largest <= from_b * joined.largest  // Likewise for b.
  prove (a.count - from_a) * a.smallest >= (a.count - from_a) * joined.smallest
  prove (b.count - from_b) * b.smallest >= (b.count - from_b) * joined.smallest
  no_group_has_more_excess(joined, threshold, from_a + from_b, held_a + held_b)
}

// Whether the extremes allow so many of the members to hold so much.
spec fn SizeClass.allows(self, members: Int, held: Int) -> Bool {
  0 <= members <= @count
    and held <= members * @largest
    and held <= @sum - (@count - members) * @smallest
}

// How many of the most uneven members are above the threshold.
spec fn SizeClass.most_above(self, threshold: Int) -> Int {
  if threshold >= @largest { return 0 }
  if threshold < @smallest { return @count }
  if @smallest + @left_over() > threshold { @at_top() + 1 } else { @at_top() }
}

proof fn most_excess_is_reached(class: SizeClass, threshold: Int) {
  claim class.allows(
    class.most_above(threshold),
    class.most_excess(threshold) + class.most_above(threshold) * threshold,
  )
}

proof fn no_group_has_more_excess(class: SizeClass, threshold: Int, members: Int, held: Int) {
  require class.allows(members, held)
  claim held - members * threshold <= class.most_excess(threshold)
}

internal proof fn single_amounts_leave_no_gap(classes: [SizeClass], threshold: Int) {
  require every class in classes { class.smallest == class.largest }
  claim least_excess_of(classes, threshold) == most_excess_of(classes, threshold)

  if classes.last() is some(last) {
    single_amounts_leave_no_gap(classes[..classes.size - 1], threshold)
  }
}

// The hard case is when the least excess is that of all the members but the smallest.
proof fn least_excess_is_within_most(class: SizeClass, threshold: Int) {
  claim class.least_excess(threshold) <= class.most_excess(threshold)

  no_group_has_more_excess(class, threshold, class.count - 1, class.sum - class.smallest)
}

internal proof fn gap_is_within_sum(classes: [SizeClass], threshold: Int) {
  require threshold >= 0
  claim gap_of(classes, threshold) <= sum_of(classes)

  if classes.last() is some(last) { gap_is_within_sum(classes[..classes.size - 1], threshold) }
}

// The gap rises up to the mean of the members between the extremes, and falls after it.
proof fn gap_is_widest_beside_mean(class: SizeClass, threshold: Int) {
  spec mean = if class.count <= 2 {
    0
  } else {
    (class.sum - class.smallest - class.largest) / (class.count - 2)
  }

  claim if class.count <= 2 or class.smallest == class.largest { gap_of([class], threshold) == 0 }
  claim gap_of([class], threshold) <= max(gap_of([class], mean), gap_of([class], mean + 1))

  least_excess_is_within_most(class, mean)
  if class.count > 2 and class.smallest < threshold < class.largest {
    if threshold <= mean {
      // Here all but one of the even members are above the threshold, and no more of the uneven.
      above = class.most_above(threshold)
      prove above * (mean - threshold) <= (class.count - 1) * (mean - threshold)
    } else {
      // Here only one of the even members is, and at least one of the uneven.
      prove class.least_excess(mean + 1) - class.least_excess(threshold) == threshold - mean - 1

      // So the uneven members' excess falls at least as fast.
      prove class.most_excess(mean + 1) - class.most_excess(threshold) >= threshold - mean - 1
    }
  }
}
