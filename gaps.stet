// How uncertain some classes are together, at each amount.
//
// The gap at a threshold is how far apart the limits are on what the members have beyond it. Unlike
// the gap in a top group's holding, it adds up over classes even if they overlap. And yet at their
// widest the two are equal.
import ./curve { Amount, Curve }
import ./population { excess }
import ./size_class { SizeClass, gap_of, totals_fit }

pub type Gaps { lower: Curve, upper: Curve }

internal fn Gaps.of(classes: [SizeClass]) -> Gaps {
  proved require totals_fit(classes)
  claim every threshold: Int { result.exactly_at(threshold) == gap_of(classes, threshold) }

  Gaps { lower: size_class.curve_of(classes, :even), upper: size_class.curve_of(classes, :uneven) }
}

// This is a search and not a sum, so it's quick however many classes overlap.
internal fn Gaps.at(self, threshold: Amount) -> Int {
  claim result == @exactly_at(threshold)

  @upper.excess_over(threshold) - @lower.excess_over(threshold)
}

internal spec fn Gaps.exactly_at(self, threshold: Int) -> Int {
  excess(@upper.amounts(), threshold) - excess(@lower.amounts(), threshold)
}
