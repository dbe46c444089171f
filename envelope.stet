// The two curves of some classes, which every top group's holding lies between.
import ./bounds { Bounds }
import ./curve { Count, Curve }
import ./population { Members, top }
import ./size_class {
  SizeClass, are_curves_of, could_rank, curve_of, have_single_amounts, totals_fit,
}

pub type Envelope {
  pub readonly classes: [SizeClass],
  pub readonly lower: Curve,
  pub readonly upper: Curve,
}
  claim are_curves_of(@lower, @upper, @classes)

internal fn Envelope.of(classes: [SizeClass]) -> Envelope {
  proved require totals_fit(classes)
  claim result.classes == classes
  claim result.lower == curve_of(classes, :even) and result.upper == curve_of(classes, :uneven)

  Envelope { classes, lower: curve_of(classes, :even), upper: curve_of(classes, :uneven) }
}

internal fn Envelope.held_by_top(self, members: Count) -> Bounds {
  claim result.low == top(@lower.amounts(), members)
  claim result.high == top(@upper.amounts(), members)
  claim 0 <= result.low <= result.high <= @lower.total by {
    size_class.dealt_top_is_between_curves(@lower.amounts(), @classes, @lower, @upper, members)
  }

  claim if have_single_amounts(@classes) { result.low == result.high } by {
    spec even = Members { amounts: @lower.amounts() }
    spec uneven = Members { amounts: @upper.amounts() }
    size_class.single_amounts_settle_the_top(even, uneven, @classes, members)
  }

  claim every ranked: Members {
    if could_rank(@classes, ranked) { result.low <= top(ranked.amounts, members) <= result.high }
  } by {
    size_class.dealt_top_is_between_curves(ranked.amounts, @classes, @lower, @upper, members)
  }

  Bounds { low: @lower.held_by_top(members), high: @upper.held_by_top(members) }
}
