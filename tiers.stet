// The tier table: the ranked members, cut into tiers from the top down.
import ./bounds { Bounds, RatioBounds }
import ./curve { Count, Curve }
import ./fraction { Fraction, are_cuts }
import ./ranks
import ./size_class { SizeClass, count_of, totals_fit }

// There are no shares of a total of 0.
pub data Tier {
  members: Count,
  held: Bounds,
  share: RatioBounds?,

  // These are for this tier and all those above it.
  running_held: Bounds,
  running_share: RatioBounds?,

  entry_amount: Bounds?,  // The amount at the tier's last rank, or none if the tier is empty.
}

// The classes with their two curves, which are built once for a whole table.
type Ranking { classes: [SizeClass], lower: Curve, upper: Curve }
  claim totals_fit(@classes)

internal fn table_of(classes: [SizeClass], cuts: [Fraction]) -> List<Tier> {
  proved require totals_fit(classes) and are_cuts(cuts)

  ranking = Ranking {
    classes,
    lower: size_class.most_even_curve(classes),
    upper: size_class.most_uneven_curve(classes),
  }

  edges = edges_of(cuts, ranking.lower.count)
  List.filled_by(cuts.size + 1, at => ranking.tier(edges[at], edges[at + 1]))
}

// Returns how many members are above each tier, and then the count.
fn edges_of(cuts: [Fraction], count: Count) -> List<Int> {
  proved require are_cuts(cuts)

  var edges: List<Int> = [0]
  for cut in cuts { edges.push(cut.part_of(count)) }
  edges.push(count)
  edges
}

// Returns the tier that starts after rank `above`, and ends with rank `last`.
fn Ranking.tier(self, above: Count, last: Count) -> Tier {
  proved require above <= last <= count_of(@classes)

  running_held = @held_by_top(last)
  var held = Bounds { low: 0, high: 0 }, entry_amount: Bounds? = none
  if above < last {
    entry = ranks.bounds_at(@classes, last)
    held = @held_between(above, last, entry.low, ranks.amount_at(@classes, above + 1, :high))
    entry_amount = entry
  }

  Tier {
    members: last - above,
    held,
    share: held.share_of(@lower.total),
    running_held,
    running_share: running_held.share_of(@lower.total),
    entry_amount,
  }
}

// Bounds what a tier holds, if each of its members has from `least` to `most`. The difference of
// the two top groups is often too wide by itself, and its low end can be negative.
fn Ranking.held_between(self, above: Count, last: Count, least: Int, most: Int) -> Bounds {
  members = i128(last - above)
  without = @held_by_top(above)
  including = @held_by_top(last)
  Bounds {
    low: Int(max(members * least, including.low - without.high)),
    high: Int(min(members * most, including.high - without.low)),
  }
}

fn Ranking.held_by_top(self, members: Count) -> Bounds {
  Bounds { low: @lower.held_by_top(members), high: @upper.held_by_top(members) }
}
