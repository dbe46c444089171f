// The tier table: the ranked members, cut into tiers from the top down.
import ./bounds { Bounds, RatioBounds, is_share }
import ./curve { Amount, Count }
import ./envelope { Envelope }
import ./fraction { Fraction, are_cuts }
import ./population { Members, is_ranked, top }
import ./ranks { RankIndex, is_end_at_rank }
import ./size_class {
  SizeClass, are_in_order, could_rank, count_of, have_single_amounts, sum_of, totals_fit,
}

part proofs/tiers

// There are no shares of a total of 0.
pub data Tier {
  members: Count,
  held: Bounds,
  share: RatioBounds?,

  // These are for this tier and all those above it.
  running_held: Bounds,
  running_share: RatioBounds?,

  entry_amount: Bounds?,  // The amount at the tier's last rank, or none if the tier is empty.
}

// The classes' two curves and their index, which are built once for a whole table.
type Ranking { curves: Envelope, index: RankIndex }
  claim @index.classes == @curves.classes

internal fn table_of(classes: [SizeClass], cuts: [Fraction]) -> List<Tier> {
  proved require totals_fit(classes) and are_in_order(classes) and are_cuts(cuts)
  claim are_cut_at(result, cuts, count_of(classes))
  claim every at, tier in result { tier.is_right_for(classes, members_in(result[..at])) }

  ranking = Ranking { curves: Envelope.of(classes), index: RankIndex.of(classes) }
  count = ranking.curves.lower.count
  var tiers = List<Tier>(), above = 0
  for at in 0..cuts.size + 1 {
    invariant tiers.size == at and above == members_in(tiers) and 0 <= above <= count
    invariant at <= cuts.size or above == count
    invariant every done in 0..min(at, cuts.size) {
      cuts[done].rounds_up_to(members_in(tiers[..done + 1]), count)
    }

    last = if cuts.get(at) is some(cut) { cut.part_of(count) } else { count }
    tiers.push(ranking.tier(above, last))
    above = last
  }

  tiers
}

// Returns the tier that starts after rank `above`, and ends with rank `last`.
fn Ranking.tier(self, above: Count, last: Count) -> Tier {
  proved require above <= last <= count_of(@curves.classes)
  claim result.members == last - above and result.is_right_for(@curves.classes, above)

  // Either curve could be the truth.
  prove could_rank(@curves.classes, Members { amounts: @curves.lower.amounts() })
  prove could_rank(@curves.classes, Members { amounts: @curves.upper.amounts() })

  running_held = @curves.held_by_top(last)
  var held = Bounds { low: 0, high: 0 }, entry_amount: Bounds? = none
  if above < last {
    entry = @index.bounds_at(last)
    held = @held_between(above, last, entry.low, @index.amount_at(above + 1, :high))
    entry_amount = entry
  }

  Tier {
    members: last - above,
    held,
    share: held.share_of(@curves.lower.total),
    running_held,
    running_share: running_held.share_of(@curves.lower.total),
    entry_amount,
  }
}

// Bounds what a tier holds, if each of its members has from `least` to `most`. The difference of
// the two top groups is often too wide by itself, and its low end can be negative.
fn Ranking.held_between(self, above: Count, last: Count, least: Amount, most: Amount) -> Bounds {
  proved require above < last <= count_of(@curves.classes)
  proved require is_end_at_rank(@curves.classes, last, :low, least)
  proved require is_end_at_rank(@curves.classes, above + 1, :high, most)
  claim 0 <= result.low <= result.high <= @curves.lower.total
  claim every ranked: Members {
    if could_rank(@curves.classes, ranked) {
      result.low <= held_in(ranked.amounts, above, last) <= result.high
    }
  }

  claim result.low >= top(@curves.lower.amounts(), last) - top(@curves.upper.amounts(), above)
  claim result.high <= top(@curves.upper.amounts(), last) - top(@curves.lower.amounts(), above)

  members = i128(last - above)
  without = @curves.held_by_top(above)
  including = @curves.held_by_top(last)
  low = max(members * least, including.low - without.high)
  high = min(members * most, including.high - without.low)
  prove every ranked: Members {
    if could_rank(@curves.classes, ranked) { low <= held_in(ranked.amounts, above, last) <= high }
  } by {
    tier_lies_between_its_ends(ranked.amounts, above, last, least, most)
  }

  Bounds { low: Int(low), high: Int(high) }
}

// The claims are written in terms of these definitions, which are never compiled.

pub spec fn members_in(tiers: [Tier]) -> Int { tiers.sum(tier => tier.members) }

// Whether the tiers have all the members between them, and each cut falls where it should.
pub spec fn are_cut_at(tiers: [Tier], cuts: [Fraction], count: Int) -> Bool {
  tiers.size == cuts.size + 1
    and members_in(tiers) == count
    and every at, cut in cuts { cut.rounds_up_to(members_in(tiers[..at + 1]), count) }
}

// All that's claimed of a tier that starts after rank `above`.
pub spec fn Tier.is_right_for(self, classes: [SizeClass], above: Int) -> Bool {
  opaque

  0 <= @held.low <= @held.high <= sum_of(classes)
    and is_share(@share, @held, sum_of(classes))
    and is_share(@running_share, @running_held, sum_of(classes))
    and (@entry_amount is none) == (@members == 0)
    and (not have_single_amounts(classes) or @bounds_meet())
    and @is_tight(classes, above)
    and (@held.high == 0 or could_leave_some(classes, above))
    and every ranked: Members {
      if could_rank(classes, ranked) { @holds_the_truth(ranked.amounts, above) }
    }
}

pub spec fn Tier.holds_the_truth(self, ranked: [Int], above: Int) -> Bool {
  last = above + @members
  @held.low <= held_in(ranked, above, last) <= @held.high
    and @running_held.low <= top(ranked, last) <= @running_held.high
    and if @entry_amount is some(entry) {
      ranked.get(last - 1) is some(truth) and entry.low <= truth <= entry.high
    }
}

spec fn Tier.bounds_meet(self) -> Bool {
  @held.low == @held.high
    and @running_held.low == @running_held.high
    and @entry_amount?.low == @entry_amount?.high
}

// Whether each end of each bound could be the truth, apart from the holding of a tier that has
// members in it, above it and below it.
spec fn Tier.is_tight(self, classes: [SizeClass], above: Int) -> Bool {
  last = above + @members
  could_hold(classes, 0, last, @running_held.low)
    and could_hold(classes, 0, last, @running_held.high)
    and (0 < above < last < count_of(classes)
      or (could_hold(classes, above, last, @held.low)
        and could_hold(classes, above, last, @held.high)))
    and if @entry_amount is some(entry) {
      is_end_at_rank(classes, last, :low, entry.low)
        and is_end_at_rank(classes, last, :high, entry.high)
    }
}

spec fn could_hold(classes: [SizeClass], above: Int, last: Int, held: Int) -> Bool {
  any ranked: Members {
    could_rank(classes, ranked) and held_in(ranked.amounts, above, last) == held
  }
}

// Whether the top `members` could hold less than the total.
internal spec fn could_leave_some(classes: [SizeClass], members: Int) -> Bool {
  any ranked: Members {
    could_rank(classes, ranked) and top(ranked.amounts, members) < sum_of(classes)
  }
}

// What the members after rank `above` hold, down to rank `last`.
spec fn held_in(ranked: [Int], above: Int, last: Int) -> Int {
  top(ranked, last) - top(ranked, above)
}
