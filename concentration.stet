// Says how concentrated some amounts are, without keeping or sorting them all.
//
// A Summary folds one amount for each member into a limited number of size classes. Its count and
// its total are exact, and its other answers are bounds that the truth always lies within.

pub module

must not panic
must terminate

import bytes { Bytes }
import json { Json }
import ./bounds { is_share }
import ./class_set { ClassSet, loses_nothing }
import ./curve
import ./envelope { Envelope }
import ./fraction { are_cuts }
import ./joining
import ./population {
  are_amounts, count_from, has_group, held_from, is_as_even, is_fewest_for, is_ranked,
  pair_differences, top,
}
import ./ranks
import ./size_class {
  are_in_order, can_be_dealt, count_of, have_no_repeats, have_only, is_as_certain, least_excess_of,
  most_excess_of, sum_of, totals_fit,
}
import ./tiers { are_cut_at, members_in }
import ./zeros { are_unmixed, has_place_for_zeros, keeps_zeros_apart, zeros_apart_in }

part saved_form, proofs/concentration

pub type Members = population.Members

pub type Amount = curve.Amount
pub type Count = curve.Count
pub type SizeClass = size_class.SizeClass
pub type Curve = curve.Curve
pub type Point = curve.Point
pub type Bounds = bounds.Bounds
pub type RatioBounds = bounds.RatioBounds
pub type Places = bounds.Places
pub type Fraction = fraction.Fraction
pub type FractionRefusal = fraction.FractionRefusal
pub type Tier = tiers.Tier
pub type ClassLimit = Int where it >= 1

// The members who have at least some amount. There's no share of a total of 0.
pub data Group { members: Bounds, held: Bounds, share: RatioBounds? }

pub type Refusal = negative_amount(Int) | total_too_large | too_many_members

Refusal is Shown {
  fn text(self) -> Text {
    match self {
      :negative_amount(amount) => "the amount {amount} is negative"
      :total_too_large => "the total would be more than {Int.max_value()}"
      :too_many_members => "there would be more than {Int.max_value()} members"
    }
  }
}

pub type Summary {
  pub readonly max_classes: ClassLimit,
  pub readonly count: Count,
  pub readonly total: Amount,
  set: ClassSet,
}
  claim @count == count_of(@set.items) and @total == sum_of(@set.items)
  claim @set.items.size <= @max_classes
  claim every method { @max_classes == old @max_classes }

// A limit of at least the number of distinct amounts gives exact answers, if nothing inexact is
// merged in. Short of that, more classes usually give tighter bounds, but can do far worse. Take a
// million heavy-tailed amounts that are ranked, and added in sweeps of every thousandth. A top
// share is uncertain by 2 points with 64 classes, but by 67 with 128. README.md has that example in
// full.
pub fn Summary.new(max_classes: ClassLimit = 256) -> Summary {
  claim result.count == 0 and result.total == 0 and result.max_classes == max_classes
  claim result.could_be([])
  claim result.zeros_apart() == 0 and result.is_unmixed()
  claim every distinct: List<Int> { result.is_exact_among(distinct) }

  Summary { max_classes, count: 0, total: 0, set: ClassSet.new() }
}

// Adds one member. Pass all that the member has, since a second call adds a second member.
pub fn Summary.add(edit self, amount: Int) fails Refusal {
  claim succeeds == (amount >= 0 and (old self).has_room_for(1, amount))
  claim if fails { identical(self, old self) }
  claim if succeeds { @count == old @count + 1 and @total == old @total + amount }
  claim every ours: Members {
    if succeeds and (old self).could_be(ours.amounts) { @could_be(ours.amounts + [amount]) }
  }

  // Certainty is only given up when room is needed.
  claim every distinct: List<Int> {
    if distinct.size <= @max_classes
        and (old self).is_exact_among(distinct)
        and distinct.has(amount) {
      @is_exact_among(distinct)
    }
  }

  claim if succeeds and old @set.items.size < @max_classes {
    is_as_certain(@set.items, old @set.items + [SizeClass.of_one(amount)])
  }

  // A member with 0 goes into the class of 0, which is never joined to another.
  claim if succeeds and has_place_for_zeros(@max_classes) {
    keeps_zeros_apart(@set.items, old @set.items + [SizeClass.of_one(amount)])
  }

  if amount < 0 { fail :negative_amount(amount) }
  @add_classes([SizeClass.of_one(amount)], 1, amount)
}

// Adds all of another summary's members, as different people from this one's. The two may have
// different limits, and this one keeps its own.
pub fn Summary.merge(edit self, other: Summary) fails Refusal {
  claim succeeds == (old self).has_room_for(other.count, other.total)
  claim if fails { identical(self, old self) }
  claim if succeeds {
    @count == old @count + other.count and @total == old @total + other.total
  }

  claim every ours: Members {
    every theirs: Members {
      if succeeds and (old self).could_be(ours.amounts) and other.could_be(theirs.amounts) {
        @could_be(ours.amounts + theirs.amounts)
      }
    }
  }

  // Certainty is only given up when room is needed.
  claim every distinct: List<Int> {
    if distinct.size <= @max_classes
        and (old self).is_exact_among(distinct)
        and other.is_exact_among(distinct) {
      @is_exact_among(distinct)
    }
  }

  claim if succeeds and old @set.items.size + other.set.items.size <= @max_classes {
    is_as_certain(@set.items, old @set.items + other.set.items)
  }

  // The two classes of 0 become one, which is never joined to another.
  claim if succeeds and has_place_for_zeros(@max_classes) {
    keeps_zeros_apart(@set.items, old @set.items + other.set.items)
  }

  @add_classes(other.set.items, other.count, other.total)
}

fn Summary.add_classes(edit self, classes: [SizeClass], count: Count, total: Amount) fails Refusal {
  proved require count == count_of(classes) and total == sum_of(classes)
  claim every ours: Members {
    every theirs: Members {
      if succeeds and (old self).could_be(ours.amounts) and can_be_dealt(theirs.amounts, classes) {
        @could_be(ours.amounts + theirs.amounts)
      }
    }
  } by {
    size_class.dealing_both(ours.amounts, old @set.items, theirs.amounts, classes)

    // Making room only makes the classes coarser.
    size_class.dealing_into_coarser(
      ours.amounts + theirs.amounts,
      @set.items,
      old @set.items + classes,
    )
  }

  claim if succeeds and old @set.items.size + classes.size <= @max_classes {
    loses_nothing(@set.items, old @set.items + classes)
  }

  claim if succeeds and has_place_for_zeros(@max_classes) {
    keeps_zeros_apart(@set.items, old @set.items + classes)
  }

  new_count = @count.checked_add(count) else fail :too_many_members
  new_total = @total.checked_add(total) else fail :total_too_large
  @set.insert_all(classes)
  @set.make_room(@max_classes)
  @count = new_count
  @total = new_total
}

// Returns the classes, in order of their largest amounts. Their ranges may overlap.
pub fn Summary.classes(self) -> List<SizeClass> {
  claim result.size <= @max_classes
  claim is_permutation(result, @set.items) and are_in_order(result)

  var classes = copy @set.items
  joining.sort_by_size(edit classes)
  classes
}

// Whether every class holds a single distinct amount, so that all the bounds meet.
pub fn Summary.is_exact(self) -> Bool {
  claim result == every class in @set.items { class.smallest == class.largest }

  @set.items.all(class => class.has_one_amount())
}

// The least that each top group can hold, which it does if every class is as even as it can be.
pub fn Summary.lower_curve(self) -> Curve {
  claim @could_be(result.amounts())
  claim result.count == @count and result.total == @total
  claim every all: Members {
    if @could_be(all.amounts) { is_as_even(result.amounts(), all.amounts) }
  } by {
    size_class.dealt_members_are_within_limits(all.amounts, @set.items)
  }

  size_class.curve_of(@set.items, :even)
}

// The most that each top group can hold, which it does if every class is as uneven as it can be.
pub fn Summary.upper_curve(self) -> Curve {
  claim @could_be(result.amounts())
  claim result.count == @count and result.total == @total
  claim every all: Members {
    if @could_be(all.amounts) { is_as_even(all.amounts, result.amounts()) }
  } by {
    size_class.dealt_members_are_within_limits(all.amounts, @set.items)
  }

  size_class.curve_of(@set.items, :uneven)
}

// Bounds what the top `members` hold, which is the total if there aren't that many. This builds
// both curves, so to ask about many groups, build them once and ask them.
pub fn Summary.held_by_top(self, members: Count) -> Bounds {
  claim 0 <= result.low <= result.high <= @total
  claim if @is_exact() { result.low == result.high }
  claim every ranked: Members {
    if @could_rank(ranked) { result.low <= top(ranked.amounts, members) <= result.high }
  }

  // Either curve could be the truth, so no tighter bounds would be safe. So too in the calls below.
  claim result.low == top(@lower_curve().amounts(), members)
  claim result.high == top(@upper_curve().amounts(), members)

  Envelope.of(@set.items).held_by_top(members)
}

// Bounds the share of the total that the top `members` hold. Returns none if the total is 0.
pub fn Summary.share_of_top(self, members: Count) -> RatioBounds? {
  claim is_share(result, @held_by_top(members), @total)

  if @total == 0 { return none }  // This saves building the curves.
  @held_by_top(members).share_of(@total)
}

// Bounds the fewest members who hold at least half of the total. That's 0 if the total is.
pub fn Summary.fewest_for_half(self) -> Bounds {
  claim result == @fewest_for(Fraction(1, 2))

  @fewest_to_hold(@total - @total / 2)
}

// Bounds the fewest members who hold at least this share of the total.
pub fn Summary.fewest_for(self, share: Fraction) -> Bounds fails FractionRefusal {
  claim succeeds == share.is_valid()
  claim if succeeds { is_fewest_for(@upper_curve().amounts(), result.low, share) }
  claim if succeeds { is_fewest_for(@lower_curve().amounts(), result.high, share) }
  claim if succeeds and @is_exact() { result.low == result.high }
  claim every ranked: Members {
    every members: Int {
      if succeeds and @could_rank(ranked) and is_fewest_for(ranked.amounts, members, share) {
        result.low <= members <= result.high
      }
    }
  }

  // It takes just the payers to hold the whole total.
  claim if succeeds and @is_unmixed() and share.numerator == share.denominator {
    result.low == result.high == @sure_payers()
  }

  share.check()
  fewest = @fewest_to_hold(share.part_of(@total))
  proof curves_bound_the_fewest(self, share, fewest)
  fewest
}

fn Summary.fewest_to_hold(self, needed: Amount) -> Bounds {
  proved require needed <= @total

  Bounds { low: @upper_curve().fewest_to_hold(needed), high: @lower_curve().fewest_to_hold(needed) }
}

// Bounds the amount at a rank, where rank 1 has the largest. Returns none if nobody has that rank.
pub fn Summary.amount_at(self, rank: Int) -> Bounds? {
  claim (result is none) == (rank < 1 or rank > @count)
  claim if @is_exact() and result is some(amount) { amount.low == amount.high }
  claim every ranked: Members {
    if result is some(amount) and @could_rank(ranked) {
      ranked.amounts.get(rank - 1) is some(truth) and amount.low <= truth <= amount.high
    }
  }

  claim if result is some(amount) {
    @could_have_at(rank, amount.low) and @could_have_at(rank, amount.high)
  }

  if not (1 <= rank <= @count) { return none }
  ranks.bounds_at(@set.items, rank)
}

// Bounds how many members have at least the amount, and what they hold together.
pub fn Summary.with_at_least(self, amount: Int) -> Group {
  claim is_share(result.share, result.held, @total)
  claim if @is_exact() {
    result.members.low == result.members.high and result.held.low == result.held.high
  }

  claim if @is_unmixed() and amount == 1 {
    result.members.low == result.members.high == @sure_payers()
  }

  claim every all: Members {
    if @could_be(all.amounts) {
      result.members.low <= count_from(all.amounts, amount) <= result.members.high
        and result.held.low <= held_from(all.amounts, amount) <= result.held.high
    }
  }

  claim any all: Members {
    @could_be(all.amounts) and has_group(all.amounts, amount, result.members.low, result.held.low)
  }

  claim any all: Members {
    @could_be(all.amounts) and has_group(all.amounts, amount, result.members.high, result.held.high)
  }

  fewest = ranks.at_least(@set.items, amount, :low)
  most = ranks.at_least(@set.items, amount, :high)
  held = Bounds { low: fewest.held, high: most.held }
  Group {
    members: Bounds { low: fewest.members, high: most.members },
    held,
    share: held.share_of(@total),
  }
}

// Returns the tiers from the top down, one more than there are cuts. Each cut is a fraction of the
// members, counted from the top and rounded up. They have to rise strictly, above 0 and below 1.
// A table of many tiers is slow if thousands of the classes overlap each other.
pub fn Summary.tier_table(self, cuts: [Fraction]) -> List<Tier> fails FractionRefusal {
  claim succeeds == are_cuts(cuts)
  claim if succeeds { are_cut_at(result, cuts, @count) }
  claim if succeeds {
    every at, tier in result { tier.is_right_for(@set.items, members_in(result[..at])) }
  }

  // The harm in subtracting bounds by hand: a tier that holds less than nothing, or more than all.
  claim if succeeds {
    every tier in result { 0 <= tier.held.low <= tier.held.high <= @total }
  }

  // Nor is a tier that's wholly below the last payer said to hold anything.
  claim if succeeds and @is_unmixed() {
    every at, tier in result {
      members_in(result[..at]) < @sure_payers() or tier.held.high == 0
    }
  }

  fraction.check_cuts(cuts)
  classes = @classes()
  found = tiers.table_of(classes, cuts)
  proof table_is_right(self, classes, found)
  found
}

// Bounds the Gini coefficient, which is 0 if all the amounts are equal, and 1 - 1/count if one
// member has everything. Returns none if the total is 0.
pub fn Summary.gini(self) -> RatioBounds? {
  claim (result is none) == (@total == 0)
  claim if result is some(gini) { gini.denominator == @count * @total }
  claim if @is_exact() and result is some(gini) { gini.low_numerator == gini.high_numerator }
  claim every ranked: Members {
    if result is some(gini) and @could_rank(ranked) {
      gini.low_numerator <= pair_differences(ranked.amounts) <= gini.high_numerator
    }
  }

  claim if result is some(gini) {
    gini.low_numerator == pair_differences(@lower_curve().amounts())
      and gini.high_numerator == pair_differences(@upper_curve().amounts())
  }

  if @total == 0 { return none }
  lower = @lower_curve()
  upper = @upper_curve()
  proof curves_bound_the_gini(self, lower, upper)
  RatioBounds {
    low_numerator: lower.pair_differences(),
    high_numerator: upper.pair_differences(),
    denominator: i128(@count) * @total,
  }
}

// The claims above are written in terms of these definitions, which are never compiled.

pub spec fn Summary.has_room_for(self, count: Int, total: Int) -> Bool {
  @count + count <= Int.max_value() and @total + total <= Int.max_value()
}

// Whether members with these amounts, in any order, could be dealt into exactly the summary's
// classes. `new`, `add` and `merge` keep that true of the amounts that really went in.
pub spec fn Summary.could_be(self, amounts: [Int]) -> Bool { can_be_dealt(amounts, @set.items) }

// Whether they could, and are in order of rank.
pub spec fn Summary.could_rank(self, ranked: Members) -> Bool {
  @could_be(ranked.amounts) and is_ranked(ranked.amounts)
}

// The same as `could_be`, for callers' claims that use this name. The totals come with it.
pub spec fn Summary.describes(self, amounts: [Int]) -> Bool {
  claim if result {
    are_amounts(amounts) and amounts.size == @count and amounts.sum() == @total
  } by {
    size_class.dealt_members_are_within_limits(amounts, @set.items)
  }

  @could_be(amounts)
}

// Whether some members who would make exactly the summary's classes have this amount at this rank.
pub spec fn Summary.could_have_at(self, rank: Int, amount: Int) -> Bool {
  any ranked: Members {
    @could_rank(ranked) and ranked.amounts.get(rank - 1) == amount
  }
}

// Whether the summary is exact, and has no amounts but these.
pub spec fn Summary.is_exact_among(self, distinct: [Int]) -> Bool {
  have_only(@set.items, distinct)
}

// How many members the class of 0 has.
pub spec fn Summary.zeros_apart(self) -> Int { zeros_apart_in(@set.items) }

// Whether no class mixes 0 with larger amounts.
pub spec fn Summary.is_unmixed(self) -> Bool { are_unmixed(@set.items) }

// How many members are in classes in which everyone has at least 1.
pub spec fn Summary.sure_payers(self) -> Int {
  count_of(@set.items.filter(class => class.smallest >= 1))
}
