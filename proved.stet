// Laws about several calls, from the amounts that go in to the answers that come out. This file is
// only here for its proofs, and the package's users can't import it.
import bytes
import json
import ./concentration { Bounds, ClassLimit, Count, Curve, Fraction, RatioBounds, Summary, Tier }
import ./fraction { are_cuts }
import ./population {
  Members, are_amounts, count_from, is_fewest_for, is_ranked, pair_differences, top,
}
import ./tiers { are_cut_at, members_in }
import ./zeros { has_place_for_zeros }

// Summarizes each shard by itself, and merges the results.
pub fn summarize(shards: [List<Int>], max_classes: ClassLimit) -> Summary {
  claim if can_be_summarized(everyone(shards)) { succeeds }
  claim if succeeds { result.could_be(everyone(shards)) }
  claim if succeeds {
    result.count == everyone(shards).size and result.total == everyone(shards).sum()
  }

  claim if succeeds and has_place_for_zeros(max_classes) { result.is_unmixed() }

  // It's exact if there are no more distinct amounts than classes.
  claim every distinct: List<Int> {
    if succeeds and distinct.size <= max_classes and are_among(shards, distinct) {
      result.is_exact()
    }
  }

  var whole = Summary.new(max_classes)
  for done, shard in shards {
    invariant whole.could_be(everyone(shards[..done]))  // Every answer follows from this.
    invariant whole.count == everyone(shards[..done]).size
      and whole.total == everyone(shards[..done]).sum()
    invariant every distinct: List<Int> {
      if distinct.size <= max_classes and are_among(shards, distinct) {
        whole.is_exact_among(distinct)
      }
    }

    proof each_shard_fits(shards, done)
    var part = Summary.new(max_classes)
    for at, amount in shard {
      invariant part.count == at and part.total == shard[..at].sum()
      invariant part.could_be(shard[..at])
      invariant if has_place_for_zeros(max_classes) { part.is_unmixed() }
      invariant every distinct: List<Int> {
        if distinct.size <= max_classes and are_among(shards, distinct) {
          part.is_exact_among(distinct)
        }
      }

      part.add(amount)
    }

    whole.merge(part)
  }

  whole
}

pub fn top_share_holds_the_truth(
  shards: [List<Int>],
  ranked: [Int],
  max_classes: ClassLimit,
  members: Count,
) -> RatioBounds? {
  proved require ranks(ranked, shards)
  claim if can_be_summarized(everyone(shards)) { succeeds }
  claim if succeeds { (result is none) == (everyone(shards).sum() == 0) }
  claim if succeeds and result is some(share) {
    share.low_numerator <= top(ranked, members) <= share.high_numerator
      and share.denominator == everyone(shards).sum()
  }

  summary = summarize(shards, max_classes)
  proof concentration.members_can_be_ranked(summary, everyone(shards), Members { amounts: ranked })
  summary.share_of_top(members)
}

pub fn gini_holds_the_truth(
  shards: [List<Int>],
  ranked: [Int],
  max_classes: ClassLimit,
) -> RatioBounds? {
  proved require ranks(ranked, shards)
  claim if can_be_summarized(everyone(shards)) { succeeds }
  claim if succeeds { (result is none) == (everyone(shards).sum() == 0) }
  claim if succeeds and result is some(gini) {
    gini.low_numerator <= pair_differences(ranked) <= gini.high_numerator
      and gini.denominator == everyone(shards).size * everyone(shards).sum()
  }

  summary = summarize(shards, max_classes)
  proof concentration.members_can_be_ranked(summary, everyone(shards), Members { amounts: ranked })
  summary.gini()
}

pub fn half_holds_the_truth(shards: [List<Int>], ranked: [Int], max_classes: ClassLimit) -> Bounds {
  proved require ranks(ranked, shards)
  claim if can_be_summarized(everyone(shards)) { succeeds }
  claim every members: Int {
    if succeeds and is_fewest_for(ranked, members, Fraction(1, 2)) {
      result.low <= members <= result.high
    }
  }

  summary = summarize(shards, max_classes)
  proof concentration.members_can_be_ranked(summary, everyone(shards), Members { amounts: ranked })
  summary.fewest_for_half()
}

pub fn tiers_hold_the_truth(
  shards: [List<Int>],
  ranked: [Int],
  max_classes: ClassLimit,
  cuts: [Fraction],
) -> List<Tier> {
  proved require ranks(ranked, shards)
  claim if can_be_summarized(everyone(shards)) and are_cuts(cuts) { succeeds }
  claim if succeeds { are_cut_at(result, cuts, ranked.size) }
  claim if succeeds {
    every at, tier in result { tier.holds_the_truth(ranked, members_in(result[..at])) }
  }

  summary = summarize(shards, max_classes)
  proof concentration.members_can_be_ranked(summary, everyone(shards), Members { amounts: ranked })
  summary.tier_table(cuts)
}

pub fn payers_are_counted_exactly(shards: [List<Int>], max_classes: ClassLimit) -> Bounds {
  claim if can_be_summarized(everyone(shards)) { succeeds }
  claim if succeeds and has_place_for_zeros(max_classes) {
    result.low == result.high == count_from(everyone(shards), 1)
  }

  summary = summarize(shards, max_classes)
  summary.with_at_least(1).members
}

// The harm that must never happen, with no ranking in it: however a group is picked from the
// members, it doesn't hold more than the summary says that any group of its size can.
pub proof fn no_group_beats_the_upper_curve(summary: Summary, group: List<Int>, others: List<Int>) {
  require summary.could_be(group + others)
  claim group.sum() <= summary.upper_curve().held_by_top(group.size)

  population.more_even_top_holds_less(group + others, summary.upper_curve().amounts(), group.size)
}

// A straight line that's drawn from one point to the next is right for every top group under it.
pub proof fn joining_the_points_draws_the_curve(curve: Curve, at: Int, members: Count) {
  claim if curve.points().get(at) is some(start)
      and curve.points().get(at + 1) is some(end)
      and start.members <= members <= end.members {
    (curve.held_by_top(members) - start.held) * (end.members - start.members)
      == (end.held - start.held) * (members - start.members)
  }

  points = curve.points()
  if 0 <= at < points.size - 1 and points[at].members <= members <= points[at + 1].members {
    start = points[at].members
    amount = curve.amounts()[start]
    population.top_rises_evenly(curve.amounts(), start, members, amount)
    population.top_rises_evenly(curve.amounts(), start, points[at + 1].members, amount)
  }
}

pub proof fn json_reads_back(summary: Summary) {
  claim json.try_decode<Summary>(json.encode(summary)) is some(read_back)
    and is_unchanged(read_back, summary)
}

pub proof fn bytes_read_back(summary: Summary) {
  claim bytes.try_decode<Summary>(bytes.encode(summary)) is some(read_back)
    and is_unchanged(read_back, summary)
}

// Sends a summary as JSON and merges what arrives, as the demo does.
pub fn send_and_merge(edit whole: Summary, part: Summary) {
  claim succeeds == (old whole).has_room_for(part.count, part.total)
  claim if succeeds {
    whole.count == (old whole).count + part.count and whole.total == (old whole).total + part.total
  }

  claim every ours: Members {
    every theirs: Members {
      if succeeds and (old whole).could_be(ours.amounts) and part.could_be(theirs.amounts) {
        whole.could_be(ours.amounts + theirs.amounts)
      }
    }
  }

  whole.merge(json.decode<Summary>(json.encode(part)))
}

proof fn each_shard_fits(shards: [List<Int>], at: Int) {
  require 0 <= at < shards.size
  claim if can_be_summarized(everyone(shards)) {
    can_be_summarized(shards[at]) and can_be_summarized(everyone(shards[..at]) + shards[at])
  }
}

spec fn is_unchanged(after: Summary, before: Summary) -> Bool {
  after == before
    and after.count == before.count
    and after.total == before.total
    and every amounts: List<Int> { after.could_be(amounts) == before.could_be(amounts) }
}

spec fn everyone(shards: [List<Int>]) -> [Int] { shards.flat_map(shard => shard) }

spec fn can_be_summarized(amounts: [Int]) -> Bool {
  are_amounts(amounts) and amounts.size <= Int.max_value() and amounts.sum() <= Int.max_value()
}

spec fn are_among(shards: [List<Int>], distinct: [Int]) -> Bool {
  every shard in shards {
    every amount in shard { distinct.has(amount) }
  }
}

// Whether `ranked` is what sorting everyone would give.
spec fn ranks(ranked: [Int], shards: [List<Int>]) -> Bool {
  is_ranked(ranked) and is_permutation(everyone(shards), ranked)
}
