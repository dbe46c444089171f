// Adding and merging: the totals, making room, memory and refusals.
import concentration { Refusal, Summary }
import json
import random
import sim
import /test/summaries { summary_of }
import ./helpers { rows }
import ./samples { SmallLimit, Step, after_steps, crowd, largest_crowd, possible_populations }

expect Summary.new().max_classes == 256

test "equal amounts share a class, whether they're added or merged" {
  var summary = summary_of([7, 0, 7, 3, 0, 7], max_classes: 3)
  summary.merge(summary_of([3, 7]))
  expect rows(summary) == [(2, 0, 0, 0), (2, 6, 3, 3), (4, 28, 7, 7)]
}

test "the count, the total and the extremes are exact" (steps: List<Step>, limit: SmallLimit) {
  (summary, amounts) = after_steps(steps, limit)
  classes = summary.classes()
  expect summary.count == amounts.size and classes.sum(class => class.count) == amounts.size
  expect summary.total == amounts.sum() and classes.sum(class => class.sum) == amounts.sum()
  expect classes.map(class => Int(class.smallest)).min() == amounts.min()
  expect classes.map(class => Int(class.largest)).max() == amounts.max()
}

test "the real members can be dealt into exactly the classes" (seed: u32) {
  var rng = random.new(seed)
  amounts = List.filled_by(10, _ => rng.below(7))
  var summary = summary_of(amounts[..5], 1 + rng.below(5))
  summary.merge(summary_of(amounts[5..], 1 + rng.below(5)))
  expect possible_populations(summary).any(possible => possible.sorted() == amounts.sorted())
  expect summary.classes().map(class => Int(class.largest)).is_sorted()
}

test "one class too many makes room by halving them" {
  var summary = summary_of([1, 2, 3, 900], max_classes: 4)
  expect summary.classes().size == 4
  summary.add(901)
  expect rows(summary) == [(3, 6, 1, 3), (2, 1801, 900, 901)]
}

test "an amount finds its class after room has been made" {
  summary = summary_of([900, 900, 1, 2, 3, 900], max_classes: 3)
  expect rows(summary) == [(3, 6, 1, 3), (3, 2700, 900, 900)]
}

test "a merge keeps the limit of the summary that receives it" {
  two = summary_of([1, 2, 30, 31], max_classes: 2)
  four = summary_of([5, 6, 7, 100], max_classes: 4)
  var into_two = copy two, into_four = copy four
  into_two.merge(four)
  into_four.merge(two)
  expect rows(into_two) == [(8, 182, 1, 100)] and into_two.max_classes == 2
  expect rows(into_four) == [(6, 51, 1, 30), (2, 131, 31, 100)] and into_four.max_classes == 4
}

test "merging an empty summary changes nothing" {
  var summary = summary_of([1, 2, 30, 31], max_classes: 2)
  before = json.encode(summary)
  summary.merge(Summary.new())
  expect json.encode(summary) == before
}

type Limit = Int where 1 <= it <= 300

test "a summary is exact right up to its limit of distinct amounts" (seed: u32, limit: Limit) {
  var rng = random.new(seed), summary = Summary.new(limit)
  distinct = List.filled_by(limit, at => 3 * at + rng.below(3))
  var amounts = distinct + List.filled_by(2 * limit, _ => distinct[rng.below(limit)])
  rng.shuffle(edit amounts)
  for shard in amounts.chunks(1 + rng.below(limit)) {
    if rng.below(2) == 0 {
      summary.merge(summary_of(shard, max_classes: Set.of(shard).size))
    } else {
      for amount in shard { summary.add(amount) }
    }

    expect summary.is_exact()
  }

  equals = amounts.sorted().group_by(amount => amount)
  expect rows(summary)
    == equals.map((amount, group) => (Int(group.size), group.sum(), amount, amount))
  summary.add(3 * limit)
  set_aside = if limit >= 2 and distinct.has(0) { 1 } else { 0 }
  expect not summary.is_exact() and summary.classes().size == limit.ceil_div(2) + set_aside
}

// The bytes that a copy takes. It gets hash tables as large as the original's, however empty.
fn memory_of(summary: Summary) -> Int {
  var copies = List<Summary>()
  copies.reserve(1)
  allocated = sim.bytes_allocated(() => copies.push(summary))
  expect copies == [summary]
  allocated
}

test "a small summary stays small after a large one is merged into it" {
  var summary = Summary.new(16)
  summary.merge(summary_of(List.filled_by(5_000, at => at), max_classes: 5_000))
  expect memory_of(summary) <= 4_096
}

test "memory goes by the limit, whatever was added or merged" (seed: u32, limit: Limit) {
  var rng = random.new(seed), summary = Summary.new(limit)
  for _ in 0..4 {
    shard = List.filled_by(1 << rng.below(12), _ => rng.below(1_000_000))
    if rng.below(2) == 0 {
      summary.merge(summary_of(shard, max_classes: shard.size))
    } else {
      for amount in shard { summary.add(amount) }
    }

    expect memory_of(summary) <= 1_024 + 192 * limit
  }
}

test "a refused amount changes nothing" {
  var summary = summary_of([Int.max_value() - 1])
  before = copy summary
  expect summary.add(-1) fails :negative_amount(-1)
  expect summary.add(2) fails :total_too_large
  expect summary.merge(summary_of([1, 1])) fails :total_too_large
  expect summary == before
  summary.add(1)
  expect summary.total == Int.max_value()
}

test "the count can reach the largest Int, and no further" {
  var summary = Summary.new()
  for doublings in 0..63 { summary.merge(crowd(0, doublings)) }
  expect summary.count == Int.max_value()
  before = copy summary
  expect summary.add(0) fails :too_many_members
  expect summary.merge(before) fails :too_many_members
  expect summary == before
}

test "if the count and the total are both full, the refusal is about the count" {
  var summary = largest_crowd()
  before = copy summary
  expect summary.count == Int.max_value() and summary.total == Int.max_value()
  expect summary.add(-1) fails :negative_amount(-1)
  expect summary.add(0) fails :too_many_members
  expect summary.add(1) fails :too_many_members
  expect summary.merge(before) fails :too_many_members
  expect summary.merge(Summary.new()) succeeds
  expect summary == before
}

test "a refusal says what's wrong" {
  expect "{Refusal.negative_amount(-4)}" == "the amount -4 is negative"
  expect "{Refusal.total_too_large}" == "the total would be more than 9223372036854775807"
  expect "{Refusal.too_many_members}" == "there would be more than 9223372036854775807 members"
}
