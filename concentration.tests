import codec
import random
import sim
import ./model

fn summary_of(amounts: [Int], max_classes: ClassLimit = 256) -> Summary {
  var summary = Summary.new(max_classes)
  for amount in amounts { summary.add(amount) }
  summary
}

// Each class's count, sum, smallest amount and largest amount.
fn rows(summary: Summary) -> List<(Int, Int, Int, Int)> {
  summary.classes().map(class => (class.count, class.sum, class.smallest, class.largest))
}

// A summary of 2^doublings members who each have the amount.
fn crowd(amount: Int, doublings: Int) -> Summary {
  var summary = summary_of([amount])
  for _ in 0..doublings { summary.merge(copy summary) }
  summary
}

expect Summary.new().max_classes == 256

test "equal amounts share a class, whether they're added or merged" {
  var summary = summary_of([7, 0, 7, 3, 0, 7], max_classes: 3)
  summary.merge(summary_of([3, 7]))
  expect rows(summary) == [(2, 0, 0, 0), (2, 6, 3, 3), (4, 28, 7, 7)]
}

test "one class too many makes room by halving them" {
  var summary = summary_of([1, 2, 3, 900], max_classes: 4)
  expect summary.classes().size == 4
  summary.add(901)
  expect rows(summary) == [(3, 6, 1, 3), (2, 1801, 900, 901)]
}

test "an amount finds its class after room has been made" {
  summary = summary_of([900, 900, 1, 2, 3, 900], max_classes: 3)
  expect rows(summary) == [(3, 6, 1, 3), (3, 2700, 900, 900)]
}

// The bytes that a copy takes. It gets hash tables as large as the original's, however empty.
fn memory_of(summary: Summary) -> Int {
  var copies = List<Summary>()
  copies.reserve(1)
  allocated = sim.bytes_allocated(() => copies.push(summary))
  expect copies == [summary]
  allocated
}

test "a small summary stays small after a large one is merged into it" {
  var summary = Summary.new(16)
  summary.merge(summary_of(List.filled_by(5_000, at => at), max_classes: 5_000))
  expect memory_of(summary) <= 4_096
}

test "a refused amount changes nothing" {
  var summary = summary_of([Int.max_value() - 1])
  before = copy summary
  expect summary.add(-1) fails :negative_amount(-1)
  expect summary.add(2) fails :total_too_large
  expect summary.merge(summary_of([1, 1])) fails :total_too_large
  expect summary == before
  summary.add(1)
  expect summary.total == Int.max_value()
}

test "the count can reach the largest Int, and no further" {
  var summary = Summary.new()
  for doublings in 0..63 { summary.merge(crowd(0, doublings)) }
  expect summary.count == Int.max_value()
  before = copy summary
  expect summary.add(0) fails :too_many_members
  expect summary.merge(before) fails :too_many_members
  expect summary == before
}

test "a refusal says what's wrong" {
  expect "{Refusal.negative_amount(-4)}" == "the amount -4 is negative"
  expect "{Refusal.total_too_large}" == "the total would be more than 9223372036854775807"
  expect "{Refusal.too_many_members}" == "there would be more than 9223372036854775807 members"
}

type SmallLimit = Int where 1 <= it <= 9
type Step = add(u8) | add_large(u32) | merge(List<u8>, SmallLimit)

// Takes the steps, and returns the summary with all the amounts that went into it.
fn after_steps(steps: [Step], max_classes: SmallLimit) -> (Summary, List<Int>) {
  var summary = Summary.new(max_classes), amounts = List<Int>()
  for step in steps {
    added: List<Int> = match step {
      :add(amount) => [amount]
      :add_large(amount) => [amount]
      :merge(shard, _) => shard.map(amount => Int(amount))
    }

    if step is :merge(_, limit) {
      summary.merge(summary_of(added, limit))
    } else {
      summary.add(added[0])
    }

    amounts.append(added)
    expect summary.classes().size <= max_classes
  }

  (summary, amounts)
}

test "the count, the total and the extremes are exact" (steps: List<Step>, limit: SmallLimit) {
  (summary, amounts) = after_steps(steps, limit)
  classes = summary.classes()
  expect summary.count == amounts.size and classes.sum(class => class.count) == amounts.size
  expect summary.total == amounts.sum() and classes.sum(class => class.sum) == amounts.sum()
  expect classes.map(class => Int(class.smallest)).min() == amounts.min()
  expect classes.map(class => Int(class.largest)).max() == amounts.max()
}

test "one class bounds the top two, and its curves say so" {
  // The class could be 10 14 14 14 20, or 10 10 12 20 20.
  summary = summary_of([12, 20, 10, 11, 19], max_classes: 1)
  expect not summary.is_exact()
  expect summary.held_by_top(2) == Bounds { low: 34, high: 40 }
  expect summary.share_of_top(2)?.percent() == "47.2% to 55.6%"
  expect summary.lower_curve().points().map(point => Int(point.held)) == [0, 20, 62, 72]
  expect summary.upper_curve().points().map(point => Int(point.held)) == [0, 40, 52, 72]
}

test "a curve's shares run from nothing to everything" {
  shares = summary_of([1, 5, 1, 1]).upper_curve().shares()
  expect shares is some(corners) and corners == [(0.0, 0.0), (0.25, 0.625), (1.0, 1.0)]
}

test "there are no shares of nothing" {
  summary = summary_of(List.filled(each(0, 3), 0))
  expect summary.held_by_top(1) == Bounds { low: 0, high: 0 }
  expect summary.share_of_top(1) is none and summary.lower_curve().shares() is none
}

test "every top group's holding is within its bounds" (steps: List<Step>, limit: SmallLimit) {
  (summary, amounts) = after_steps(steps, limit)
  lower = summary.lower_curve()
  upper = summary.upper_curve()
  var held = 0
  for above, amount in amounts.sorted().reversed() {
    held += amount
    expect lower.held_by_top(above + 1) <= held <= upper.held_by_top(above + 1)
  }

  for members in [0, 1, amounts.size / 5, amounts.size + 1] {
    share = summary.share_of_top(members) else continue
    expect share.low_numerator <= model.held_by_top(amounts, members) <= share.high_numerator
    expect share.denominator == amounts.sum()
  }
}

test "the Gini coefficient runs from equality to total concentration" {
  expect summary_of([9]).gini()?.decimal(2) == "0.00"
  expect summary_of([9, 9, 9, 9]).gini()?.decimal(2) == "0.00"
  expect summary_of([1, 2, 3, 4]).gini()?.decimal(2) == "0.25"
  expect summary_of([0, 0, 0, 9]).gini()?.decimal(2) == "0.75"
}

// The count times the total is over 2^53, so a float can't hold the fraction's terms.
test "the floats hold the Gini coefficient of a million members" {
  classes = [
    class_json(750_003, 0, 0, 0),
    class_json(250_001, 250_001 * 1_000_005, 1_000_005, 1_000_005),
  ]

  gini = read_summary(2, classes)?.gini() else panic("it's a possible summary")
  expect gini.decimal() == "0.7500"
  expect gini.low() == 0.75 and gini.high() == 0.75
}

test "the floats hold a share of a total that's over 2^53" {
  quarter = (1 << 53) + each(1, 3)
  summary = summary_of([3 * quarter, quarter])
  expect summary.lower_curve().shares() is some(shares) and shares[1] == (0.5, 0.75)
  expect summary.share_of_top(1) is some(share) and share.low() == 0.75 and share.high() == 0.75
}

test "a total of 0 has no Gini coefficient, and nobody is needed for half of it" {
  summary = summary_of(List.filled(each(0, 3), 0))
  expect summary.gini() is none and summary.fewest_for_half() == Bounds { low: 0, high: 0 }
}

fn expect_truth_within_bounds(summary: Summary, amounts: [Int]) {
  half = summary.fewest_for_half()
  expect half.low <= model.fewest_for_half(amounts) <= half.high
  gini = summary.gini() else return
  expect gini.low_numerator <= model.pair_differences(amounts) <= gini.high_numerator
  expect gini.denominator == i128(amounts.size) * amounts.sum()
}

// The model looks at every two members, so it can't take many.
type FewSteps = List<Step> where it.size <= 32

test "the Gini and the half are within their bounds" (steps: FewSteps, limit: SmallLimit) {
  (summary, amounts) = after_steps(steps, limit)
  expect_truth_within_bounds(summary, amounts)
}

test "the bounds hold for merged summaries whose classes overlap" (seed: u32, limit: SmallLimit) {
  var rng = random.new(seed), summary = Summary.new(4 * limit), amounts = List<Int>()
  for _ in 0..5 {
    shard = List.filled_by(30, _ => rng.below(1 << rng.below(12)))
    summary.merge(summary_of(shard, 3 * limit))
    amounts.append(shard)
  }

  expect_truth_within_bounds(summary, amounts)
}

type Pick = Int where 0 <= it < 5

test "the bounds meet while each distinct amount has a class" (
  left: List<Pick>,
  right: List<Pick>,
) {
  prices = [0, 1, 2, 499, 1_000_000]
  var summary = summary_of(left.map(pick => prices[pick]), max_classes: 5)
  summary.merge(summary_of(right.map(pick => prices[pick]), max_classes: 5))
  expect summary.classes().all(class => class.has_one_amount()) and summary.is_exact()
  expect summary.lower_curve().points() == summary.upper_curve().points()
  expect summary.fewest_for_half().is_exact()
  expect summary.held_by_top(left.size).is_exact()
  expect summary.fewest_for(Fraction(4, 5)).is_exact()
  expect summary.with_at_least(2).members.is_exact() and summary.with_at_least(2).held.is_exact()
  for tier in summary.tier_table([Fraction(1, 10), Fraction(1, 2)]) {
    expect tier.held.is_exact() and tier.entry_amount?.is_exact() != false
  }

  if summary.gini() is some(gini) { expect gini.is_exact() }
}

type Limit = Int where 1 <= it <= 300

test "a summary is exact right up to its limit of distinct amounts" (seed: u32, limit: Limit) {
  var rng = random.new(seed), summary = Summary.new(limit)
  distinct = List.filled_by(limit, at => 3 * at + rng.below(3))
  var amounts = distinct + List.filled_by(2 * limit, _ => distinct[rng.below(limit)])
  rng.shuffle(edit amounts)
  for shard in amounts.chunks(1 + rng.below(limit)) {
    if rng.below(2) == 0 {
      summary.merge(summary_of(shard, max_classes: Set.of(shard).size))
    } else {
      for amount in shard { summary.add(amount) }
    }

    expect summary.is_exact()
  }

  equals = amounts.sorted().group_by(amount => amount)
  expect rows(summary)
    == equals.map((amount, group) => (Int(group.size), group.sum(), amount, amount))
  summary.add(3 * limit)
  set_aside = if limit >= 2 and distinct.has(0) { 1 } else { 0 }
  expect not summary.is_exact() and summary.classes().size == limit.ceil_div(2) + set_aside
}

test "memory goes by the limit, whatever was added or merged" (seed: u32, limit: Limit) {
  var rng = random.new(seed), summary = Summary.new(limit)
  for _ in 0..4 {
    shard = List.filled_by(1 << rng.below(12), _ => rng.below(1_000_000))
    if rng.below(2) == 0 {
      summary.merge(summary_of(shard, max_classes: shard.size))
    } else {
      for amount in shard { summary.add(amount) }
    }

    expect memory_of(summary) <= 1_024 + 192 * limit
  }
}

test "the largest summaries can be joined and measured" {
  var summary = Summary.new(each(1, 2, 3, 8))
  summary.merge(crowd(0, 62))
  summary.merge(crowd(1, 61))
  summary.merge(crowd(2, 60))
  summary.add((1 << 62) - 1)
  expect summary.total == Int.max_value()

  // Each 1 is above the 0s, each 2 is above both, and the last member is above everyone.
  ones = i128(1) << 61
  twos = i128(1) << 60
  zeros = i128(1) << 62
  top = zeros - 1
  differences = ones * zeros + twos * (2 * zeros + ones) + top * (zeros + ones + twos) - (1 << 62)
  gini = summary.gini() else panic("the total isn't 0")
  expect gini.low_numerator <= differences <= gini.high_numerator
  expect summary.fewest_for_half() == Bounds { low: 2, high: 2 }
  expect summary.held_by_top(1) == Bounds { low: (1 << 62) - 1, high: (1 << 62) - 1 }
}

test "a summary is written as its limit and its classes" {
  expect json.encode(summary_of([1, 2, 6], max_classes: 2))
    == `{"max_classes":2,"classes":[{"count":3,"sum":9,"smallest":1,"largest":6}]}`
}

test "a summary reads back as it was written" (steps: FewSteps, limit: SmallLimit) {
  (summary, _) = after_steps(steps, limit)
  expect json.try_decode<Summary>(json.encode(summary)) == summary
  expect bytes.try_decode<Summary>(bytes.encode(summary)) == summary
}

test "summaries that were read back carry on as the originals do" (
  ours: FewSteps,
  theirs: FewSteps,
  limit: SmallLimit,
) {
  (first, our_amounts) = after_steps(ours, limit)
  (second, their_amounts) = after_steps(theirs, 10 - limit)
  var kept = copy first
  var restored = bytes.try_decode<Summary>(bytes.encode(first)) else panic("it reads back")
  kept.merge(second)
  restored.merge(json.decode<Summary>(json.encode(second)))
  for amount in our_amounts {
    kept.add(amount)
    restored.add(amount)
  }

  expect restored == kept
  expect restored.count == 2 * our_amounts.size + their_amounts.size
  expect restored.total == 2 * our_amounts.sum() + their_amounts.sum()
}

// Both forms, and the answers, are from the version that judged a join by its own two classes.
test "a summary that an earlier version saved reads back with the same answers" {
  saved_json = [
    class_json(1_760, 4_384_037, 1, 4_997),
    class_json(223, 606_002, 0, 23_757),
    class_json(10, 673_115, 31_676, 102_947),
    class_json(6, 783_981, 110_866, 150_461),
    class_json(1, 4_150, 4_150, 4_150),
  ]

  hex = "829e148ad608a504e2624da745e4e6e71985130119e0061a25e54219cd5c0018df1a323f"
    + "091a23920119bc7b0a1a5b450a1abd4b021a12b101061a6df60b19361019361001193610"
  saved_bytes = codec.from_hex(hex) else panic("it's hex")
  summary = bytes.try_decode<Summary>(saved_bytes) else panic("it reads back")
  expect read_summary(8, saved_json) == summary and bytes.encode(summary) == saved_bytes
  expect summary.count == 2_000 and summary.total == 6_451_285
  expect summary.gini()?.decimal() == "0.2272 to 0.6687"
  expect summary.held_by_top(400) == Bounds { low: 2_470_805, high: 3_852_024 }
  expect summary.fewest_for_half() == Bounds { low: 275, high: 704 }

  // It answers the later questions too.
  expect summary.fewest_for(Fraction(1, 2)) == Bounds { low: 275, high: 704 }
  expect summary.amount_at(6) == exactly(110_866)
  expect summary.with_at_least(30_000).members == exactly(16)
  expect summary.tier_table([Fraction(1, 5)])[0].held == Bounds { low: 2_470_805, high: 3_852_024 }
}

fn class_json(count: Int, sum: Int, smallest: Int, largest: Int) -> Text {
  "\{\"count\":{count},\"sum\":{sum},\"smallest\":{smallest},\"largest\":{largest}}"
}

fn read_summary(max_classes: Int, classes: [Text]) -> Summary? {
  json.try_decode<Summary>("\{\"max_classes\":{max_classes},\"classes\":[{classes.join(",")}]}")
}

test "classes that were written with the same single amount are read as one" {
  classes = [class_json(2, 10, 5, 5), class_json(2, 6, 1, 5), class_json(1, 5, 5, 5)]
  summary = read_summary(3, classes) else panic("it's a possible summary")
  expect rows(summary) == [(2, 6, 1, 5), (3, 15, 5, 5)]
}

test "a class that no members could make isn't read" {
  most = Int.max_value()
  expect read_summary(1, [class_json(3, 8, 1, 6)])?.total == 8
  expect read_summary(1, [class_json(3, 13, 1, 6)])?.total == 13
  (count, sum, smallest, largest) = each(
    (3, 7, 1, 6),
    (3, 14, 1, 6),
    (0, 0, 0, 0),
    (1, 5, 4, 5),
    (2, 7, 6, 1),
    (2, 0, -1, 1),
    (most, most, most, most),
  )

  expect read_summary(1, [class_json(count, sum, smallest, largest)]) is none
}

test "a summary that's over a limit isn't read" {
  most = Int.max_value()
  one = class_json(1, 1, 1, 1)
  expect read_summary(0, []) is none
  expect read_summary(1, [one, class_json(1, 2, 2, 2)]) is none
  expect read_summary(2, [one, class_json(1, most, most, most)]) is none
  expect read_summary(2, [one, class_json(most, 0, 0, 0)]) is none
}

test "damaged bytes are rejected, or read as a summary that members could make" {
  var saved = bytes.encode(summary_of([0, 1, 1, 2, 3, 5, 8, 8, 13], max_classes: 4))
  at = each(0..saved.size)
  expect bytes.try_decode<Summary>(saved[..at]) is none
  saved[at] ^= each(1, 2, 4, 16, 128)
  summary = bytes.try_decode<Summary>(saved) else return
  expect summary.classes().size <= summary.max_classes
  for (count, sum, smallest, largest) in rows(summary) {
    others = i128(count) - 1
    expect others >= 0 and 0 <= smallest <= largest
    expect largest + others * smallest <= sum <= smallest + others * largest
  }
}

type Shift = Int where 0 <= it <= 48
type Sample = List<u8> where 1 <= it.size <= 12

// Doubling a population leaves its Gini coefficient alone, so the model can judge a huge one.
test "the bounds hold right up to a refusal" (sample: Sample, shift: Shift, limit: SmallLimit) {
  amounts = sample.map(amount => Int(amount) << shift)
  var summary = summary_of(amounts, limit), copies = 1
  loop {
    summary.merge(copy summary) catch _ { break }
    copies *= 2
  }

  expect max(summary.count, summary.total) > Int.max_value() / 2
  held = summary.held_by_top(copies)
  expect held.low <= copies * model.held_by_top(amounts, 1) <= held.high
  half = summary.fewest_for_half()
  expect half.low <= copies * model.fewest_for_half(amounts)
  expect half.high > copies * (model.fewest_for_half(amounts) - 1)
  gini = summary.gini() else return
  expect gini.low_numerator
    <= model.pair_differences(amounts) * copies * copies
    <= gini.high_numerator
}

// Every population that could have made the summary's classes, found by trying them all.
fn possible_populations(summary: Summary) -> List<List<Int>> {
  var populations: List<List<Int>> = [[]]
  for (count, sum, smallest, largest) in rows(summary) {
    groups = model.groups_with(count, sum, smallest, largest)
    populations = populations.flat_map(others => groups.map(group => others + group))
  }

  populations
}

test "the real members can be dealt into exactly the classes" (seed: u32) {
  var rng = random.new(seed)
  amounts = List.filled_by(10, _ => rng.below(7))
  var summary = summary_of(amounts[..5], 1 + rng.below(5))
  summary.merge(summary_of(amounts[5..], 1 + rng.below(5)))
  expect possible_populations(summary).any(possible => possible.sorted() == amounts.sorted())
  expect summary.classes().map(class => Int(class.largest)).is_sorted()
}

fn range_of(values: [Int]) -> Bounds {
  rising = values.sorted()
  Bounds { low: rising[0], high: rising[rising.size - 1] }
}

test "the bounds are the least and the most that the classes allow" (seed: u32) {
  var rng = random.new(seed), summary = Summary.new(1 + rng.below(4))
  for _ in 0..2 {
    summary.merge(summary_of(List.filled_by(5, _ => rng.below(7)), 1 + rng.below(3)))
  }

  possible = possible_populations(summary)
  for members in 0..=11 {
    held = range_of(possible.map(amounts => model.held_by_top(amounts, members)))
    expect summary.held_by_top(members) == held
    share = summary.share_of_top(members) else continue
    expect share.low_numerator == held.low and share.high_numerator == held.high
  }

  expect summary.fewest_for_half()
    == range_of(possible.map(amounts => model.fewest_for_half(amounts)))
  gini = summary.gini() else return
  differences = range_of(possible.map(amounts => Int(model.pair_differences(amounts))))
  expect gini.low_numerator == differences.low and gini.high_numerator == differences.high
}

fn between(low: Int, high: Int) -> Bounds { Bounds { low, high } }
fn exactly(truth: Int) -> Bounds { between(truth, truth) }

fn ten_members() -> Summary {
  summary_of([500, 120, 80, 9_000, 300, 0, 250, 7_000, 2_450, 300])
}

fn one_class() -> Summary { summary_of([10, 20, 30, 40, 50, 100], max_classes: 1) }

fn two_overlapping_classes() -> Summary {
  var summary = Summary.new(2)
  summary.merge(summary_of([0, 2, 8, 10], max_classes: 1))
  summary.merge(summary_of([4, 9, 13, 20], max_classes: 1))
  summary
}

// As many members as there can be, with 1 each.
fn largest_crowd() -> Summary {
  var summary = Summary.new()
  for doublings in 0..63 { summary.merge(crowd(1, doublings)) }
  summary
}

// A summary that's small enough for `possible_populations`. Its classes often overlap.
fn small_summary(seed: u32) -> Summary {
  var rng = random.new(seed), summary = Summary.new(1 + rng.below(4))
  for _ in 0..2 {
    least = rng.below(3)
    shard = List.filled_by(2 + rng.below(4), _ => least + rng.below(6))
    summary.merge(summary_of(shard, 1 + rng.below(3)))
  }

  summary
}

test "a curve answers for any top group, from nobody to more than everybody" {
  groups: List<Count> = [0, 1, 2, 3, 4, 5, 6, 7, Int.max_value()]
  lower = one_class().lower_curve()
  upper = one_class().upper_curve()
  expect groups.map(top => lower.held_by_top(top)) == [0, 100, 135, 170, 205, 240, 250, 250, 250]
  expect groups.map(top => upper.held_by_top(top)) == [0, 100, 200, 220, 230, 240, 250, 250, 250]
  for empty in [Summary.new().lower_curve(), Summary.new().upper_curve()] {
    expect groups.all(top => empty.held_by_top(top) == 0)
  }
}

test "the fewest who hold a fraction of the total" {
  expect ten_members().fewest_for(Fraction(4, 5)) == exactly(2)
  expect ten_members().fewest_for(Fraction(801, 1_000)) == exactly(3)
  expect ten_members().fewest_for(Fraction(1, 1)) == exactly(9)
  expect ten_members().fewest_for(Fraction(0, 1)) == exactly(0)
  expect one_class().fewest_for(Fraction(4, 5)) == between(2, 4)
  expect two_overlapping_classes().fewest_for(Fraction(1, 1)) == between(6, 7)
  expect summary_of(List.filled(each(0, 3), 0)).fewest_for(Fraction(1, 1)) == exactly(0)
}

test "a fraction is used exactly, at the largest total and terms" {
  most = Int.max_value()
  summary = largest_crowd()
  expect summary.fewest_for(Fraction(4, 5)) == exactly(7_378_697_629_483_820_646)
  expect summary.fewest_for(Fraction(most - 1, most)) == exactly(most - 1)
  expect summary.fewest_for(Fraction(most - 2, most - 1)) == exactly(most - 1)
  expect summary.fewest_for(Fraction(1, most - 1)) == exactly(2)
  expect summary.fewest_for(Fraction(most, most)) == exactly(most)
}

test "a fraction that's outside 0 to 1, or of less than 1, is refused with its reason" {
  summary = summary_of(List.filled(each(0, 3), 5))
  (refused, reason) = each(
    (Fraction(3, 2), "the fraction 3 in 2 is outside 0 to 1"),
    (Fraction(-1, 2), "the fraction -1 in 2 is outside 0 to 1"),
    (Fraction(0, 0), "the fraction 0 in 0 has a second number under 1"),
    (Fraction(-1, -2), "the fraction -1 in -2 has a second number under 1"),
  )

  expect (("{summary.fewest_for(refused)}") catch refusal { "{refusal}" }) == reason
  expect refusal_of_cuts(summary, [refused]) == reason
}

test "the fewest for a fraction are within their bounds" (
  steps: FewSteps,
  limit: SmallLimit,
  part: u8,
) {
  (summary, amounts) = after_steps(steps, limit)
  fewest = summary.fewest_for(Fraction(part, 255))
  expect fewest.low <= model.fewest_for(amounts, part, 255) <= fewest.high
  expect summary.fewest_for(Fraction(1, 2)) == summary.fewest_for_half()
}

test "the bounds on the fewest for a fraction are what the classes allow" (seed: u32) {
  summary = small_summary(seed)
  possible = possible_populations(summary)
  for sevenths in 0..=7 {
    expect summary.fewest_for(Fraction(sevenths, 7))
      == range_of(possible.map(amounts => model.fewest_for(amounts, sevenths, 7)))
  }
}

fn expect_share(share: RatioBounds?, held: Bounds, total: Int) {
  expect (share is none) == (total == 0)
  ratio = share else return
  expect ratio.low_numerator == held.low and ratio.high_numerator == held.high
  expect ratio.denominator == total
}

fn expect_group(summary: Summary, least: Int, members: Bounds, held: Bounds) {
  group = summary.with_at_least(least)
  expect group.members == members and group.held == held
  expect_share(group.share, held, summary.total)
}

test "how many have at least an amount, and what they hold" {
  expect_group(ten_members(), 300, exactly(6), exactly(19_550))
  expect_group(ten_members(), 301, exactly(4), exactly(18_950))
  expect_group(ten_members(), 9_001, exactly(0), exactly(0))
  expect_group(one_class(), 30, between(2, 5), between(153, 240))
  expect_group(one_class(), 50, between(1, 3), between(100, 220))
  expect_group(two_overlapping_classes(), 8, between(3, 5), between(45, 62))
}

test "everyone has at least 0, or any negative amount" {
  least = each(0, -5, Int.min_value())
  expect_group(ten_members(), least, exactly(10), exactly(20_000))
  expect_group(summary_of([0, 0, 0]), least, exactly(3), exactly(0))
  expect_group(Summary.new(), least, exactly(0), exactly(0))
}

// One class with the largest count and total, whose amounts run from 0 to `largest`.
fn largest_class(largest: Int) -> Summary {
  most = Int.max_value()
  read_summary(1, [class_json(most, most, 0, largest)]) else panic("it's a possible summary")
}

test "those with at least an amount are counted in the largest classes" {
  most = Int.max_value()
  half = most / 2
  expect_group(largest_class(half), 1, between(3, half + 2), exactly(most))
  expect_group(largest_class(half), half, between(1, 2), between(half, most - 1))
  expect_group(largest_class(2), 2, between(1, half), between(2, most - 1))
  expect_group(largest_class(most), most, exactly(1), exactly(most))
}

test "those with at least an amount are within their bounds" (steps: FewSteps, limit: SmallLimit) {
  (summary, amounts) = after_steps(steps, limit)
  for least in Set.of(amounts.flat_map(amount => [amount, amount + 1])) {
    group = summary.with_at_least(least)
    truth = model.with_at_least(amounts, least)
    expect group.members.low <= truth.size <= group.members.high
    expect group.held.low <= truth.sum() <= group.held.high
  }
}

test "the bounds on those with at least an amount are what the classes allow" (seed: u32) {
  summary = small_summary(seed)
  possible = possible_populations(summary)
  for least in -1..=8 {
    groups = possible.map(amounts => model.with_at_least(amounts, least))
    members = range_of(groups.map(group => Int(group.size)))
    expect_group(summary, least, members, range_of(groups.map(group => group.sum())))
  }
}

fn amounts_by_rank(summary: Summary) -> Text {
  bounds = List.filled_by(summary.count, above => summary.amount_at(above + 1))
  bounds.map(amount => amount?.text() else "none").join(", ")
}

test "the amount at each rank" {
  expect amounts_by_rank(ten_members()) == "9000, 7000, 2450, 500, 300, 300, 250, 120, 80, 0"
  expect amounts_by_rank(one_class()) == "100, 35 to 100, 14 to 60, 10 to 43, 10 to 35, 10"
  expect amounts_by_rank(two_overlapping_classes())
    == "20, 11 to 18, 10 to 11, 5 to 10, 4 to 10, 4 to 5, 0 to 4, 0"
}

test "there's no amount at a rank that nobody has" {
  expect ten_members().amount_at(each(Int.min_value(), -1, 0, 11, Int.max_value())) is none
  expect Summary.new().amount_at(1) is none
}

test "the largest ranks and amounts are found" {
  most = Int.max_value()
  expect summary_of([0, most]).amount_at(1) == exactly(most)
  expect largest_crowd().amount_at(most) == exactly(1)
  expect largest_class(most / 2).amount_at(2) == between(1, most / 2)
  expect largest_class(most / 2).amount_at(3) == between(1, 1 << 61)
  expect largest_class(2).amount_at(most - 1) == between(0, 1)
}

test "the amount at a rank is within its bounds" (steps: FewSteps, limit: SmallLimit) {
  (summary, amounts) = after_steps(steps, limit)
  for above, truth in amounts.sorted().reversed() {
    expect summary.amount_at(above + 1) is some(amount) and amount.low <= truth <= amount.high
  }
}

test "the bounds on the amount at a rank are what the classes allow" (seed: u32) {
  summary = small_summary(seed)
  possible = possible_populations(summary)
  for rank in 1..=summary.count {
    expect summary.amount_at(rank)
      == range_of(possible.map(amounts => model.amount_at(amounts, rank)))
  }
}

fn cuts_of(terms: [(Int, Int)]) -> List<Fraction> {
  terms.map(((part, whole)) => Fraction(part, whole))
}

// Each tier's members, holding, running holding and entry amount.
fn lines_of(tier_table: [Tier]) -> List<Text> {
  tier_table.map(tier => {
    entry = tier.entry_amount?.text() else "none"
    "{tier.members} | {tier.held} | {tier.running_held} | {entry}"
  })
}

test "an exact table, with an empty tier and a cut between equal amounts" {
  found = ten_members().tier_table(cuts_of([(1, 100), (1, 10), (1, 4), (1, 2)]))
  expect lines_of(found) == [
    "1 | 9000 | 9000 | 9000",
    "0 | 0 | 9000 | none",
    "2 | 9450 | 18450 | 2450",
    "2 | 800 | 19250 | 300",
    "5 | 750 | 20000 | 0",
  ]

  expect found[1].share?.percent() == "0.0%" and found[2].share?.percent(2) == "47.25%"
  expect found[2].share?.low() == 0.4725 and found[2].running_share?.percent(2) == "92.25%"
}

test "the table of one class" {
  expect lines_of(one_class().tier_table(cuts_of([(1, 3), (2, 3)]))) == [
    "2 | 135 to 200 | 135 to 200 | 35 to 100",
    "2 | 20 to 95 | 205 to 230 | 10 to 43",
    "2 | 20 to 45 | 250 | 10",
  ]
}

test "the table of classes that overlap" {
  expect lines_of(two_overlapping_classes().tier_table(cuts_of([(1, 2), (5, 8)]))) == [
    "4 | 52 to 58 | 52 to 58 | 5 to 10",
    "1 | 4 to 10 | 57 to 62 | 4 to 10",
    "3 | 4 to 9 | 66 | 0",
  ]
}

test "a table can give each member of classes that overlap a tier" {
  found = two_overlapping_classes().tier_table(List.filled_by(7, at => Fraction(at + 1, 8)))
  expect found.all(tier => tier.members == 1 and tier.entry_amount == tier.held)
  expect found.map(tier => tier.held.text()).join(", ")
    == "20, 11 to 18, 10 to 11, 5 to 10, 4 to 10, 4 to 5, 0 to 4, 0"
}

test "no cuts give one tier of everybody" {
  expect lines_of(one_class().tier_table([])) == ["6 | 250 | 250 | 10"]
  expect lines_of(Summary.new().tier_table([])) == ["0 | 0 | 0 | none"]
}

test "a total of 0 has a table, but no shares" {
  zeros = summary_of([0, 0, 0]).tier_table([Fraction(1, 2)])
  nobody = Summary.new().tier_table([Fraction(1, 2)])
  expect lines_of(zeros) == ["2 | 0 | 0 | 0", "1 | 0 | 0 | 0"]
  expect lines_of(nobody) == ["0 | 0 | 0 | none", "0 | 0 | 0 | none"]
  expect (zeros + nobody).all(tier => tier.share is none and tier.running_share is none)
}

fn refusal_of_cuts(summary: Summary, cuts: [Fraction]) -> Text? {
  _ = summary.tier_table(cuts) catch refusal { return "{refusal}" }
  none
}

test "cuts are refused unless they rise strictly, above 0 and below 1" {
  summary = summary_of(List.filled(each(0, 3), 5))
  expect refusal_of_cuts(summary, cuts_of([(1, 2), (2, 4)]))
    == "the cut 2 in 4 isn't above the one before it"
  expect refusal_of_cuts(summary, cuts_of([(1, 2), (1, 10)]))
    == "the cut 1 in 10 isn't above the one before it"
  expect refusal_of_cuts(summary, [Fraction(0, 1)]) == "the cut 0 in 1 isn't above 0 and below 1"
  expect refusal_of_cuts(summary, [Fraction(1, 1)]) == "the cut 1 in 1 isn't above 0 and below 1"
  expect refusal_of_cuts(summary, cuts_of([(1, 2), (7, 7), (1, 0)]))
    == "the cut 7 in 7 isn't above 0 and below 1"
}

test "cuts are used exactly, at the largest count and terms" {
  most = Int.max_value()
  found = largest_crowd().tier_table(cuts_of([(1, 3), (most - 1, most)]))
  expect found.map(tier => Int(tier.members))
    == [3_074_457_345_618_258_603, 6_148_914_691_236_517_203, 1]
  expect found.all(tier => tier.held == exactly(tier.members) and tier.entry_amount == exactly(1))

  // No float could tell these two apart.
  close = cuts_of([(most - 2, most - 1), (most - 1, most)])
  expect largest_crowd().tier_table(close).map(tier => Int(tier.members)) == [most - 1, 0, 1]
  expect largest_crowd().tier_table(close.reversed()) fails :cut_not_rising(_)
}

test "a tier's members times its first amount may be more than any total" {
  most = Int.max_value()
  expect largest_class(most).tier_table([Fraction(1, 2)]).map(tier => tier.held)
    == [exactly(most), exactly(0)]
}

// The cuts are the twelfths whose bits are set.
fn twelfths(bits: u16) -> List<(Int, Int)> {
  List.filled_by(11, at => (at + 1, 12)).filter(((part, _)) => (Int(bits) >> (part - 1)) % 2 == 1)
}

test "the real tiers are within their bounds" (steps: FewSteps, limit: SmallLimit, cuts: u16) {
  (summary, amounts) = after_steps(steps, limit)
  found = summary.tier_table(cuts_of(twelfths(cuts)))
  real = model.tiers(amounts, twelfths(cuts))
  expect found.map(tier => Int(tier.members)) == real.map(tier => Int(tier.size))
  var members = 0
  for at, tier in found {
    expect tier.held.low <= real[at].sum() <= tier.held.high
    expect_share(tier.share, tier.held, amounts.sum())
    members += tier.members
    expect tier.running_held == summary.held_by_top(members)
    expect tier.running_share == summary.share_of_top(members)
    if real[at].last() is some(truth) {
      expect tier.entry_amount is some(entry) and entry.low <= truth <= entry.high
    } else {
      expect tier.entry_amount is none and tier.held == exactly(0)
    }
  }
}

// Each class is merged in whole, so they overlap, nest and tie in every way.
test "a table's entry amounts are just what asking for their ranks gives" (seed: u32) {
  var rng = random.new(seed), summary = Summary.new()
  for _ in 0..1 + rng.below(30) {
    least = rng.below(40)
    width = 1 << rng.below(6)
    summary.merge(summary_of(List.filled_by(1 + rng.below(5), _ => least + rng.below(width)), 1))
  }

  cuts = List.filled_by(summary.count - 1, above => Fraction(above + 1, summary.count))
  for above, tier in summary.tier_table(cuts) {
    expect tier.entry_amount == summary.amount_at(above + 1) and tier.entry_amount == tier.held
  }
}

test "a tier's bounds are what the classes allow, or within the limits for a middle one" (
  seed: u32,
  cuts: u16,
) {
  summary = small_summary(seed)
  tables = possible_populations(summary).map(amounts => model.tiers(amounts, twelfths(cuts)))
  var above = 0
  for at, tier in summary.tier_table(cuts_of(twelfths(cuts))) {
    if tier.members == 0 { continue }
    possible = tables.map(real => copy real[at])
    held = range_of(possible.map(amounts => amounts.sum()))
    first = range_of(possible.map(amounts => amounts[0]))
    entry = range_of(possible.map(amounts => amounts[tier.members - 1]))
    expect tier.entry_amount == entry
    if above == 0 or above + tier.members == summary.count { expect tier.held == held }

    without = summary.held_by_top(above)
    least = max(tier.running_held.low - without.high, tier.members * entry.low)
    most = min(tier.running_held.high - without.low, tier.members * first.high)
    expect least <= tier.held.low <= held.low and held.high <= tier.held.high <= most
    above += tier.members
  }
}

test "making room keeps those who have nothing apart" {
  summary = summary_of([0, 0, 0, 0, 1, 2, 50, 100], max_classes: 4)
  expect rows(summary) == [(4, 0, 0, 0), (3, 53, 1, 50), (1, 100, 100, 100)]
}

test "two classes are enough to count the payers" {
  summary = summary_of([5, 9, 7, 0, 0, 6], max_classes: 2)
  expect rows(summary) == [(2, 0, 0, 0), (4, 27, 5, 9)]
  expect_group(summary, 1, exactly(4), exactly(27))
  expect summary.fewest_for(Fraction(1, 1)) == exactly(4)
  expect amounts_by_rank(summary) == "9, 7 to 8, 5 to 6, 5, 0, 0"
}

test "a merge puts both sides' members with 0 in one class, even if they were saved" {
  var ours = summary_of([0, 0, 1, 40], 3), theirs = summary_of([0, 3, 90], 3)
  if each(false, true) {
    ours = json.decode<Summary>(json.encode(ours))
    theirs = json.decode<Summary>(json.encode(theirs))
  }

  ours.merge(theirs)
  expect rows(ours) == [(3, 0, 0, 0), (3, 44, 1, 40), (1, 90, 90, 90)]
}

test "no class is set aside if nobody has 0" {
  summary = summary_of([1, 1, 1, 1, 2, 3, 50, 100], max_classes: 4)
  expect rows(summary) == [(6, 9, 1, 3), (2, 150, 50, 100)]
}

test "a saved class that mixes 0 with larger amounts isn't split or set aside" {
  var summary = read_summary(3, [class_json(4, 20, 0, 10)]) else panic("it's a possible summary")
  expect summary.with_at_least(1).members == between(2, 3)
  for amount in [0, 0, 12, 500] { summary.add(amount) }
  expect rows(summary) == [(2, 0, 0, 0), (4, 20, 0, 10), (2, 512, 12, 500)]
  expect summary.with_at_least(1).members == between(4, 5)

  summary.add(5)
  expect rows(summary) == [(2, 0, 0, 0), (5, 25, 0, 10), (2, 512, 12, 500)]
}

test "a limit of one class leaves no place for a class of 0" {
  single = summary_of([0, 4, 0, 6, 10], max_classes: 1)
  expect rows(single) == [(5, 20, 0, 10)]
  var whole = summary_of([0])
  whole.merge(single)
  expect rows(whole) == [(1, 0, 0, 0), (5, 20, 0, 10)]
  expect whole.with_at_least(1).members == between(2, 4)
}

// With so few amounts, many classes have the same extremes, and their order settles the joins.
test "members with 0 don't change how the others are joined" (seed: u32) {
  var rng = random.new(seed), payers = Summary.new(12)
  while payers.classes().size < 12 {
    payers.merge(summary_of(List.filled_by(2 + rng.below(5), _ => 1 + rng.below(4)), 1))
  }

  limit = 2 + rng.below(10)
  var without_zero = Summary.new(limit), with_zero = summary_of([0], limit)
  without_zero.merge(payers)
  with_zero.merge(payers)
  expect rows(with_zero) == [(1, 0, 0, 0)] + rows(without_zero)
}

test "the payers are counted exactly, after any adds and merges with two classes or more" (
  seed: u32,
) {
  var rng = random.new(seed), summary = Summary.new(2 + rng.below(8)), amounts = List<Int>()
  for _ in 0..4 {
    shard = List.filled_by(rng.below(15), _ => rng.below(1 << rng.below(9)))
    if rng.below(2) == 0 {
      summary.merge(summary_of(shard, 2 + rng.below(8)))
    } else {
      for amount in shard { summary.add(amount) }
    }

    amounts.append(shard)
  }

  payers = amounts.count(amount => amount > 0)
  expect_group(summary, 1, exactly(payers), exactly(amounts.sum()))
  expect summary.fewest_for(Fraction(1, 1)) == exactly(payers)
  var above = 0
  for tier in summary.tier_table(cuts_of(twelfths(0x7ff))) {
    expect (tier.held == exactly(0)) == (above >= payers or tier.members == 0)
    above += tier.members
  }
}
