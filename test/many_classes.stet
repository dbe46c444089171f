// Makes room among very many classes. That would take minutes if each join looked at all the
// classes, or at all those that overlap it. It also times their curves and their tier table.
import concentration { ClassLimit, Fraction, Summary }
import random

// A built program has 10 seconds. A script is built without optimizing, and runs beside the others.
const time_limit = 30s

// For many questions to curves that are already built. Even a script is well within it.
const asking_time_limit = 2s

data Miss { what: Text }

Miss is Shown {
  fn text(self) -> Text { @what }
}

fn summary_of(amounts: [Int], max_classes: ClassLimit) -> Summary {
  var summary = Summary.new(max_classes)
  for amount in amounts { summary.add(amount) }
  summary
}

fn timed(name: Str, summarize: fn() -> Summary fails concentration.Refusal) -> Summary {
  start = Clock.monotonic()
  summary = summarize()
  check_time(name, start)
  summary
}

fn check_time(name: Str, start: MonotonicTime) {
  elapsed = Clock.monotonic() - start
  Console.print("{name}: in {elapsed}")
  if elapsed > time_limit { fail Miss { what: "{name}: too slow" } }
}

fn merged_into_16(large: Summary) -> Summary {
  var summary = Summary.new(16)
  summary.merge(large)
  summary
}

// Asks both curves about the top group at each of their corners.
fn check_corners(summary: Summary) {
  lower = summary.lower_curve()
  upper = summary.upper_curve()
  groups = (lower.points() + upper.points()).map(point => point.members).sorted()
  if groups.size != 426_455
      or lower.held_by_top(200_000) != 179_999_947_487
      or upper.held_by_top(200_000) != 179_999_947_529 {
    fail Miss { what: "corners: not the owner's case" }
  }

  var shuffled = copy groups, rng = random.new(1)
  rng.shuffle(edit shuffled)
  for (name, order) in [("down", groups), ("up", groups.reversed()), ("shuffled", shuffled)] {
    start = Clock.monotonic()
    var widest = 0
    for members in order {
      widest = max(widest, upper.held_by_top(members) - lower.held_by_top(members))
      if Clock.monotonic() - start > asking_time_limit {
        fail Miss { what: "corners, {name}: too slow" }
      }
    }

    Console.print("corners, {name}: in {Clock.monotonic() - start}")
    if widest != 235 { fail Miss { what: "corners, {name}: {widest} apart" } }
  }
}

// Asks about groups that are drawn from anywhere on a curve, and not just at its corners. Each
// answer has to be on the straight line between the corners around it.
fn check_drawn_groups(name: Str, summary: Summary) {
  var rng = random.new(1)
  for curve in [summary.lower_curve(), summary.upper_curve()] {
    groups = List.filled_by(50_000, _ => rng.below(curve.count))
    start = Clock.monotonic()
    answers = groups.map(members => curve.held_by_top(members))
    if Clock.monotonic() - start > asking_time_limit { fail Miss { what: "{name}: too slow" } }

    points = curve.points()
    for at, members in groups {
      next = points.partition_point(point => point.members <= members)
      (above, below) = (points[next - 1], points[next])
      amount = (below.held - above.held) / (below.members - above.members)
      if answers[at] != above.held + (members - above.members) * amount {
        fail Miss { what: "{name}: top {members}" }
      }
    }
  }
}

// Each of these classes covers most of the range.
fn wide_classes(range: Int) -> Summary {
  var rng = random.new(1), wide = Summary.new(100_000)
  for _ in 0..100_000 {
    wide.merge(summary_of(List.filled_by(6, _ => rng.below(range)), 1))
  }

  wide
}

fn check_percentiles(summary: Summary, ranked: [Int]) {
  start = Clock.monotonic()
  tiers = summary.tier_table(List.filled_by(99, at => Fraction(at + 1, 100)))
  check_time("100 tiers", start)

  real = ranked.chunks(10_000).map(amounts => (amounts.sum(), amounts[9_999]))
  if tiers.size != 100
      or real[0] != (9_950_022_918, 990_002)
      or real[49] != (5_049_995_000, 500_000) {
    fail Miss { what: "100 tiers: not the owner's case" }
  }

  for at, tier in tiers {
    (held, last) = real[at]
    entry = tier.entry_amount else fail Miss { what: "tier {at + 1} is empty" }
    if tier.members != 10_000
        or not (tier.held.low <= held <= tier.held.high)
        or not (entry.low <= last <= entry.high) {
      fail Miss { what: "tier {at + 1} misses the truth" }
    }
  }
}

fn main() {
  scattered = List.filled_by(1_000_000, at => at * 7_919 % 1_000_003)
  many = timed("100,000 classes", () => summary_of(scattered, 100_000))
  if many.total != 499_999_547_508 or many.gini()?.decimal() != "0.3333 to 0.3334" {
    fail Miss { what: "100,000 classes: answers" }
  }

  check_corners(many)
  check_percentiles(many, scattered.sorted().reversed())

  few = timed(
    "200,000 classes into 16",
    () => merged_into_16(summary_of(List.filled_by(200_000, at => at), 200_000)),
  )
  gini = few.gini() else fail Miss { what: "200,000 classes into 16: no Gini" }
  if (few.classes().size, few.count, few.total) != (9, 200_000, 19_999_900_000)
      or few.classes()[0].largest != 0
      or not (gini.low() <= 0.333335 <= gini.high()) {
    fail Miss { what: "200,000 classes into 16: answers" }
  }

  wide = wide_classes(1_000_000)
  joined = timed("100,000 wide classes into 16", () => merged_into_16(wide))
  if (joined.classes().size, joined.count, joined.total) != (8, wide.count, wide.total) {
    fail Miss { what: "100,000 wide classes into 16: answers" }
  }

  check_drawn_groups("an exact curve", summary_of(scattered, 1_000_000))
  check_drawn_groups("a curve of wide classes", wide)
  check_drawn_groups("a curve of many classes but few corners", wide_classes(10))
}
