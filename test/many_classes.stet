// Makes room among very many classes. That would take minutes if each join looked at all the
// classes, or at all those that overlap it. It also times their curves and their tier table.
import concentration { Summary }
import random
import ./checks { Miss, check_time, checked_table, corners_of, widest_gap }
import ./summaries { scattered, summary_of }

// A built program has 10 seconds. A script is built without optimizing, and runs beside the others.
const time_limit = 30s

// For many questions to curves that are already built. Even a script is well within it.
const asking_time_limit = 2s

fn timed(name: Str, summarize: fn() -> Summary fails concentration.Refusal) -> Summary {
  start = Clock.monotonic()
  summary = summarize()
  check_time(name, start, time_limit)
  summary
}

fn merged_into_16(large: Summary) -> Summary {
  var summary = Summary.new(16)
  summary.merge(large)
  summary
}

// Asks both curves of the million scattered amounts about the top group at each of their corners.
fn check_corners(summary: Summary) {
  lower = summary.lower_curve()
  upper = summary.upper_curve()
  groups = corners_of(lower, upper).sorted()
  if groups.size != 426_455
      or lower.held_by_top(200_000) != 179_999_947_487
      or upper.held_by_top(200_000) != 179_999_947_529 {
    fail Miss { what: "corners: their number or the top fifth has changed" }
  }

  var shuffled = copy groups, rng = random.new(1)
  rng.shuffle(edit shuffled)
  for (name, order) in [("down", groups), ("up", groups.reversed()), ("shuffled", shuffled)] {
    start = Clock.monotonic()
    widest = widest_gap(lower, upper, order)
    check_time("corners, {name}", start, asking_time_limit)
    if widest != 235 { fail Miss { what: "corners, {name}: {widest} apart" } }
  }
}

// Asks about groups that are drawn from anywhere on a curve, and not just at its corners. Each
// answer has to be on the straight line between the corners around it.
fn check_drawn_groups(name: Str, summary: Summary) {
  var rng = random.new(1)
  for curve in [summary.lower_curve(), summary.upper_curve()] {
    groups = List.filled_by(50_000, _ => rng.below(curve.count))
    start = Clock.monotonic()
    answers = groups.map(members => curve.held_by_top(members))
    check_time(name, start, asking_time_limit)

    points = curve.points()
    for at, members in groups {
      next = points.partition_point(point => point.members <= members)
      (above, below) = (points[next - 1], points[next])
      amount = (below.held - above.held) / (below.members - above.members)
      if answers[at] != above.held + (members - above.members) * amount {
        fail Miss { what: "{name}: top {members}" }
      }
    }
  }
}

// Each of these classes covers most of the range.
fn wide_classes(range: Int) -> Summary {
  var rng = random.new(1), wide = Summary.new(100_000)
  for _ in 0..100_000 {
    wide.merge(summary_of(List.filled_by(6, _ => rng.below(range)), 1))
  }

  wide
}

// Cuts the million scattered amounts into 100 tiers, of which the 1st and the 50th are known.
fn check_percentiles(summary: Summary, amounts: [Int]) {
  _ = checked_table("100 tiers", summary, amounts, 100)
  real = amounts.sorted().reversed().chunks(10_000).map(tier => (tier.sum(), tier[9_999]))
  if real[0] != (9_950_022_918, 990_002) or real[49] != (5_049_995_000, 500_000) {
    fail Miss { what: "100 tiers: the amounts have changed" }
  }
}

fn main() {
  amounts = List.filled_by(1_000_000, scattered)
  many = timed("100,000 classes", () => summary_of(amounts, 100_000))
  if many.total != 499_999_547_508 or many.gini()?.decimal() != "0.3333 to 0.3334" {
    fail Miss { what: "100,000 classes: answers" }
  }

  check_corners(many)
  check_percentiles(many, amounts)

  few = timed(
    "200,000 classes into 16",
    () => merged_into_16(summary_of(List.filled_by(200_000, at => at), 200_000)),
  )
  gini = few.gini() else fail Miss { what: "200,000 classes into 16: no Gini" }
  if (few.classes().size, few.count, few.total) != (9, 200_000, 19_999_900_000)
      or few.classes()[0].largest != 0
      or not (gini.low() <= 0.333335 <= gini.high()) {
    fail Miss { what: "200,000 classes into 16: answers" }
  }

  wide = wide_classes(1_000_000)
  joined = timed("100,000 wide classes into 16", () => merged_into_16(wide))
  if (joined.classes().size, joined.count, joined.total) != (8, wide.count, wide.total) {
    fail Miss { what: "100,000 wide classes into 16: answers" }
  }

  check_drawn_groups("an exact curve", summary_of(amounts, 1_000_000))
  check_drawn_groups("a curve of wide classes", wide)
  check_drawn_groups("a curve of many classes but few corners", wide_classes(10))
}
