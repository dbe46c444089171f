// The checks and measures that the scripts share.
import concentration { Count, Curve, Fraction, Summary, Tier }

// A built program has this long for a table. Even a script is well within it.
const table_time_limit = 10s

// What a script fails with.
pub data Miss { what: Text }

pub Miss is Shown {
  fn text(self) -> Text { @what }
}

pub fn expect_text(name: Str, found: Str, expected: Str) {
  if found != expected { fail Miss { what: "{name}: {found}, and not {expected}" } }
}

pub fn check_time(name: Str, start: MonotonicTime, limit: Duration) {
  elapsed = Clock.monotonic() - start
  Console.print("{name}: in {elapsed}")
  if elapsed > limit { fail Miss { what: "{name}: too slow" } }
}

// The top groups at which either curve bends. The curves are straight between those, so they're
// farthest apart at one.
pub fn corners_of(lower: Curve, upper: Curve) -> List<Count> {
  (lower.points() + upper.points()).map(point => point.members)
}

// The most that the curves differ by, at any of these top groups.
pub fn widest_gap(lower: Curve, upper: Curve, groups: [Count]) -> Int {
  var widest = 0
  for top in groups {
    widest = max(widest, upper.held_by_top(top) - lower.held_by_top(top))
  }

  widest
}

// The most that the bounds on any top group's share are apart.
pub fn widest_share(summary: Summary) -> F64 {
  lower = summary.lower_curve()
  upper = summary.upper_curve()
  F64(widest_gap(lower, upper, corners_of(lower, upper))) / F64(summary.total)
}

// Returns a table of equal tiers, if it comes in time and holds what sorting everyone gives.
pub fn checked_table(name: Str, summary: Summary, amounts: [Int], size: Size) -> List<Tier> {
  start = Clock.monotonic()
  tiers = summary.tier_table(List.filled_by(size - 1, at => Fraction(at + 1, size)))
  check_time(name, start, table_time_limit)
  if tiers.size != size { fail Miss { what: "{name}: {tiers.size} tiers" } }

  ranked = amounts.sorted().reversed()
  for at, tier in tiers {
    real = ranked[(ranked.size * at).ceil_div(size)..(ranked.size * (at + 1)).ceil_div(size)]
    entry = tier.entry_amount else fail Miss { what: "{name}: tier {at + 1} is empty" }
    if tier.members != real.size
        or not (tier.held.low <= real.sum() <= tier.held.high)
        or not (entry.low <= real[real.size - 1] <= entry.high) {
      fail Miss { what: "{name}: tier {at + 1} misses the truth" }
    }
  }

  tiers
}
