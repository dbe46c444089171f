// Short ways to write what the tests expect, and to read what a summary answers.
import concentration { Bounds, Fraction, RatioBounds, Summary, Tier }

pub fn between(low: Int, high: Int) -> Bounds { Bounds { low, high } }
pub fn exactly(truth: Int) -> Bounds { between(truth, truth) }

pub fn range_of(values: [Int]) -> Bounds {
  rising = values.sorted()
  Bounds { low: rising[0], high: rising[rising.size - 1] }
}

// Each class's count, sum, smallest amount and largest amount.
pub fn rows(summary: Summary) -> List<(Int, Int, Int, Int)> {
  summary.classes().map(class => (class.count, class.sum, class.smallest, class.largest))
}

pub fn amounts_by_rank(summary: Summary) -> Text {
  bounds = List.filled_by(summary.count, above => summary.amount_at(above + 1))
  bounds.map(amount => amount?.text() else "none").join(", ")
}

// Each tier's members, holding, running holding and entry amount.
pub fn lines_of(tier_table: [Tier]) -> List<Text> {
  tier_table.map(tier => {
    entry = tier.entry_amount?.text() else "none"
    "{tier.members} | {tier.held} | {tier.running_held} | {entry}"
  })
}

pub fn cuts_of(terms: [(Int, Int)]) -> List<Fraction> {
  terms.map(((part, whole)) => Fraction(part, whole))
}

// The cuts are the twelfths whose bits are set.
pub fn twelfths(bits: u16) -> List<(Int, Int)> {
  List.filled_by(11, at => (at + 1, 12)).filter(((part, _)) => (Int(bits) >> (part - 1)) % 2 == 1)
}

pub fn refusal_of_cuts(summary: Summary, cuts: [Fraction]) -> Text? {
  _ = summary.tier_table(cuts) catch refusal { return "{refusal}" }
  none
}

pub fn expect_share(share: RatioBounds?, held: Bounds, total: Int) {
  expect (share is none) == (total == 0)
  ratio = share else return
  expect ratio.low_numerator == held.low and ratio.high_numerator == held.high
  expect ratio.denominator == total
}

pub fn expect_group(summary: Summary, least: Int, members: Bounds, held: Bounds) {
  group = summary.with_at_least(least)
  expect group.members == members and group.held == held
  expect_share(group.share, held, summary.total)
}
