// Three shops each summarize what their customers spent. Head office merges what they send, and
// checks the saying that a fifth of the customers bring in most of the revenue.
import concentration { Fraction, Summary }
import json
import random
import unicode

// Returns a shop's summary as JSON. Most of its made-up customers spend a little, and a few a lot.
fn shop_report(seed: u64, customers: Int, least_cents: Int) -> Text {
  var rng = random.new(seed), summary = Summary.new()
  for _ in 0..customers {
    summary.add(least_cents * 1_000_000 / (rng.below(1_000_000) + 2_000))
  }

  json.encode(summary)
}

fn tier_report(customers: Summary) -> Text {
  names = ["top 1%", "next 9%", "next 40%", "bottom half"]
  var rows: List<List<Text>> = [["Tier", "Customers", "Spent", "Share", "Running share", "Entry"]]
  for at, tier in customers.tier_table([Fraction(1, 100), Fraction(1, 10), Fraction(1, 2)]) {
    rows.push([
      names[at],
      "{tier.members}",
      tier.held.text(),
      tier.share?.percent() else "-",
      tier.running_share?.percent() else "-",
      tier.entry_amount?.text() else "-",
    ])
  }

  unicode.format_table(rows, [:left, :right])
}

fn main() {
  var everyone = Summary.new()
  for report in [
    shop_report(1, 9_000, 500),
    shop_report(2, 4_000, 1_200),
    shop_report(3, 2_000, 90),
  ] {
    everyone.merge(json.decode<Summary>(report))
  }

  Console.print(
    "{everyone.count} customers spent {everyone.total} cents, kept as {everyone.classes().size} classes."
  )
  for percent in [1, 5, 20, 50] {
    share = everyone.share_of_top(everyone.count * percent / 100) else continue
    Console.print("The top {percent}% spent {share.percent()} of it.")
  }

  Console.print("The top {everyone.fewest_for_half()} customers make up half.")
  if everyone.gini() is some(gini) { Console.print("The Gini coefficient is {gini}.") }

  Console.print("\n{tier_report(everyone)}")
  Console.print("The top {everyone.fewest_for(Fraction(4, 5))} customers make up 80%.")
  Console.print("{everyone.with_at_least(1_000).members} customers spent at least 1000 cents.")
}
