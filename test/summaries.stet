// Made-up populations, and ways to summarize them, which the scripts and the tests share.
import concentration { ClassLimit, Summary }

// Goes through nearly all the numbers up to a million, in a scattered order.
pub fn scattered(at: Int) -> Int { at * 7_919 % 1_000_003 }

pub fn heavy_tailed(at: Int) -> Int { 1_000_000_000 / (scattered(at) + 10) }

// Only 4 members in 10 have anything.
pub fn mostly_zero(at: Int) -> Int {
  if at % 10 < 6 { 0 } else { 1 + scattered(at) }
}

pub fn summary_of(amounts: [Int], max_classes: ClassLimit = 256) -> Summary {
  var summary = Summary.new(max_classes)
  for amount in amounts { summary.add(amount) }
  summary
}

// Summarizes a thousand members at a time, and merges each of those into the whole.
pub fn merged_in_turn(amounts: [Int]) -> Summary {
  var summary = Summary.new()
  for shard in amounts.chunks(1_000) { summary.merge(summary_of(shard)) }
  summary
}

// Summarizes up to a thousand members at a time, and merges those in pairs, and the pairs in pairs.
pub fn merged_in_pairs(amounts: [Int]) -> Summary {
  decreases amounts.size

  if amounts.size <= 1_000 { return summary_of(amounts) }
  var summary = merged_in_pairs(amounts[..amounts.size / 2])
  summary.merge(merged_in_pairs(amounts[amounts.size / 2..]))
  summary
}
