// The summaries that the tests ask about: small ones, the largest, and generated ones.
import concentration { Summary }
import json
import random
import /model
import /test/summaries { summary_of }
import ./helpers { rows }

pub fn ten_members() -> Summary {
  summary_of([500, 120, 80, 9_000, 300, 0, 250, 7_000, 2_450, 300])
}

pub fn one_class() -> Summary { summary_of([10, 20, 30, 40, 50, 100], max_classes: 1) }

pub fn two_overlapping_classes() -> Summary {
  var summary = Summary.new(2)
  summary.merge(summary_of([0, 2, 8, 10], max_classes: 1))
  summary.merge(summary_of([4, 9, 13, 20], max_classes: 1))
  summary
}

// A summary of 2^doublings members who each have the amount.
pub fn crowd(amount: Int, doublings: Int) -> Summary {
  var summary = summary_of([amount])
  for _ in 0..doublings { summary.merge(copy summary) }
  summary
}

// As many members as there can be, with 1 each.
pub fn largest_crowd() -> Summary {
  var summary = Summary.new()
  for doublings in 0..63 { summary.merge(crowd(1, doublings)) }
  summary
}

// One class with the largest count and total, whose amounts run from 0 to `largest`.
pub fn largest_class(largest: Int) -> Summary {
  most = Int.max_value()
  read_summary(1, [class_json(most, most, 0, largest)]) else panic("it's a possible summary")
}

pub fn class_json(count: Int, sum: Int, smallest: Int, largest: Int) -> Text {
  "\{\"count\":{count},\"sum\":{sum},\"smallest\":{smallest},\"largest\":{largest}}"
}

pub fn summary_json(max_classes: Int, classes: [Text]) -> Text {
  "\{\"max_classes\":{max_classes},\"classes\":[{classes.join(",")}]}"
}

pub fn read_summary(max_classes: Int, classes: [Text]) -> Summary? {
  json.try_decode<Summary>(summary_json(max_classes, classes))
}

pub type SmallLimit = Int where 1 <= it <= 9
pub type Step = add(u8) | add_large(u32) | merge(List<u8>, SmallLimit)

// The model looks at every two members, so it can't take many.
pub type FewSteps = List<Step> where it.size <= 32

// Takes the steps, and returns the summary with all the amounts that went into it.
pub fn after_steps(steps: [Step], max_classes: SmallLimit) -> (Summary, List<Int>) {
  var summary = Summary.new(max_classes), amounts = List<Int>()
  for step in steps {
    added: List<Int> = match step {
      :add(amount) => [amount]
      :add_large(amount) => [amount]
      :merge(shard, _) => shard.map(amount => Int(amount))
    }

    if step is :merge(_, limit) {
      summary.merge(summary_of(added, limit))
    } else {
      summary.add(added[0])
    }

    amounts.append(added)
    expect summary.classes().size <= max_classes
  }

  (summary, amounts)
}

// A summary that's small enough for `possible_populations`. Its classes often overlap.
pub fn small_summary(seed: u32) -> Summary {
  var rng = random.new(seed), summary = Summary.new(1 + rng.below(4))
  for _ in 0..2 {
    least = rng.below(3)
    shard = List.filled_by(2 + rng.below(4), _ => least + rng.below(6))
    summary.merge(summary_of(shard, 1 + rng.below(3)))
  }

  summary
}

// Every population that could have made the summary's classes, found by trying them all.
pub fn possible_populations(summary: Summary) -> List<List<Int>> {
  var populations: List<List<Int>> = [[]]
  for (count, sum, smallest, largest) in rows(summary) {
    groups = model.groups_with(count, sum, smallest, largest)
    populations = populations.flat_map(others => groups.map(group => others + group))
  }

  populations
}
