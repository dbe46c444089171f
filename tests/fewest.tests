// The fewest members who hold a fraction of the total.
import concentration { Fraction }
import /model
import /test/summaries { summary_of }
import ./helpers { between, exactly, range_of, refusal_of_cuts }
import ./samples {
  FewSteps, SmallLimit, after_steps, largest_crowd, one_class, possible_populations, small_summary,
  ten_members, two_overlapping_classes,
}

test "the fewest who hold a fraction of the total" {
  expect ten_members().fewest_for(Fraction(4, 5)) == exactly(2)
  expect ten_members().fewest_for(Fraction(801, 1_000)) == exactly(3)
  expect ten_members().fewest_for(Fraction(1, 1)) == exactly(9)
  expect ten_members().fewest_for(Fraction(0, 1)) == exactly(0)
  expect one_class().fewest_for(Fraction(4, 5)) == between(2, 4)
  expect two_overlapping_classes().fewest_for(Fraction(1, 1)) == between(6, 7)
  expect summary_of(List.filled(each(0, 3), 0)).fewest_for(Fraction(1, 1)) == exactly(0)
}

test "half of an odd total takes the same members, however it's asked for" {
  summary = summary_of([1, 3, 4, 6, 7, 10], max_classes: 1)
  expect summary.total == 31 and summary.fewest_for_half() == between(2, 3)
  expect summary.fewest_for(each(Fraction(1, 2), Fraction(50, 100))) == between(2, 3)
}

test "a fraction is used exactly, at the largest total and terms" {
  most = Int.max_value()
  summary = largest_crowd()
  expect summary.fewest_for(Fraction(4, 5)) == exactly(7_378_697_629_483_820_646)
  expect summary.fewest_for(Fraction(most - 1, most)) == exactly(most - 1)
  expect summary.fewest_for(Fraction(most - 2, most - 1)) == exactly(most - 1)
  expect summary.fewest_for(Fraction(1, most - 1)) == exactly(2)
  expect summary.fewest_for(Fraction(most, most)) == exactly(most)
}

test "a fraction that's outside 0 to 1, or of less than 1, is refused with its reason" {
  summary = summary_of(List.filled(each(0, 3), 5))
  (refused, reason) = each(
    (Fraction(3, 2), "the fraction 3 in 2 is outside 0 to 1"),
    (Fraction(-1, 2), "the fraction -1 in 2 is outside 0 to 1"),
    (Fraction(0, 0), "the fraction 0 in 0 has a second number under 1"),
    (Fraction(-1, -2), "the fraction -1 in -2 has a second number under 1"),
  )

  expect (("{summary.fewest_for(refused)}") catch refusal { "{refusal}" }) == reason
  expect refusal_of_cuts(summary, [refused]) == reason
}

test "the fewest for a fraction are within their bounds" (
  steps: FewSteps,
  limit: SmallLimit,
  part: u8,
) {
  (summary, amounts) = after_steps(steps, limit)
  fewest = summary.fewest_for(Fraction(part, 255))
  expect fewest.low <= model.fewest_for(amounts, part, 255) <= fewest.high
  expect summary.fewest_for(Fraction(1, 2)) == summary.fewest_for_half()
}

test "the bounds on the fewest for a fraction are what the classes allow" (seed: u32) {
  summary = small_summary(seed)
  possible = possible_populations(summary)
  for sevenths in 0..=7 {
    expect summary.fewest_for(Fraction(sevenths, 7))
      == range_of(possible.map(amounts => model.fewest_for(amounts, sevenths, 7)))
  }
}
