// Writing a summary as JSON or bytes, and reading it back.
import bytes
import codec
import concentration { Bounds, Fraction, Summary }
import json
import /test/summaries { summary_of }
import ./helpers { exactly, rows }
import ./samples { FewSteps, SmallLimit, after_steps, class_json, read_summary, summary_json }

test "a summary is written as its limit and its classes" {
  expect json.encode(summary_of([1, 2, 6], max_classes: 2))
    == `{"max_classes":2,"classes":[{"count":3,"sum":9,"smallest":1,"largest":6}]}`
}

test "an empty summary is written with no classes" {
  expect json.encode(Summary.new()) == `{"max_classes":256,"classes":[]}`
}

test "the classes are written as room was made and they arrived, and not in order of size" {
  summary = summary_of([40, 7, 0, 90, 8, 41, 0, 3, 90], max_classes: 5)
  written = [
    class_json(2, 0, 0, 0),
    class_json(2, 15, 7, 8),
    class_json(2, 81, 40, 41),
    class_json(2, 180, 90, 90),
    class_json(1, 3, 3, 3),
  ]

  expect json.encode(summary) == summary_json(5, written)
  expect rows(summary)
    == [(2, 0, 0, 0), (1, 3, 3, 3), (2, 15, 7, 8), (2, 81, 40, 41), (2, 180, 90, 90)]
}

test "a summary reads back as it was written" (steps: FewSteps, limit: SmallLimit) {
  (summary, _) = after_steps(steps, limit)
  expect json.try_decode<Summary>(json.encode(summary)) == summary
  expect bytes.try_decode<Summary>(bytes.encode(summary)) == summary
}

test "summaries that were read back carry on as the originals do" (
  ours: FewSteps,
  theirs: FewSteps,
  limit: SmallLimit,
) {
  (first, our_amounts) = after_steps(ours, limit)
  (second, their_amounts) = after_steps(theirs, 10 - limit)
  var kept = copy first
  var restored = bytes.try_decode<Summary>(bytes.encode(first)) else panic("it reads back")
  kept.merge(second)
  restored.merge(json.decode<Summary>(json.encode(second)))
  for amount in our_amounts {
    kept.add(amount)
    restored.add(amount)
  }

  expect restored == kept
  expect restored.count == 2 * our_amounts.size + their_amounts.size
  expect restored.total == 2 * our_amounts.sum() + their_amounts.sum()
}

// Both forms, and the answers, are from the version that judged a join by its own two classes.
test "a summary that an earlier version saved reads back with the same answers" {
  saved_json = [
    class_json(1_760, 4_384_037, 1, 4_997),
    class_json(223, 606_002, 0, 23_757),
    class_json(10, 673_115, 31_676, 102_947),
    class_json(6, 783_981, 110_866, 150_461),
    class_json(1, 4_150, 4_150, 4_150),
  ]

  hex = "829e148ad608a504e2624da745e4e6e71985130119e0061a25e54219cd5c0018df1a323f"
    + "091a23920119bc7b0a1a5b450a1abd4b021a12b101061a6df60b19361019361001193610"
  saved_bytes = codec.from_hex(hex) else panic("it's hex")
  summary = bytes.try_decode<Summary>(saved_bytes) else panic("it reads back")
  expect read_summary(8, saved_json) == summary and bytes.encode(summary) == saved_bytes
  expect summary.count == 2_000 and summary.total == 6_451_285
  expect summary.gini()?.decimal() == "0.2272 to 0.6687"
  expect summary.held_by_top(400) == Bounds { low: 2_470_805, high: 3_852_024 }
  expect summary.fewest_for_half() == Bounds { low: 275, high: 704 }

  // It answers the later questions too.
  expect summary.fewest_for(Fraction(1, 2)) == Bounds { low: 275, high: 704 }
  expect summary.amount_at(6) == exactly(110_866)
  expect summary.with_at_least(30_000).members == exactly(16)
  expect summary.tier_table([Fraction(1, 5)])[0].held == Bounds { low: 2_470_805, high: 3_852_024 }
}

test "classes that were written with the same single amount are read as one" {
  classes = [class_json(2, 10, 5, 5), class_json(2, 6, 1, 5), class_json(1, 5, 5, 5)]
  summary = read_summary(3, classes) else panic("it's a possible summary")
  expect rows(summary) == [(2, 6, 1, 5), (3, 15, 5, 5)]
}

test "a class that no members could make isn't read" {
  most = Int.max_value()
  expect read_summary(1, [class_json(3, 8, 1, 6)])?.total == 8
  expect read_summary(1, [class_json(3, 13, 1, 6)])?.total == 13
  (count, sum, smallest, largest) = each(
    (3, 7, 1, 6),
    (3, 14, 1, 6),
    (0, 0, 0, 0),
    (1, 5, 4, 5),
    (2, 7, 6, 1),
    (2, 0, -1, 1),
    (most, most, most, most),
  )

  expect read_summary(1, [class_json(count, sum, smallest, largest)]) is none
}

test "a summary that's over a limit isn't read" {
  most = Int.max_value()
  one = class_json(1, 1, 1, 1)
  expect read_summary(0, []) is none
  expect read_summary(1, [one, class_json(1, 2, 2, 2)]) is none
  expect read_summary(2, [one, class_json(1, most, most, most)]) is none
  expect read_summary(2, [one, class_json(most, 0, 0, 0)]) is none
}

test "damaged bytes are rejected, or read as a summary that members could make" {
  var saved = bytes.encode(summary_of([0, 1, 1, 2, 3, 5, 8, 8, 13], max_classes: 4))
  at = each(0..saved.size)
  expect bytes.try_decode<Summary>(saved[..at]) is none
  saved[at] ^= each(1, 2, 4, 16, 128)
  summary = bytes.try_decode<Summary>(saved) else return
  expect summary.classes().size <= summary.max_classes
  for (count, sum, smallest, largest) in rows(summary) {
    others = i128(count) - 1
    expect others >= 0 and 0 <= smallest <= largest
    expect largest + others * smallest <= sum <= smallest + others * largest
  }
}
