# concentration
Does a fifth of your customers bring in most of your revenue? Finding out normally means sorting
everyone. This package takes one whole, nonnegative amount for each member, in any order, and keeps
only the count, sum and extremes of a few hundred size classes. From those it bounds the share held
by the top few, how many make up half the total, and the Gini coefficient. Summaries can be merged.

Add it to a program with `stet add PATH/TO/THIS/FOLDER stats/concentration`, and then:

```stet
import stats/concentration { Summary }

fn main() {
  var north = Summary.new(), south = Summary.new()
  for cents in [500, 120, 80, 9_000, 300] { north.add(cents) }
  for cents in [0, 250, 7_000, 2_450, 300] { south.add(cents) }
  north.merge(south)

  share = north.share_of_top(north.count / 5) else return  // There are no shares of a total of 0.
  gini = north.gini() else return
  Console.print("top fifth: {share.percent()}")            // top fifth: 80.0%
  Console.print("half: {north.fewest_for_half()}")         // half: 2
  Console.print("Gini: {gini}")                            // Gini: 0.7092
}
```

With more distinct amounts than classes, the answers become ranges, such as `77.7% to 77.8%`.
demo/main.stet shows that, with summaries that are sent as JSON and merged.

| Call | What it does |
|-|-|
| `Summary.new(max_classes = 256)` | Starts an empty summary. More classes give tighter bounds. |
| `add(amount)` | Adds one member, so add up each member's purchases first. |
| `merge(other)` | Adds another summary's members, who are taken to be different people. |
| `count`, `total` | The exact number of members, and the exact sum of their amounts. |
| `held_by_top(members)` | Bounds what the top `members` hold, as `low` and `high`. |
| `share_of_top(members)` | Bounds the same as a share of the total. |
| `fewest_for_half()` | Bounds the fewest members who hold at least half of the total. |
| `gini()` | Bounds the Gini coefficient: 0 if all are equal, 1 - 1/count if one has everything. |
| `lower_curve()`, `upper_curve()` | The least and the most that every top group can hold. |
| `classes()`, `is_exact()` | The size classes, and whether each holds a single distinct amount. |

- **Shares and the Gini coefficient** are exact fractions. `low()` and `high()` give the nearest
  floats. `percent(places)` and `decimal(places)` give text that's rounded outward, so even an exact
  two thirds reads `66.6% to 66.7%`.
- **A curve** starts from the largest amounts, so it's a Lorenz curve turned half a circle. It has
  `held_by_top(members)`, its corners as `points()`, and those as cumulative `shares()`.
- **`add` and `merge` fail** with a `Refusal` if an amount is negative, or if the count or the total
  would pass 2^63 - 1.
- **To save or send a summary,** use `json.encode` or `bytes.encode`, and read it with `json.decode`
  or either `try_decode`. A class that no members could make is rejected.

## How tight the bounds are
A class's members could share its sum as evenly as its extremes allow, or as unevenly. Doing the one
in every class gives the lower curve, and the other gives the upper. Either could be the truth, so
these classes allow no tighter bounds. When a summary has a class too many, it joins the neighbors
that cost the whole summary the least certainty, until half are left. So a join costs more where
other classes overlap it. The cost is an estimate, whose rule is in NOTES.md.

Here is how far apart the bounds were for a million members. Each cell has the Gini's width, and
then the widest top share's in percentage points. With 256 classes, adding a member took about a
microsecond, and with 100,000 it took about 3 to 5. The summaries that were merged had the same
limit as the whole, so with 1,024 classes each was exact.

| Amounts | 256 classes | 32 classes | 1,024 classes |
|-|-|-|-|
| Uniform, added one by one | 0.0001, 0.01 | 0.004, 0.8 | under 0.0001, under 0.01 |
| Uniform, merged from 1,000 summaries | 0.0005, 0.03 | 0.03, 2.1 | under 0.0001, under 0.01 |
| Heavy-tailed, added one by one | 0.0002, 0.06 | 0.01, 4.0 | under 0.0001, 0.01 |
| Heavy-tailed, merged from 1,000 summaries | 0.003, **3.4** | 0.08, 11 | under 0.0001, under 0.01 |
| In a range that doubles every 50,000 | 0.0001, 0.11 | 0.005, 4.7 | under 0.0001, 0.01 |
| 200 times smaller after the first 10,000 | 0.005, 0.5 | 0.24, 21 | 0.0002, 0.02 |
| In four tiers, the largest first | 0.008, 0.8 | 0.20, 20 | 0.0003, 0.04 |
| The same, merged in turn from 1,000 summaries | 0.004, 0.4 | 0.17, 17 | 0.0002, 0.02 |
| Heavy-tailed, in sweeps (see below) | **0.44, 52** | 0.76, 80 | under 0.0001, 0.01 |

**Where the bounds stay wide.** They always hold the truth, but they can be too wide to use:
- **With few classes,** above all if the large members come first. The two tiers above were
  uncertain by 3 points with 128 classes, and by 10 with 64.
- **When heavy tails are merged.** The two sides' classes overlap, and the share of the top few
  stays uncertain by about 3 points.
- **In some orders.** A class can't be split again, so one that was joined while it had few members
  stays wide when a crowd arrives there. The worst that we found is the last row. It takes every
  thousandth member of a ranked list, from the top down, and then starts again one place lower.

**What you can do.** Look at the bounds that you get, and if they're too wide, summarize the members
again with a larger `max_classes`. In every row above, 1,024 was enough. Merging a finished summary
into a larger one doesn't narrow its bounds, so give the parts more classes too.
If you can't spare the classes, summarize a thousand members at a time, and merge those in pairs,
then the pairs in pairs, and so on. With 256 classes, that took the tiers to under 0.1 points and
the sweeps to 5.

## What's proved
For any amounts, after any adds and merges:
- The count and the total are exact, and there are never more than `max_classes` classes.
- What any top group really holds, and its share, lie within their bounds and between the curves.
- The real Gini coefficient, and the real number who make up half, lie within their bounds.
- The classes allow no tighter bounds. Each bound is the exact answer for one of the two curves, and
  either curve's members can be dealt into groups that make exactly the summary's classes.
- When every class holds a single distinct amount, the bounds meet. A summary stays that way until
  it has more distinct amounts than `max_classes`, or an inexact one is merged into it. Even after
  that, an add or a merge loses no certainty if there's a free place for each class that it brings.
- An add or a merge is refused only for the reasons above, and then changes nothing.
- A summary that's written as JSON or bytes reads back equal to what it was. It has the same count
  and total, and bounds the same members, so all of this holds after merging it too.
- A curve's `points()` are its two ends and all its corners, in order, and nothing else. Straight
  lines between them are right for every top group. Its `shares()` run from exactly (0, 0) to
  exactly (1, 1). For a count and a total up to 2^53, they're the points divided by those.
- The text of `percent` and `decimal` has the nearest numbers with that many places that enclose the
  bounds, so it still holds the truth.
- Each join that makes room loses no more than any other two neighbors' would at that moment, by the
  estimate in NOTES.md, which is taken where the joined class's gap is widest.
- No call of this package panics or runs forever, even at the largest count and total. That leaves
  out running out of memory, and the code of `json` and `bytes` themselves.

That last proof doesn't carry over to a program with its own `must not panic`, which is refused when
it calls `add`, `merge`, `gini` or `fewest_for_half`, or asks for a curve or a top group. Write
`must only panic explicitly` there, and it's accepted.

These are checked at run time:
- An argument outside its type panics in the caller: a negative `members`, a `max_classes` under 1,
  or `places` outside 0 to 16.
- Reading rejects a class that no members could make, and more classes than the limit. A saved
  summary that was altered into another possible one is believed.

These are only tested:
- that making room as a whole follows NOTES.md, which is compared with a plain version. That covers
  leaving half the classes, which of them are neighbors, and which amount is taken if a gap is
  widest at several. How far apart the bounds then are, as in the table above, is only measured;
- that a summary which an earlier version saved gives the same answers;
- that the real members can be dealt into exactly the classes, extremes included;
- that `low()` and `high()` are the nearest floats to the fractions, as are `shares()` beyond 2^53;
- that the memory which a summary keeps goes by its `max_classes`, whatever was merged into it;
- an answer's own `is_exact()`, the text of whole-number bounds, the order of `classes()`, and which
  reason a refusal gives.
