# concentration
Does a fifth of your customers bring in most of your revenue? Finding out normally means sorting
everyone. This package takes one whole, nonnegative amount for each member, in any order, and keeps
only the count, sum and extremes of a few hundred size classes. From those it gives bounds on the
share held by the top few, on how many make up half the total, and on the Gini coefficient.
Summaries can be saved and merged.

## How to use it
Add it to a program with `stet add PATH/TO/THIS/FOLDER stats/concentration`, and then:

```stet
import stats/concentration { Summary }

fn main() {
  var north = Summary.new(), south = Summary.new()
  for cents in [500, 120, 80, 9_000, 300] { north.add(cents) }
  for cents in [0, 250, 7_000, 2_450, 300] { south.add(cents) }
  north.merge(south)

  share = north.share_of_top(north.count / 5) else return
  gini = north.gini() else return
  Console.print("top fifth: {share.percent()}")      // top fifth: 80.0%
  Console.print("half: {north.fewest_for_half()}")   // half: 2
  Console.print("Gini: {gini}")                      // Gini: 0.7092
}
```

With more distinct amounts than classes, the answers become ranges, such as `77.7% to 77.8%`.
demo/main.stet shows that. The ranges can be [too wide to use](#how-wide-the-bounds-are).

| Call | What it does |
|-|-|
| `Summary.new(max_classes = 256)` | Starts an empty summary. |
| `add(amount)` | Adds one member, so add up each member's purchases first. |
| `merge(other)` | Adds another summary's members, as different people. |
| `count`, `total` | Give the number of members and the sum of their amounts. |
| `held_by_top(members)`, `share_of_top(members)` | Bound what the top members hold, and their share. |
| `fewest_for_half()`, `fewest_for(Fraction(4, 5))` | Bound the fewest who hold at least that much of the total. |
| `amount_at(rank)` | Bounds the amount at a rank, if anybody has that rank. |
| `with_at_least(amount)` | Bounds the `members` who have that much, what's `held` by them, and their `share`. |
| `tier_table(cuts)` | Cuts the members into tiers. |
| `gini()` | Bounds the Gini coefficient: 0 if all are equal, 1 - 1/count if one has everything. |
| `lower_curve()`, `upper_curve()` | Give the least and the most that every top group can hold. |
| `classes()`, `is_exact()` | List the classes, and say whether each holds a single distinct amount. |

- **Whole-number bounds** have a `low` and a `high`.
- **Shares and the Gini coefficient** are bounded by exact fractions, and are none if the total
  is 0. `low()` and `high()` give floats. `percent(places)` and `decimal(places)` round outward, so
  even an exact two thirds reads `66.6% to 66.7%`.
- **Ranks** start from 1, the largest first. Equal amounts take consecutive ranks.
- **A curve** is a Lorenz curve that starts from the largest amounts. It has `held_by_top(members)`,
  its corners as `points()`, and those as `shares()`. Building one takes longer with more classes,
  so to ask about many top groups, build the curves once.
- **`add` and `merge` fail** with a `Refusal` if an amount is negative, or if the count or the total
  would pass 2^63 - 1.
- **`fewest_for` and `tier_table` fail** with a `FractionRefusal` if a fraction is outside 0 to 1 or
  its second number is under 1, or if the cuts don't rise strictly, above 0 and below 1. Both kinds
  of refusal print their reason.
- **An argument outside its type panics** in the caller: a negative `members`, a `max_classes` under
  1, or `places` outside 0 to 16.
- **To save a summary,** use `json.encode` or `bytes.encode`, and read it with `json.decode` or
  either `try_decode`. Reading rejects a class that no members could make, and more classes than the
  limit. There's no checksum, so a summary that was altered into another possible one is believed.
- **A program with its own `must not panic`** is refused if it adds, merges, or asks for a curve or
  any bounds. Write `must only panic explicitly` instead.

### The tier table
```stet
import stats/concentration { Fraction, Summary }

fn main() {
  var summary = Summary.new()
  for i in 0..1_000_000 { summary.add(1_000_000_000 / (i * 7_919 % 1_000_003 + 10)) }

  for tier in summary.tier_table([Fraction(1, 100), Fraction(1, 10), Fraction(1, 2)]) {
    share = tier.share?.percent(2) else "-"
    entry = tier.entry_amount?.text() else "-"
    Console.print("{tier.members} members hold {share}, from {entry}")
  }
}
```
```
10000 members hold 60.17% to 60.22%, from 92895 to 103766
90000 members hold 19.87% to 19.92%, from 9672 to 10200
400000 members hold 13.91% to 13.93%, from 1990 to 2060
500000 members hold 5.99% to 6.00%, from 999
```

A cut is a fraction of the members, counted from the top and rounded up, and it may part equal
amounts. `held` and `share` are the tier's own, while `running_held` and `running_share` include the
tiers above it. The entry amount is the amount at its last rank. A tier that rounding leaves empty
stays in the table, holds 0 and has no entry amount.

### How many paid
Members with 0 count like any others, but have a class of their own, so `with_at_least(1)` counts
the payers exactly. That count may be a range if a class mixes 0 with larger amounts, since a class
can't be split. Such a class goes into any merge, and comes from one of two places:
- A summary with a `max_classes` of 1 has to mix them, so allow at least 2.
- A saved summary may already have one. Summarize its members again to count them exactly.

**Even a tiny mixed class can spread,** because later payers can be joined to it. We merged in one
class of just 0 and 5, and then added a million members. The 400,001 payers read `398600 to 400001`.

## What's proved
All of this holds for any amounts, after any adds and merges.

**The bounds hold the truth.**
- The count and the total are exact, and there are never more than `max_classes` classes.
- The real members can be split into groups that make exactly the classes, which `classes()` lists
  in order of their largest amounts.
- Every true answer lies within its bounds, and within their text, which is rounded no further than
  it must be. Every top group's holding lies between the curves.
- Every member is in exactly one tier, and each cut falls exactly where it should. Only an empty
  tier has no entry amount, and no tier's holding is put below 0 or above the total.
- A curve's `points()` are just its ends and corners, in order, and straight lines between them are
  right for every top group. Its `shares()` run from exactly (0, 0) to exactly (1, 1). For a count
  and a total up to 2^53, they're the points divided by those.

**The bounds are as tight as the classes allow.**
- Each end of a bound is the true answer for some members who would make the same classes. The
  exception is the holding and share of a middle tier, which has members above and below it.
- When every class holds a single distinct amount, the bounds meet. A summary stays that way until
  it has more distinct amounts than `max_classes`, or an inexact one is merged into it.
- An add or a merge loses no certainty if there's a free place for each class that it brings.
- When a summary makes room, each join is of the two neighbors that cost the least certainty at that
  moment, by the estimate in NOTES.md.

**Those who have nothing are kept apart.**
- With a `max_classes` of 2 or more, the class of 0 gains each 0 that's added and each class of 0
  that's merged in, and never loses a member. No class is mixed, unless one was read or merged in.
- If no class is mixed, the number of payers is exact, and so is the fewest who hold the whole
  total. A tier that's wholly below the last payer then holds exactly 0.

**Nothing is lost, and nothing crashes.**
- A call is refused exactly when this page says that it fails. A refused add or merge changes
  nothing.
- A summary that's written as JSON or bytes reads back equal to what it was.
- No call panics or runs forever. That leaves out an argument outside its type, running out of
  memory, and the code of `json` and `bytes` themselves.

## What's only tested
- Making room as a whole follows NOTES.md: how many classes are left, which are neighbors, and the
  amount at which a join's cost is estimated if several tie.
- No class is set aside if nobody has 0, and a class of 0 doesn't change how the others are joined.
- A sample summary that was saved under an older rule for joining still gives the same answers.
- A middle tier's holding lies within two limits. One is the bounds on its running holding, less
  those of the tier above. The other runs from its members times the least amount at its last rank,
  to its members times the most at its first.
- `low()` and `high()` are the nearest floats to their fractions, as are `shares()` beyond 2^53.
- A summary's memory goes by its `max_classes`, and large curves and tier tables answer quickly.
- An answer's own `is_exact()`, the text of whole-number bounds and a refusal's reason are right.

## How wide the bounds are
A summary with a class too many joins classes until half are left, and that widens its bounds. We
measured them for a million members. Each cell has the Gini's width, and then the widest top share's
in percentage points. Each row is one population, and others like it can be wider.

A merged row is made of 1,000 summaries with the same limit as the whole. Unless it says how they
were merged, it has the wider of merging them in turn and in pairs.

| Amounts | 256 classes | 32 classes | 1,024 classes |
|-|-|-|-|
| Uniform | 0.0001, 0.01 | 0.004, 0.8 | <0.0001, <0.01 |
| Uniform, merged | 0.0005, 0.03 | 0.03, 2.1 | <0.0001, <0.01 |
| Uniform, but 6 in 10 have 0 | <0.0001, 0.03 | 0.001, 0.3 | <0.0001, <0.01 |
| Heavy-tailed | 0.0002, 0.06 | 0.01, 4.0 | <0.0001, 0.01 |
| Heavy-tailed, merged | 0.003, **3.4** | 0.08, 11 | <0.0001, 0.08 |
| The second example's, merged in turn | 0.003, **4.6** | 0.06, 11 | <0.0001, <0.01 |
| The second example's, merged in pairs | 0.004, **5.3** | 0.06, 13 | <0.0001, 0.13 |
| Doubling every 50,000 | 0.0001, 0.12 | 0.005, 5.0 | <0.0001, 0.01 |
| One drop | 0.007, 0.7 | 0.32, 32 | 0.0002, 0.02 |
| Three drops | 0.01, 1.0 | 0.24, 24 | 0.0003, 0.03 |
| Three drops, merged in turn | 0.004, 0.5 | 0.16, 16 | 0.0002, 0.02 |
| Sweeps | **0.44, 52** | 0.76, 80 | <0.0001, 0.01 |
| Sweeps, merged in turn | **0.51, 57** | 0.77, 80 | <0.0001, 0.01 |

- **Few classes do badly if the large members come first.** In "one drop", the amounts are 200 times
  smaller after the first 10,000. In "three drops", they fall to a tenth three times. The one drop
  leaves 2 points with 128 classes, and 10 with 64.
- **Merging heavy tails** makes classes overlap, and leaves top shares uncertain by several points.
- **Some orders do far worse,** since a class stays wide when a crowd arrives there later. "Sweeps"
  ranks the second example's amounts. A sweep takes every thousandth of them, from the top down, and
  the next starts one place lower. Other orders may be worse still.
- **More classes usually help, but can do worse,** since another limit makes other joins. The sweeps
  leave 2.1 points with 64 classes, 66.7 with 128, 51.8 with 256 and 5.4 with 512. Only a class for
  each distinct amount is certain to help, and the sweeps have 62,237.

**If your bounds are too wide,** summarize the members again with a much larger `max_classes`, and
look again. Merging a finished summary into a larger one doesn't narrow its bounds, so give the
parts more classes too. If you can't spare them, summarize a thousand members at a time, and merge
those in pairs, then the pairs in pairs, and so on. With 256 classes, that took the drops to under
0.1 points and the sweeps to 5.

**Entry amounts are much less certain than shares,** as are `amount_at` and `with_at_least`, because
classes are joined to keep the shares tight. Here is each width, as a percentage of the real entry
amount, with 256 classes and then with 1,024. The lowest tier's entry amount is exact.

| Amounts | Top 1% | Top 10% | Top half | Top 90% | Top 99% |
|-|-|-|-|-|-|
| Uniform | 0.5, 0.2 | 0.7, 0.1 | 0.9, 0.4 | 6, 1.4 | **40, 20** |
| Uniform, merged | 0.8, 0.1 | 1.3, 0.1 | 2.7, 0.3 | 13, 1.1 | **130, 25** |
| Heavy-tailed | 11, 2.2 | 5, 2.5 | 3.5, 1.2 | 8.5, 1.8 | 7, 0.9 |
| Heavy-tailed, merged | **58**, 1.4 | 27, 1.6 | 19, 1.1 | 22, 1.1 | 14, 2.1 |
| One drop | **88, 30** | 20, 1.9 | 15, 4.0 | **141**, 19 | **652, 232** |

## How long it takes
Adding a member took up to a microsecond with 256 classes, and 2 to 5 with 100,000. Asking a built
curve took under a microsecond, even with a million classes. A table of a thousand tiers took 2 ms
with 256 classes, 20 ms with 100,000 and 0.2 s with a million.

**A tier table is slow if thousands of classes overlap each other,** as they can when many inexact
summaries are merged into one with a far larger limit. A thousand tiers took under a second where
1,000 classes overlapped, 15 s where 10,000 did, and about 80 s where 100,000 did. A hundred tiers
take a tenth of that.
