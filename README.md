# concentration
Does a fifth of your customers bring in most of your revenue? Finding out normally means sorting
everyone. This package takes one whole, nonnegative amount for each member, in any order, and keeps
only the count, sum and extremes of a few hundred size classes. From those it bounds the share held
by the top few, how many make up half the total, the Gini coefficient, and a whole table of tiers.
Summaries can be merged.

Add it to a program with `stet add PATH/TO/THIS/FOLDER stats/concentration`, and then:

```stet
import stats/concentration { Summary }

fn main() {
  var north = Summary.new(), south = Summary.new()
  for cents in [500, 120, 80, 9_000, 300] { north.add(cents) }
  for cents in [0, 250, 7_000, 2_450, 300] { south.add(cents) }
  north.merge(south)

  share = north.share_of_top(north.count / 5) else return  // There are no shares of a total of 0.
  gini = north.gini() else return
  Console.print("top fifth: {share.percent()}")            // top fifth: 80.0%
  Console.print("half: {north.fewest_for_half()}")         // half: 2
  Console.print("Gini: {gini}")                            // Gini: 0.7092
}
```

With more distinct amounts than classes, the answers become ranges, such as `77.7% to 77.8%`.
demo/main.stet shows that, with summaries that are sent as JSON and merged.

| Call | What it does |
|-|-|
| `Summary.new(max_classes = 256)` | Starts an empty summary. More classes usually give tighter bounds, but can do worse (see below). |
| `add(amount)` | Adds one member, so add up each member's purchases first. |
| `merge(other)` | Adds another summary's members, who are taken to be different people. |
| `count`, `total` | The exact number of members, and the exact sum of their amounts. |
| `held_by_top(members)` | Bounds what the top `members` hold, as `low` and `high`. |
| `share_of_top(members)` | Bounds the same as a share of the total. |
| `fewest_for_half()` | Bounds the fewest members who hold at least half of the total. |
| `fewest_for(Fraction(4, 5))` | Bounds the fewest who hold at least any fraction of it. |
| `amount_at(rank)` | Bounds the amount at a rank, or is none if nobody has that rank. |
| `with_at_least(amount)` | Bounds the `members` who have that much, what's `held` by them, and their `share`. |
| `tier_table(cuts)` | Cuts the members into tiers, as below. |
| `gini()` | Bounds the Gini coefficient: 0 if all are equal, 1 - 1/count if one has everything. |
| `lower_curve()`, `upper_curve()` | The least and the most that every top group can hold. |
| `classes()`, `is_exact()` | The size classes, and whether each holds a single distinct amount. |

- **Shares and the Gini coefficient** are exact fractions. `low()` and `high()` give the nearest
  floats. `percent(places)` and `decimal(places)` give text that's rounded outward, so even an exact
  two thirds reads `66.6% to 66.7%`.
- **Ranks** start from 1, the largest first. Equal amounts take consecutive ranks.
- **A curve** starts from the largest amounts, so it's a Lorenz curve turned half a circle. It has
  `held_by_top(members)`, its corners as `points()`, and those as cumulative `shares()`. To ask
  about many top groups, build the curves once. Asking one takes under a microsecond, in any order,
  even with a million classes. Building one, or listing its corners, goes by the number of classes.
- **`add` and `merge` fail** with a `Refusal` if an amount is negative, or if the count or the total
  would pass 2^63 - 1.
- **`fewest_for` and `tier_table` fail** with a `FractionRefusal` if a fraction is outside 0 to 1 or
  its second number is under 1, or if the cuts don't rise strictly, above 0 and below 1. Either kind
  of refusal prints its reason, as in `catch refusal { Log.line("{refusal}") }`.
- **To save or send a summary,** use `json.encode` or `bytes.encode`, and read it with `json.decode`
  or either `try_decode`. A class that no members could make is rejected.

## How many paid
```stet
import stats/concentration { Summary }

fn main() {
  var month = Summary.new()
  for i in 0..1_000_000 { month.add(if i % 10 < 6 { 0 } else { 1 + i * 7_919 % 1_000_003 }) }

  payers = month.with_at_least(1).members
  Console.print("{payers} of {month.count} paid")  // 400000 of 1000000 paid
}
```

Members with 0 have a class of their own, which is kept apart from the payers'. So that count is
exact, and so is `fewest_for(Fraction(1, 1))`. A tier that's wholly below the last payer holds
exactly 0. Those with 0 still count in the ranks, the cuts, the curves and the Gini coefficient.

Those answers may still be ranges if a class mixes 0 with larger amounts, since it can't be split.
Such a class comes from one of these, and goes with it into any merge:
- **A summary with a `max_classes` of 1,** which has no place for a second class. Allow at least 2.
- **A summary that an earlier version saved.** Summarize its members again to count them exactly.

**Even a tiny mixed class can spread.** Later payers can be joined to it, and the range then grows
far beyond the members that it came with. Put 0 and 5 into a summary with one class, and merge that
into `month` before the million are added. The payers are then `398600 to 400001`, so two members
have left the count uncertain by 1,401. If that first summary is allowed two classes, they're
exactly 400001.

## The tier table
```stet
import stats/concentration { Fraction, Summary }

fn main() {
  var summary = Summary.new()
  for i in 0..1_000_000 { summary.add(1_000_000_000 / (i * 7_919 % 1_000_003 + 10)) }

  for tier in summary.tier_table([Fraction(1, 100), Fraction(1, 10), Fraction(1, 2)]) {
    share = tier.share?.percent(2) else "-"
    running = tier.running_share?.percent(2) else "-"
    entry = tier.entry_amount?.text() else "-"
    Console.print("{tier.members} | {tier.held} | {share} | {running} | {entry}")
  }
}
```

| Tier | `members` | `held` | `share` | `running_share` | `entry_amount` |
|-|-|-|-|-|-|
| Top 1% | 10000 | 6958311115 to 6962688917 | 60.17% to 60.22% | 60.17% to 60.22% | 92895 to 103766 |
| Next 9% | 90000 | 2297942298 to 2303107327 | 19.87% to 19.92% | 80.08% to 80.10% | 9672 to 10200 |
| Next 40% | 400000 | 1608810516 to 1609760220 | 13.91% to 13.93% | 94.00% to 94.01% | 1990 to 2060 |
| Bottom half | 500000 | 692876497 to 693038974 | 5.99% to 6.00% | 100.00% | 999 |

- **A cut** is a fraction of the members, counted from the top. It falls after rank count ×
  fraction, rounded up, and may part equal amounts. There's one more tier than there are cuts.
- **`running_held` and `running_share`** are for the tier and all those above it.
- **The entry amount** is the amount at the tier's last rank.
- **A tier that rounding leaves empty** stays in the table, holds 0 and has no entry amount. A total
  of 0 has a table, but no shares.
- **The time** goes by one sort of the classes, and a few searches for each cut. A thousand tiers
  took 2 ms with 256 classes, 20 ms with 100,000 and 0.2 s with a million.
- **A table is slow if very many classes overlap each other,** as they can when thousands of inexact
  summaries are merged into one with a far larger limit. Each cut looks at all the classes that
  overlap near its amount. A thousand tiers took under a second where 1,000 classes overlapped,
  15 s where 10,000 did, and about 80 s where 100,000 did. A hundred tiers take a tenth of that.

## How tight the bounds are
A class's members could share its sum as evenly as its extremes allow, or as unevenly. Doing the one
in every class gives the lower curve, and the other gives the upper. Either could be the truth, so
these classes allow no tighter bounds. When a summary has a class too many, it joins the neighbors
that cost the whole summary the least certainty, until half are left. So a join costs more where
other classes overlap it. The cost is an estimate, whose rule is in NOTES.md. The class of 0 is kept
beside that half.

Here is how far apart the bounds were for a million members. Each cell has the Gini's width, and
then the widest top share's in percentage points. With 256 classes, adding a member took up to a
microsecond, and with 100,000 it took about 2 to 5. The summaries that were merged had the same
limit as the whole, so with 1,024 classes each was exact. Unless a row says how they were merged, it
has the wider of merging them in turn and in pairs. Each row is one population, and others like it
can be wider.

| Amounts | 256 classes | 32 classes | 1,024 classes |
|-|-|-|-|
| Uniform, added one by one | 0.0001, 0.01 | 0.004, 0.8 | under 0.0001, under 0.01 |
| Uniform, merged from 1,000 summaries | 0.0005, 0.03 | 0.03, 2.1 | under 0.0001, under 0.01 |
| Uniform, but 6 in 10 have 0 | under 0.0001, 0.03 | 0.001, 0.3 | under 0.0001, under 0.01 |
| Heavy-tailed, added one by one | 0.0002, 0.06 | 0.01, 4.0 | under 0.0001, 0.01 |
| Heavy-tailed, merged from 1,000 summaries | 0.003, **3.4** | 0.08, 11 | under 0.0001, 0.08 |
| The tier table's, merged in turn from 1,000 summaries | 0.003, **4.6** | 0.06, 11 | under 0.0001, under 0.01 |
| The same, merged in pairs | 0.004, **5.3** | 0.06, 13 | under 0.0001, 0.13 |
| In a range that doubles every 50,000 | 0.0001, 0.12 | 0.005, 5.0 | under 0.0001, 0.01 |
| 200 times smaller after the first 10,000 | 0.007, 0.7 | 0.32, 32 | 0.0002, 0.02 |
| In four tiers, the largest first | 0.01, 1.0 | 0.24, 24 | 0.0003, 0.03 |
| The same, merged in turn from 1,000 summaries | 0.004, 0.5 | 0.16, 16 | 0.0002, 0.02 |
| Heavy-tailed, in sweeps (see below) | **0.44, 52** | 0.76, 80 | under 0.0001, 0.01 |
| The same, with the sweeps merged in turn | **0.51, 57** | 0.77, 80 | under 0.0001, 0.01 |

**Where the bounds stay wide.** They always hold the truth, but they can be too wide to use:
- **With few classes,** above all if the large members come first. The two tiers above were
  uncertain by 2 points with 128 classes, and by 10 with 64.
- **When heavy tails are merged.** The two sides' classes overlap, and the share of the top few
  stays uncertain by several points. With 256 classes, the tier table's amounts reach 4.6 if they're
  merged in turn, and 5.3 in pairs.
- **In some orders.** A class can't be split again, so one that was joined while it had few members
  stays wide when a crowd arrives there. The last two rows rank the tier table's amounts. A sweep
  takes every thousandth of them, from the top down, and the next starts one place lower. With 256
  classes that leaves 52 points, or 57 if each sweep is summarized and they're merged in turn. Other
  orders may be worse still.

**More classes usually help, but can do worse.** Another limit makes room at other moments, and so
makes other joins. Adding those sweeps with 128 classes is far worse than with 64:

| `max_classes` | 64 | 128 | 256 | 512 | 1,024 |
|-|-|-|-|-|-|
| Widest top share, in points | 2.1 | **66.7** | 51.8 | 5.4 | 0.01 |

What's certain is that a limit of at least the number of distinct amounts gives exact answers, if
nothing inexact is merged in. The sweeps have 62,237.

**What you can do.** Look at the bounds that you get, and if they're too wide, summarize the members
again with a much larger `max_classes`, and look again. In every row above, 1,024 was enough.
Merging a finished summary into a larger one doesn't narrow its bounds, so give the parts more
classes too.

If you can't spare the classes, summarize a thousand members at a time, and merge those in pairs,
then the pairs in pairs, and so on. With 256 classes, that took the tiers to under 0.1 points and
the sweeps to 5.

## How tight the tiers are
Each end of a bound is the truth for some members who would make exactly the summary's classes. The
one exception is the holding and share of a tier with members both above and below it, which may be
wider. They lie within both of these:
- its running holding less that of the tier above, going by the bounds on the two;
- its members times the least amount at its last rank, up to its members times the most at its
  first.

**Entry amounts are much less certain than shares,** as are `amount_at` and `with_at_least`. An
entry amount is about as wide as the classes around it, and those are joined to keep the shares
tight. Low tiers hold little, so their bounds can be wider than the amount itself. Here is each
width, as a percentage of the real entry amount, for a million members in 256 classes and then in
1,024. The lowest tier's is exact, since it's the smallest amount.

| Amounts | Top 1% | Top 10% | Top half | Top 90% | Top 99% |
|-|-|-|-|-|-|
| Uniform, added one by one | 0.5, 0.2 | 0.7, 0.1 | 0.9, 0.4 | 6, 1.4 | **40, 20** |
| Uniform, merged from 1,000 summaries | 0.8, 0.1 | 1.3, 0.1 | 2.7, 0.3 | 13, 1.1 | **130, 25** |
| Heavy-tailed, added one by one | 11, 2.2 | 5, 2.5 | 3.5, 1.2 | 8.5, 1.8 | 7, 0.9 |
| Heavy-tailed, merged from 1,000 summaries | **58**, 1.4 | 27, 1.6 | 19, 1.1 | 22, 1.1 | 14, 2.1 |
| 200 times smaller after the first 10,000 | **88, 30** | 20, 1.9 | 15, 4.0 | **141**, 19 | **652, 232** |

In the last cell, it really takes 50 to get in, and 256 classes say 1 to 327.

## What's proved
All of this holds for any amounts, after any adds and merges.

**The bounds hold the truth.**
- The count and the total are exact, and there are never more than `max_classes` classes.
- The real members can be split into groups that have exactly the classes' counts, sums and
  extremes. `classes()` lists those in order of their largest amounts.
- What any top group really holds, and its share, lie within their bounds and between the curves.
- The real Gini coefficient lies within its bounds. So do the fewest who hold half or any other
  fraction, the amount at any rank, and the number, holding and share of those with at least an
  amount.
- Every member is in exactly one tier, and each cut falls exactly where it should. A tier's real
  holding, running holding, shares and entry amount lie within their bounds. Only an empty tier has
  no entry amount, and no tier's bounds go below 0 or above the total.
- `percent` and `decimal` round the low end down and the high end up, and no further than they must,
  so the text still holds the truth.
- A curve's `points()` are its two ends and all its corners, in order, and nothing else. Straight
  lines between them are right for every top group. Its `shares()` run from exactly (0, 0) to
  exactly (1, 1). For a count and a total up to 2^53, they're the points divided by those.

**The bounds are as tight as the classes allow.**
- Each end of a bound is the true answer for some members who would make the same classes. The
  exception is the holding and share of a tier with members both above and below it.
- When every class holds a single distinct amount, the bounds meet. A summary stays that way until
  it has more distinct amounts than `max_classes`, or an inexact one is merged into it.
- Even after that, an add or a merge loses no certainty if there's a free place for each class that
  it brings. That's proved for the curves, and so for the top shares, the Gini coefficient and the
  fewest who hold a fraction. It isn't proved for `amount_at`, `with_at_least` or entry amounts.
- When a summary makes room, each join is of the two neighbors that cost the least certainty at that
  moment, by the estimate in NOTES.md. The rest of making room is only tested, as below.

**Those who have nothing are kept apart.**
- With a `max_classes` of 2 or more, the class of 0 never loses a member. It gains each 0 that's
  added, and the class of 0 of each summary that's merged in. No class mixes 0 with larger amounts,
  unless such a class was read or merged in.
- If no class mixes them, the number who have at least 1 is exact, and so is the fewest who hold the
  whole total. A tier that's wholly below the last payer then holds exactly 0.

**Refusals, saving and crashes.**
- An add, a merge, a fraction or a list of cuts is refused exactly when the first section says that
  it fails. A refused add or merge changes nothing.
- A summary that's written as JSON or bytes reads back equal to what it was, so all of this holds
  for the copy too, and after merging it.
- No call of this package panics or runs forever, even at the largest count and total. That leaves
  out an argument outside its type (see below), running out of memory, and the code of `json` and
  `bytes` themselves.

Even so, the compiler refuses a program with its own `must not panic` that calls `add` or `merge`,
or asks for a curve or any bounds. Write `must only panic explicitly` there, and it's accepted.

These are checked at run time:
- An argument outside its type panics in the caller: a negative `members`, a `max_classes` under 1,
  or `places` outside 0 to 16.
- Reading rejects a class that no members could make, and more classes than the limit. A saved
  summary that was altered into another possible one is believed. There's no checksum, so whoever
  stores a summary has to guard it against damage.

These are only tested:
- that making room as a whole follows NOTES.md: that half the classes are left, which of them are
  neighbors, and the amount at which a join's cost is estimated if several tie. How far apart the
  bounds then are, as in the tables above, is only measured;
- that a summary in which nobody has 0 gets the same classes as in the version before, and that a
  class of 0 that's set aside doesn't change which of the others are joined;
- that a summary which an earlier version saved gives the same answers;
- that a middle tier's holding is no wider than the two limits above;
- that a large curve answers quickly, and that a table of a large summary is quick unless very many
  of its classes overlap each other;
- that `low()` and `high()` are the nearest floats to the fractions, as are `shares()` beyond 2^53;
- that the memory which a summary keeps goes by its `max_classes`, whatever was merged into it;
- an answer's own `is_exact()`, the text of whole-number bounds, and which reason a refusal gives.
