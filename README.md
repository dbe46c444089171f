# concentration
Does a fifth of your customers bring in most of your revenue? Finding out normally means sorting
everyone. This package takes one whole, nonnegative amount for each member, in any order, and keeps
only the count, sum and extremes of a few hundred size classes. From those it bounds the share held
by the top few, how many make up half the total, and the Gini coefficient. Summaries can be merged.

Add it to a program with `stet add PATH/TO/THIS/FOLDER stats/concentration`, and then:

```stet
import stats/concentration { Summary }

fn main() {
  var north = Summary.new(), south = Summary.new()
  for cents in [500, 120, 80, 9_000, 300] { north.add(cents) }
  for cents in [0, 250, 7_000, 2_450, 300] { south.add(cents) }
  north.merge(south)

  share = north.share_of_top(north.count / 5) else return  // There are no shares of a total of 0.
  gini = north.gini() else return
  Console.print("top fifth: {share.percent()}")            // top fifth: 80.0%
  Console.print("half: {north.fewest_for_half()}")         // half: 2
  Console.print("Gini: {gini}")                            // Gini: 0.7092
}
```

With more distinct amounts than classes, the answers become ranges, such as `77.7% to 77.8%`.
demo/main.stet shows that, with summaries that are sent as JSON and merged.

| Call | What it does |
|-|-|
| `Summary.new(max_classes = 256)` | Starts an empty summary. More classes give tighter bounds. |
| `add(amount)` | Adds one member, so add up each member's purchases first. |
| `merge(other)` | Adds another summary's members, who are taken to be different people. |
| `count`, `total` | The exact number of members, and the exact sum of their amounts. |
| `held_by_top(members)` | Bounds what the top `members` hold, as `low` and `high`. |
| `share_of_top(members)` | Bounds the same as a share of the total. |
| `fewest_for_half()` | Bounds the fewest members who hold at least half of the total. |
| `gini()` | Bounds the Gini coefficient: 0 if all are equal, 1 - 1/count if one has everything. |
| `lower_curve()`, `upper_curve()` | The least and the most that every top group can hold. |
| `classes()`, `is_exact()` | The size classes, and whether each holds a single distinct amount. |

- **Shares and the Gini coefficient** are exact fractions. `low()` and `high()` give floats, and
  `percent(places)` and `decimal(places)` give text that's rounded outward.
- **A curve** starts from the largest amounts, so it's a Lorenz curve turned half a circle. It has
  `held_by_top(members)`, its corners as `points()`, and those as cumulative `shares()`.
- **`add` and `merge` fail** with a `Refusal` if an amount is negative, or if the count or the total
  would pass 2^63 - 1.
- **To save or send a summary,** use `json.encode` or `bytes.encode`, and read it with `decode` or
  `try_decode`. A class that no members could make is rejected.

## How tight the bounds are
A class's members could share its sum as evenly as its extremes allow, or as unevenly. Doing the one
in every class gives the lower curve, and the other gives the upper. Either could be the truth, so
these classes allow no tighter bounds. When a summary has a class too many, it joins the neighbors
that lose the least certainty, until half are left.

Here is how far apart the bounds were for a million members and 256 classes. Merging costs some
certainty, since the two sides' classes overlap. Adding a member took up to about 0.4 microseconds.

| Amounts | Gini | Top share, at its widest |
|-|-|-|
| Uniform, added one by one | 0.0002 | 0.02 points |
| Uniform, merged from 1,000 summaries | 0.0006 | 0.03 points |
| Heavy-tailed, added one by one | 0.0003 | 0.06 points |
| Heavy-tailed, merged from 1,000 summaries | 0.003 | 3.4 points |

## What's proved
For any amounts, after any adds and merges:
- The count and the total are exact, and there are never more than `max_classes` classes.
- What any top group really holds, and its share, lie within their bounds and between the curves.
- The real Gini coefficient, and the real number who make up half, lie within their bounds.
- When every class holds a single distinct amount, those bounds meet.
- An add or a merge is refused only for the reasons above, and then changes nothing.

The proofs cover the calls that return. These are only tested:
- that no call panics, even at the largest count and total;
- that the cheapest joins are the ones made, that equal amounts share a class until room is needed,
  and how tight the bounds are;
- that a curve lists every corner, and the conversions to floats and text;
- that a saved summary reads back as it was, and that an impossible one is rejected.
