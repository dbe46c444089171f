# Notes

## Rules that must always hold
1. The member count and the grand total are exact, after any adds and merges.
2. The truth lies within every bound, and within the text that I read of it. That goes for what any
   top group holds, the two curves, the Gini coefficient, the fewest who hold a fraction of the
   total, the amount at a rank, those who have at least an amount, and all of the tier table.
3. The bounds are never wider than the classes make necessary. The one exception is the holding and
   share of a tier with members both above and below it, whose limits are in README.md.
4. When every class holds a single distinct amount, the bounds meet. A summary stays that way until
   it has more distinct amounts than `max_classes`, unless an inexact one is merged into it.
5. A summary never keeps more classes than I allowed. The memory that it keeps goes by that limit.
6. When an add or a merge needs room, the summary keeps the class of those who have nothing apart,
   and joins the neighbors that cost the whole summary the least certainty, by the rules below. If
   I allowed only one class, it joins everyone, since rule 5 comes first.
7. The same calls always give the same answers.
8. An amount or a merge that is refused leaves my summary as it was.
9. A fraction that I give is used exactly, or else refused with a reason that I can print.
10. Every member is in exactly one tier.
11. The points that I draw make the whole curve.
12. A question to a curve that I've already built stays quick as its classes grow.
13. A summary that I save reads back as it was.
14. No call crashes on a valid summary.

## Other rules
**Making room**
- **Certainty** is measured by the gap between the curves. A class's *gap at an amount* is what its
  most uneven members have beyond that amount, less what its most even members have. A summary's is
  the sum of its classes', and the widest of those is the most that its two curves differ by.
- **A join's loss** is estimated at one amount: the lowest at which the joined class's gap is
  widest. There, *before* is the whole summary's gap as it was when it began to make room, or the
  two classes' own gaps together if that's more. *After* is that, plus the joined class's gap, less
  the two classes' own. The loss is after² - before².
- **Only neighbors are joined,** one pair at a time. When making room begins, the classes are put in
  order of their largest amounts, then of their smallest, and then as the summary would save them. A
  joined class takes the place of its two.
- **Of joins that lose the same,** the one with the narrowest range is made, and then the first in
  that order.
- **Half of `max_classes` are left,** rounded up, even where one join at no loss would do.
- **The class of 0,** in which everyone has 0, is set aside while room is made, and then put back as
  the first class. It counts toward `max_classes` and comes on top of that half, so a summary of 2
  or 3 classes is still full. A class that mixes 0 with larger amounts is joined like any other.

**Answers and saving**
- `low()`, `high()` and `shares()` aren't rounded outward. So exactly 80% is `0.8`, and a float can
  miss its fraction by half of its last bit.
- It takes 0 members to hold any fraction of a total of 0.
- A top group that's larger than the count is everybody.
- An empty tier's share is exactly 0, unless the total is 0. Its running holding and share are those
  of the tier above it.
- If several cuts are wrong, the refusal is about the first of them.
- Saved classes that have the same single amount are read as one class.
- A merge keeps the receiving summary's `max_classes`.
