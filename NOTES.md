# Notes

## Open questions about the spec
- **What is "certainty"?** We measure it by the curves. A class's uncertainty is the square of the
  most that its own two curves differ by, and a join loses the joined class's uncertainty less that
  of the two that went in. Only neighbors in order of size are compared. Measuring it by the Gini
  coefficient was tried, and left the share of the top few uncertain by 10 to 20 points on skewed
  amounts. The choice affects how wide the bounds are, but never whether they hold.
- **Should a join's loss count the classes that overlap it?** It doesn't, so amounts that drift can
  pile up wide classes over one range. In a trial, measuring the loss by the whole summary's curves
  took the last two rows of README.md's table from 5 and 12 points to 0.1 and 0.4. But it's more
  work for each join, doubled the Gini's width on merged heavy tails, and didn't help those two rows
  with 32 classes. Comparing every pair by today's measure, and not just neighbors, was far worse.
- **How much room should be made at once?** We leave half the classes, even where one join at no
  loss would do. Leaving seven eighths made the bounds a little over half as wide, and adding took
  up to twice as long on most amounts.
- **Should floats be rounded outward?** We give the nearest, so that bounds which meet are equal as
  floats, and exactly 80% is `0.8`. So `low()`, `high()` and `shares()` can miss the fraction by
  half of their last bit. Rounding outward would enclose it, but make 80% `0.7999999999999999`.
- **May classes overlap?** We say yes. Two summaries rarely cut their classes at the same amounts,
  so joining all that overlap would collapse a merged summary into a few wide classes.
- **What is a share of nothing?** We say there is none. While the total is 0 there are no shares,
  curves or Gini coefficient, and it takes 0 members to make up half.

## Rules that must always hold
1. The member count and the grand total are exact, after any adds and merges.
2. What any top group really holds lies within the reported bounds, and so between the two curves.
3. The real Gini coefficient, and the real number of members who make up half, lie within theirs.
4. When every class holds a single distinct amount, the bounds meet.
5. A summary never keeps more classes than I allowed, and makes room by joining the neighbors that
   lose least. The memory that it keeps goes by that limit too.
6. An amount or a merge that is refused leaves my summary as it was.
7. A summary stays exact until it has more distinct amounts than `max_classes`, unless an inexact
   one is merged into it.
8. The bounds are never wider than the classes make necessary.
9. A summary that I save reads back as it was.
10. The text that I read still holds the truth, and the points that I draw make the whole curve.
11. No call crashes on a valid summary.

## Other rules
- A top group that's larger than the count is everybody.
- Saved classes that have the same single amount are read as one class.
- A merge keeps the receiving summary's `max_classes`.
- Of joins that lose the same, the one with the narrowest range is made, and then the lowest.
- Adding or merging in another order can give other bounds, though they all hold the truth.
