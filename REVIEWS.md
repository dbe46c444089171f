# Reviews

## 2027-01-08, at 2d1acb0
**No bug found.**

### What I tried
All of it went through a separate program that added the package as README.md says.
- 10,000 random runs of adds, merges, self-merges and saves, with 1 to 13 classes or no limit, many
  ties, many members with 0, and totals up to the refusal. The classes matched a model of NOTES.md
  in another language. In 545,000 checks, every bound held what a full sort gives, the payers were
  exact where promised, and the floats and text were right.
- Saved summaries that were impossible, at the 63-bit limits, cut short, doubled, or changed in each
  byte. Nothing panicked. A summary of 14 million classes, over 1 GiB of JSON, read back too.
- A million members in rising, falling, scattered and swept orders, added and merged, with limits
  from 2 classes up. Summarizing them never took more than 5 s.
- README.md's three programs, which print what it says, and its advice on `must not panic`.

### For the owner to decide
README.md or NOTES.md names each of these, and each could hurt a user.
1. **A fine tier table of a very large summary takes minutes.** Add (i × 7,919) mod 1,000,003 for
   i = 0 to 999,999 into 1,000,000 classes, so that the answers are exact. That takes 0.2 s. A table
   of 100 equal tiers then takes 63 s, and I stopped one of 1,000 tiers after 450 s. Sorting them
   would do it in seconds. With 100,000 classes the two take 3 s and 25 s, so the size that you
   asked for is met. Should larger ones be quick too?
2. **Damage to a saved summary can go unnoticed.** Save 10, 20, 30, 40, 50, 60 and 70, in 2 classes.
   Change the JSON's sum from 280 to 290, and it reads back with a total of 290. Of the 184 ways to
   flip one bit of its bytes, 26 read back as another summary, such as one whose largest amount is
   66. Should the saved form have a checksum, or is that the job of whoever stores it?
3. **One small class that mixes 0 with payers spoils the count of many later payers.** Add 0 and 5
   to a summary with 1 class, merge it into an empty one with 256, and then add the million members
   of README.md's "How many paid". The payers are 398,600 to 400,001, though only two members came
   in mixed. An earlier version's saved class of (4, 20, 0, 10) gives 398,600 to 400,003. The bounds
   hold the truth, and follow your rule. This bears on the open question in NOTES.md.
4. **Some bounds are wide with the default 256 classes.** README.md's sweeps gave a Gini coefficient
   of 0.4721 to 0.9098, as it warns. It says that merged heavy tails leave a top share uncertain by
   "about 3 points". Random ones gave 3.1 to 3.8, and the amounts of its own tier table gave 4.6,
   merged in turn a thousand at a time.

## 2027-01-08, at 0cfc871
**One bug, of speed.** I found no wrong answer, lost data or panic.

### The bug: asking a large curve about many top groups takes minutes
- **Input.** Add (i × 7,919) mod 1,000,003 for i = 0 to 999,999 into 100,000 classes, a size that
  the owner asked to stay practical. Build `lower` and `upper` once, and find the most that they
  differ by, as test/large.stet does:
  ```stet
  for point in lower.points() + upper.points() {
    widest = max(widest, upper.held_by_top(point.members) - lower.held_by_top(point.members))
  }
  ```
- **The right answer** is 235, in seconds at most. Summarizing takes 2 s, and reading the same
  426,455 groups off `points()` by hand takes 21 ms. The comment on `Summary.held_by_top` tells a
  caller with many groups to build the curves once and ask them, and nothing warns of this cost.
- **What it did.** A built program gave 235 after 302 s. It takes 3 s with 10,000 classes, and 2 ms
  with the default 256, so only those who raise `max_classes` a long way will meet it.

### What I tried
I went where the review above didn't, through separate programs that added the package.
- Four earlier versions, built from the history. Each read today's JSON and bytes, and today's read
  theirs, with the same answers. The one difference is in floats beyond 2^53, from before a2da237
  mended them. In 4,000 random runs where nobody has 0, the classes and answers were the same as
  before the last ticket.
- Every population that 6,000 small saved summaries allow, with classes that overlap or mix 0 with
  payers. Each end of the bounds on ranks, groups, fractions, tiers and the Gini coefficient was
  reached, apart from middle tiers, which kept within their two limits. Of 29,160 small classes,
  just the possible ones were read.
- A caller built as JavaScript and as Wasm, which matched the native one in 1,500 runs, up to the
  63-bit limits. A caller's `stet release` and `stet prove deps` pass.
- Summaries saved inside a caller's records, lists and maps, and built on several threads. JSON with
  missing, repeated, unknown or null fields. Forging a class or a count, which doesn't compile.
- The time for amounts that are all multiples of a power of 2 or 10, a million merges of one member,
  a thousand summaries at once, and 50 million members. None took over 3 µs a member.
- README.md's table of widths for top shares, its advice to merge in pairs, shops' ranked lists one
  after another, and a few common prices among many rare ones.

### For the owner to decide
1. **More classes can give far wider bounds.** README.md names the sweeps as a gap, but says that
   more classes give tighter bounds, and advises trying again with more. Rank the amounts of its
   tier table, and add them in its sweeps. Every bound below holds the truth, and you didn't ask for
   narrow ones in every order. Should README.md warn that a larger limit may do worse?

   | Classes | Widest top share, in points | Gini | Fewest for half |
   |-|-|-|-|
   | 64 | 2.1 | 0.8212 to 0.8307 | 2,716 to 3,423 |
   | 256 | 52 | 0.4721 to 0.9098 | 941 to 149,353 |
   | 1,024 | 0.01 | 0.8270 to 0.8272 | 3,073 |

   With 128 classes it's 67 points. Merging each sweep in turn, at 256, gives 57, which is more than
   README.md's "worst that we found".
