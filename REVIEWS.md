# Reviews

## 2027-01-08, at 2d1acb0
**No bug found.**

### What I tried
All of it went through a separate program that added the package as README.md says.
- 10,000 random runs of adds, merges, self-merges and saves, with 1 to 13 classes or no limit, many
  ties, many members with 0, and totals up to the refusal. The classes matched a model of NOTES.md
  in another language. In 545,000 checks, every bound held what a full sort gives, the payers were
  exact where promised, and the floats and text were right.
- Saved summaries that were impossible, at the 63-bit limits, cut short, doubled, or changed in each
  byte. Nothing panicked. A summary of 14 million classes, over 1 GiB of JSON, read back too.
- A million members in rising, falling, scattered and swept orders, added and merged, with limits
  from 2 classes up. Summarizing them never took more than 5 s.
- README.md's three programs, which print what it says, and its advice on `must not panic`.

### For the owner to decide
README.md or NOTES.md names each of these, and each could hurt a user.
1. **A fine tier table of a very large summary takes minutes.** Add (i × 7,919) mod 1,000,003 for
   i = 0 to 999,999 into 1,000,000 classes, so that the answers are exact. That takes 0.2 s. A table
   of 100 equal tiers then takes 63 s, and I stopped one of 1,000 tiers after 450 s. Sorting them
   would do it in seconds. With 100,000 classes the two take 3 s and 25 s, so the size that you
   asked for is met. Should larger ones be quick too?
2. **Damage to a saved summary can go unnoticed.** Save 10, 20, 30, 40, 50, 60 and 70, in 2 classes.
   Change the JSON's sum from 280 to 290, and it reads back with a total of 290. Of the 184 ways to
   flip one bit of its bytes, 26 read back as another summary, such as one whose largest amount is
   66. Should the saved form have a checksum, or is that the job of whoever stores it?
3. **One small class that mixes 0 with payers spoils the count of many later payers.** Add 0 and 5
   to a summary with 1 class, merge it into an empty one with 256, and then add the million members
   of README.md's "How many paid". The payers are 398,600 to 400,001, though only two members came
   in mixed. An earlier version's saved class of (4, 20, 0, 10) gives 398,600 to 400,003. The bounds
   hold the truth, and follow your rule. This bears on the open question in NOTES.md.
4. **Some bounds are wide with the default 256 classes.** README.md's sweeps gave a Gini coefficient
   of 0.4721 to 0.9098, as it warns. It says that merged heavy tails leave a top share uncertain by
   "about 3 points". Random ones gave 3.1 to 3.8, and the amounts of its own tier table gave 4.6,
   merged in turn a thousand at a time.
