# Reviews

## 2027-01-07, at 3b95001

I found no wrong answer, lost count or panic. I found three kinds of plan that take minutes where
seconds would do.

### What I tried
- 8,000 drawn plans, through a built caller, against a model that I wrote for this review. They had
  every kind of rule, extreme ranges and odd names. Tests took turns, moved between runs and were
  discarded, also in the wrong run, among merges and loads. Reports, refusals, `times`, `meets` and
  promised scores all matched.
- A saved run cut at every byte, given twice, and with negative, repeated or huge counts. Each was
  refused. An empty plan, a goal of 2^63 - 1 and README.md's first example, added to a new project,
  all worked.
- About 90 large plans, for time. Starting and discarding 100,000 tests took 3 s with 1,000 points.

### Bugs
Times are from `stet build`, on a machine where one plan's time varied by up to twice. Bins are
`categories` named v0, v1 and so on, and every goal is 1.

**1. `suggest` takes minutes if a plan has two large sets of combinations, even with no rules.**
- Input: 34 points of 2 bins, one `combinations` of the first 17 and another of the last 17. That's
  262,212 goals. Call `suggest()` on a new run.
- Right: a few seconds. One of those sets alone takes 0.9 s. README.md gives 12 s for a million
  combinations of switches, and warns only of tangled rules.
- Seen: 59 s, and 115 s in another try. Sets of 15 and 16 points took 8 s and 31 s in that try, so
  twice the goals take four times as long. `limit: 1` is no way out.
- With points of 10 bins, a to f combined take 2 s. Also combining a and g to k takes that to 378 s.
  Combining g to l instead had no answer when I stopped it, after 8 minutes.

**2. `report` takes minutes if rules allow only a few of many pairs, as in a large state machine.**
- Input: a point with 1,000 bins, and `all_sequences` of length 2. Bin i may be followed only by
  (i * m + 1) mod 1,000, for m of 1, 7, 31 and 101, and one `forbid_sequence` for each i forbids the
  rest. For each i, two tests take its steps for m of 1 and 7. Call `report()`.
- Right: a few seconds. It has 4,882 goals, and the same hits without the rules take 3 s. README.md
  gives 5 to 40 s for a million combinations, and doesn't say that rules slow a report.
- Seen: 243 s, or 27 s with 500 bins. With 4 random successors and one random walk of 2,000
  observations, it took 394 s. `check` needs a report, so every run of the tests pays this.
- `ignore` does it too. Two points of 500 bins, with all but 4 pairs of each row ignored and 2 of
  those hit, took 11 s.

**3. `suggest` takes minutes if the first point of a large combination has a fixed order of steps.**
- Input: points a to f of 10 bins, all combined, and `all_sequences` of a, of length 2. Ten
  `forbid_sequence` rules let bin i of a be followed only by bin (i + 1) mod 10. Call `suggest()` on
  a new run.
- Right: about 9 s, which it takes if `combinations` lists a last. The goals and rules are the same,
  so this isn't README.md's case of tangled rules.
- Seen: 256 s.

### For the owner to decide
Each of these is as README.md or NOTES.md says, but could hurt a user. I saw each one.

1. **An ignored step hides a forbidden sequence.** Ignore cancel, forbid "refund, then refund", and
   declare all pairs. After refund, cancel, refund, `hits` of that forbidden pair is 1, yet `check`
   passes and the report has no word of it. The same skip does meet a goal, so an ignored step
   always counts in the run's favor. Should such a test fail the run?
2. **A discard in the wrong run takes another test's hits, with no warning.** A observes heads in
   one run, and B in another. Discarding B in A's run succeeds, and leaves heads with no hit. Then
   neither test can be discarded in its own run. The ticket accepts that a run can't tell.
3. **A test can be discarded in only one of the runs that hold it.** Merge a shard into a total, and
   then discard the test in the shard. The total keeps its hits, and discarding it there is refused
   with `:test_discarded`. Only merging the shards into a new total gets them out.
4. **A bin keeps its goal when all of its combinations are ignored.** With b of u or v, ignore a = x
   with b = u or v. Tests that try all four pairs score 83%, with "never tried: a is x". `suggest`
   lists it as blocked, but a minimum of 100 fails unless a test leaves b out.
5. **A typo gets past a forbidden case.** Refund, then "Refund", passes `check`, with a stray.
   An observation that's refused for an unknown point loses the forbidden case beside it, which
   matters if the runner catches that failure, discards the test and goes on.
6. **A saved run has no checksum.** With its entry in `matches` changed to "unseen", a run that saw
   a forbidden case loads and passes.
7. **Rules that look plain can be "tangled".** A point of 100 bins that may only rise, with all its
   pairs as goals, and a goal of 20 steps on another point, had no suggestions after 100 s.
