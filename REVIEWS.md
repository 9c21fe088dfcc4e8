# Reviews

## 2027-01-07, at 3b95001

I found no wrong answer, lost count or panic. I found three kinds of plan that take minutes where
seconds would do.

### What I tried
- 8,000 drawn plans, through a built caller, against a model that I wrote for this review. They had
  every kind of rule, extreme ranges and odd names. Tests took turns, moved between runs and were
  discarded, also in the wrong run, among merges and loads. Reports, refusals, `times`, `meets` and
  promised scores all matched.
- A saved run cut at every byte, given twice, and with negative, repeated or huge counts. Each was
  refused. An empty plan, a goal of 2^63 - 1 and README.md's first example, added to a new project,
  all worked.
- About 90 large plans, for time. Starting and discarding 100,000 tests took 3 s with 1,000 points.

### Bugs
Times are from `stet build`, on a machine where one plan's time varied by up to twice. Bins are
`categories` named v0, v1 and so on, and every goal is 1.

**1. `suggest` takes minutes if a plan has two large sets of combinations, even with no rules.**
- Input: 34 points of 2 bins, one `combinations` of the first 17 and another of the last 17. That's
  262,212 goals. Call `suggest()` on a new run.
- Right: a few seconds. One of those sets alone takes 0.9 s. README.md gives 12 s for a million
  combinations of switches, and warns only of tangled rules.
- Seen: 59 s, and 115 s in another try. Sets of 15 and 16 points took 8 s and 31 s in that try, so
  twice the goals take four times as long. `limit: 1` is no way out.
- With points of 10 bins, a to f combined take 2 s. Also combining a and g to k takes that to 378 s.
  Combining g to l instead had no answer when I stopped it, after 8 minutes.

**2. `report` takes minutes if rules allow only a few of many pairs, as in a large state machine.**
- Input: a point with 1,000 bins, and `all_sequences` of length 2. Bin i may be followed only by
  (i * m + 1) mod 1,000, for m of 1, 7, 31 and 101, and one `forbid_sequence` for each i forbids the
  rest. For each i, two tests take its steps for m of 1 and 7. Call `report()`.
- Right: a few seconds. It has 4,882 goals, and the same hits without the rules take 3 s. README.md
  gives 5 to 40 s for a million combinations, and doesn't say that rules slow a report.
- Seen: 243 s, or 27 s with 500 bins. With 4 random successors and one random walk of 2,000
  observations, it took 394 s. `check` needs a report, so every run of the tests pays this.
- `ignore` does it too. Two points of 500 bins, with all but 4 pairs of each row ignored and 2 of
  those hit, took 11 s.

**3. `suggest` takes minutes if the first point of a large combination has a fixed order of steps.**
- Input: points a to f of 10 bins, all combined, and `all_sequences` of a, of length 2. Ten
  `forbid_sequence` rules let bin i of a be followed only by bin (i + 1) mod 10. Call `suggest()` on
  a new run.
- Right: about 9 s, which it takes if `combinations` lists a last. The goals and rules are the same,
  so this isn't README.md's case of tangled rules.
- Seen: 256 s.

### For the owner to decide
Each of these is as README.md or NOTES.md says, but could hurt a user. I saw each one.

1. **An ignored step hides a forbidden sequence.** Ignore cancel, forbid "refund, then refund", and
   declare all pairs. After refund, cancel, refund, `hits` of that forbidden pair is 1, yet `check`
   passes and the report has no word of it. The same skip does meet a goal, so an ignored step
   always counts in the run's favor. Should such a test fail the run?
2. **A discard in the wrong run takes another test's hits, with no warning.** A observes heads in
   one run, and B in another. Discarding B in A's run succeeds, and leaves heads with no hit. Then
   neither test can be discarded in its own run. The ticket accepts that a run can't tell.
3. **A test can be discarded in only one of the runs that hold it.** Merge a shard into a total, and
   then discard the test in the shard. The total keeps its hits, and discarding it there is refused
   with `:test_discarded`. Only merging the shards into a new total gets them out.
4. **A bin keeps its goal when all of its combinations are ignored.** With b of u or v, ignore a = x
   with b = u or v. Tests that try all four pairs score 83%, with "never tried: a is x". `suggest`
   lists it as blocked, but a minimum of 100 fails unless a test leaves b out.
5. **A typo gets past a forbidden case.** Refund, then "Refund", passes `check`, with a stray.
   An observation that's refused for an unknown point loses the forbidden case beside it, which
   matters if the runner catches that failure, discards the test and goes on.
6. **A saved run has no checksum.** With its entry in `matches` changed to "unseen", a run that saw
   a forbidden case loads and passes.
7. **Rules that look plain can be "tangled".** A point of 100 bins that may only rise, with all its
   pairs as goals, and a goal of 20 steps on another point, had no suggestions after 100 s.

## 2027-01-07, second review, at ba677f6

I found no wrong answer, lost count or panic either. I found two more kinds of plan that take
minutes where seconds would do. The code hasn't changed, so the three bugs above are still open.

### What I tried
- 3,000 runs built from a known answer: all was hit but 2 to 4 chosen holes, with up to 10 `ignore`
  rules. Six reports had one hole more than I'd chosen, and the rest had no more.
- Runs saved by builds of 48564eb and 7eff861, from before discards. Both loaded and gave the same
  report. A save also loaded with its keys sorted and CR LF line ends, with a byte order mark, with
  NUL and emoji in a stray, and with 100 million combinations.
- The package in another project's `stet test`, with a report on a million combinations. Eight tasks
  with a run each, and discards, merged to the same counts and suggestions as the runs made in turn.
- About 80 large plans, for time, many with hits in a pattern and not at random. They had sequences
  of up to 1,000 steps, 50,000 bins, 89,000 rules, and rules that chain 20 points.

### Bugs
Times are from `stet build`. Switches are `categories` of off and on, and every goal is 1.

**1. `report` takes minutes if tests stay near the defaults, even with no rules.**
- Input: 20 switches, all in one `combinations`. One test for each setting that has at most 3
  switches on, which is 1,351 tests of one observation. Call `report()`.
- Right: about 24 s, which it takes for as many tests with random settings. README.md gives up to
  40 s for this plan with hits at random, and doesn't say that hits in a pattern are slower. Real
  tests are seldom random, and `check` needs a report, so every run of the tests pays this.
- Seen: 371 s, and 354 s in another try. With at most 2 on, which is 211 tests, it took 144 s
  against 21 s. With at most 5 on, it had no answer when I stopped it, after 7 minutes.
- Points of 10 bins do it too. With six combined, and a hit on each combination whose bins'
  positions, from 0, add up to under 20, it took 153 s. README.md gives 5 s for that plan.

**2. Declaring every pair of many points takes minutes, before any test has run.**
- Input: 1,000 switches p0 to p999, and a `combinations` for each pair, named as in "p3 p7". That's
  499,500 calls and 2 million goals, and there's no other way to ask for every pair.
- Right: a few seconds. For 700 switches, `Run.new` and `report` together take 0.5 s. README.md
  warns only that a point with many bins is slow to declare. Each process that makes or loads a run
  has to declare the plan.
- Seen: the calls hadn't finished when I stopped them, after 9 minutes. 300 switches took 1.4 s,
  500 took 13 s and 700 took 86 s. Every triple of 100 switches took 23 s.

### For the owner to decide
Each of these is as README.md or NOTES.md says, but could hurt a user. I saw each one.

1. **A point that tests should leave out blocks goals that are easy to meet.** Declare action (pay,
   refund) and error (timeout, crash), and forbid both errors. `suggest` gives no suggestions, and
   calls pay and refund blocked, yet a test that observes just those two scores 100%. Likewise,
   forbidding cash with every card brand blocks every goal that has cash. README.md tells tests to
   leave out points that don't apply. Should a suggestion be allowed to?
2. **A rule can take away all of a declaration's goals, with no warning.** Declare the sequence
   "pay, cancel, refund", and ignore cancel. Its section says "0 of 0 goals met (100%)", a test of
   pay and refund gives the run 100%, and nothing is listed as blocked.
3. **A `forbid` that comes after `Run.new` is accepted, and does nothing for that run.** Forbid
   refund just after making the run, and observe a refund. The report has no violation.
4. **An observation that's ignored for one point's sake drops the other points' steps too.** Ignore
   mode = trial. Then pay (live), refund (trial), pay (live) meets "pay, then pay", though no rule
   names an action. README.md's warning shows only a step whose own bin is ignored.
