# situations

Every line of a program can run without anyone trying an empty cart with an expired coupon. This
Stet package finds such gaps. You declare the situations that matter, and your tests submit what
they observe. The package then scores the run, describes all that was missed as a few *holes*, and
fails the run if a test saw something that you forbade. It can also suggest the tests to write next.

## Getting a report
In an empty folder, make a program and add the package to it. Replace DIR with the path of the
folder that has this README. Adding it can take a minute, since Stet checks its proofs.

```sh
stet new . tool empty
stet add DIR local/situations
```

Replace src/main.stet with this program. It declares a *plan*, counts three tests in a *run*, and
prints the run's report.

```stet
import local/situations { Bin, Plan, Run, number, text, when }

fn main() {
  var plan = Plan.new()
  plan.categories("action", ["pay", "refund"])
  plan.categories("currency", ["USD", "EUR", "JPY"])
  plan.group("foreign", "currency", ["EUR", "JPY"])
  plan.point("cart", [Bin.exactly("empty", 0), Bin.at_least("filled", 1)])
  plan.combinations("payments", ["action", "currency"])
  plan.forbid("refund of nothing", [when("action", ["refund"]), when("cart", ["empty"])])

  var run = Run.new(plan)
  for currency in ["USD", "EUR", "JPY"] {
    var test = run.start_test("checkout in {currency}")
    run.observe(edit test, [text("action", "pay"), text("currency", currency), number("cart", 2)])
    if currency == "USD" {
      run.observe(edit test, [text("action", "refund"), text("currency", "USD"), number("cart", 2)])
    }
  }

  report = run.report()
  Console.print("{report}")
  report.check()  // This fails if a forbidden case was seen.
}
```

Run it with `stet run`, and it prints this:

```text
10 of 13 goals met (76%), by 4 observations in 3 tests

action: 2 of 2 goals met (100%)
currency: 3 of 3 goals met (100%)
cart: 1 of 2 goals met (50%)
  never tried: cart is empty (1 goal)
payments: 4 of 6 goals met (66%)
  never tried: action is refund, and currency is any foreign (2 goals)
```

Each "never tried" line is a hole. Before you rely on a score, read the [warnings](#warnings).

## Declaring a plan
A *point* is something that tests observe, such as a currency. Its *bins* are named ranges of whole
numbers, or categories of text. So observe a price in cents, and a duration in milliseconds. A
*goal* is a bin, a combination or a sequence that your tests should hit. It needs one hit, unless
its declaration asks for more with `goal: n`.

| Call | What it declares |
|-|-|
| `point(name, bins)` | A point. Make its bins with `Bin.between`, `exactly`, `at_least`, `at_most`, `one_of` and `otherwise`. They may not overlap. |
| `categories(name, texts)` | A point with one bin for each text. |
| `group(name, point, bins)` | A name for several bins, for use in rules, in steps and in the words of a hole. |
| `combinations(name, points)` | A goal for every combination of these points' bins. |
| `sequences(name, point, steps)` | A goal for every way to take one bin from each step, as in `[["pay"], ["refund", "cancel"]]`. |
| `all_sequences(name, point, length)` | A goal for every sequence of that length. |
| `ignore([when(point, bins), …])` | A combination, or a bin, that has no goal. An observation that holds it counts toward nothing. |
| `forbid(name, [when(point, bins), …])` | One that has no goal, and fails the run if it's seen. |
| `ignore_sequence(point, steps)` | A sequence that has no goal. |
| `forbid_sequence(name, point, steps)` | One that has no goal, and fails the run if it's seen. |

A misspelled name or an overlap fails at once with a `Mistake`.

## Counting and reporting
| Call | What it does |
|-|-|
| `run.start_test(name)` | Returns a `Test`. Start one for each test, since it remembers that test's sequences. |
| `run.observe(edit test, readings)` | Counts values that were seen together. Leave out the points that don't apply. |
| `run.discard(edit test)` | Takes back all that a failed test counted, apart from its forbidden cases and strays. It ends the test, so start a new one for a retry. |
| `run.hits(name, bins)` | Returns one count, as in `run.hits("payments", ["pay", "EUR"])`. |
| `run.merge(other)` | Adds the counts of another run of the same plan. Give each thread or process its own run. |
| `run.to_json()`, `Run.from_json(plan, source)` | Carry a run from one process to another. |
| `run.report()` | Returns the `score`, the `sections` with their `holes`, the `violations`, which are forbidden cases that were seen, and the `strays`, which are values that were in no bin. |
| `report.check(min_percent: 90)` | Fails if a forbidden case was seen, or if the score is under the minimum, which is optional. |

A hole has a `description`, and `sides` that list its bins. The broadest comes first. Holes may
overlap, and they aren't always the fewest possible.

## Suggesting the tests to write next
`run.suggest()` returns a short list of tests that would meet the remaining goals. For the run
above, `Console.print("{run.suggest()}")` prints this:

```text
13 of 13 goals met (100%), after 3 suggestions

Run 1 time, to meet 1 goal:
  action is refund, and currency is EUR, and cart is filled (1)
Run 1 time, to meet 1 goal:
  action is refund, and currency is JPY, and cart is filled (1)
Run 1 time, to meet 1 goal:
  action is pay, and currency is USD, and cart is empty (0)
```

A program can read the same answer. `run.suggest(limit: 2)` gives only the first two suggestions,
and the same blocked goals.

| Field | What it holds |
|-|-|
| `advice.suggestions` | The tests, with those that meet most goals first. They aren't always the fewest possible. |
| `suggestion.observations` | The test's steps. Each gives every point a bin, in declared order, and has `readings` that you can pass to `observe`. |
| `suggestion.times`, `meets` | How many times to run it, each as a separate test, and how many more goals that meets. |
| `advice.score` | The score that the run would have after these suggestions. |
| `advice.blocked` | The unmet goals that no test could hit while giving every point a bin and keeping clear of all that's ignored or forbidden. Each has its `declaration`, its `bins` and a `description`. They stay in the score and the holes. |

## Warnings
### A forbidden case can go unnoticed
- **A run doesn't see later declarations.** Finish the plan before you call `Run.new`.
- **A value that's in no bin doesn't fail a run,** so "jpy" gets past a rule that forbids "JPY". To
  catch it, give the point a `Bin.otherwise("unknown")`, and forbid that bin.
- **A refused observation counts for nothing.** If it names an unknown point, or one point twice,
  `observe` fails, and even a forbidden case in it is lost. If you catch that failure and go on,
  `check` can pass.
- **A forbidden sequence is looked for in only two ways:** among all that a test observed, and among
  just the observations that weren't ignored. So with trial mode ignored, refund (trial), pay
  (trial), refund (live) gets past a rule on "refund, then refund".
- **A saved run has no checksum.** It loads with the counts that are in its text, even if someone
  has changed them.

### A score can mislead
- **An ignored observation doesn't break a sequence.** With "cancel" ignored, pay, cancel, refund
  meets the goal "pay, then refund", or fails the run if that's forbidden.
- **An observation is ignored whole,** even if the rule is about another point. With trial mode
  ignored, pay (live), refund (trial), pay (live) meets "pay, then pay", and refund gets no hit.
- **A rule can take away all of a declaration's goals.** If you ignore "cancel", the sequence "pay,
  then cancel, then refund" is reported as "0 of 0 goals met (100%)". It isn't suggested, and isn't
  listed as blocked.
- **A bin keeps its goal when all of its combinations are ignored.** If you ignore refunds in every
  currency, "refund" stays a hole until a test observes it without a currency. If it shouldn't be
  a goal, ignore the bin itself.
- **A run that's merged twice counts twice,** so one hit could meet a goal of 2.

### A goal can be blocked, yet easy to meet
A suggestion never leaves a point out. So if you forbid both bins of a point "error", nothing is
suggested and every unmet goal is blocked, though a test that leaves "error" out could meet them.
Give such a point one more bin, such as "none", that isn't forbidden.

### A discard needs the right run
- **A test can be discarded only once, and that changes only one run.** If you merge a shard into a
  total and then discard the test in the shard, the total keeps its hits, and refuses to discard it
  with `:test_discarded`. So discard a test before you save or merge its run, or else only in the
  total.
- **A discard in the wrong run can take another test's hits.** A run keeps no list of its tests. It
  refuses a test of another plan, or with `:test_not_in_run` one that its counts are too low to
  hold, but it can't tell beyond that. The test that lost its hits may then be refused in turn.

### Some plans are slow
A run keeps 8 bytes for each combination, and doesn't grow as tests go on. In a small plan, an
observation takes about a microsecond. With a million combinations, a report takes up to 11 s, and
suggestions take 2 to 5 s, with or without a limit. The plans below are known to take longer. The
times are from `stet build`, and a switch is a point with two bins.

- **Tangled rules can make `suggest` very slow,** since its search never gives up. With 300 random
  rules on pairs of 20 points with 10 bins, it took 40 s. Plain rules can do it too. A point of 100
  bins that may only rise, with all its pairs as goals, beside a goal of 20 steps on another point,
  had no answer after 100 s.
- **`suggest` is slow if it has a great many bins to choose.** Two sets of 20 switches took 50 s,
  20,000 separate switches 16 s, every triple of 100 switches 9 s, and every pair of 700 took 8 s.
  A million combinations beside a goal of 30 steps took 13 s.
- **`report` is slow if it finds over 100,000 broad holes.** With 20 switches, hit wherever at most
  9 are off, it took 26 s.
- **Declaring thousands of bins for one point is slow.** It took 20 s for 100,000 bins, and 9 s for
  rules on each of 3,000 bins.
- **Observing is slow in a plan with a great many declarations.** With every pair of 700 switches,
  each observation took 13 ms.

## What's proved
Stet proves these for every plan and every test, in calls that return.

- A declaration stores what you named, and one that's refused changes nothing.
- An observation that isn't ignored or refused adds one hit to each bin, combination and sequence
  that it completes. Nothing else gets a hit, and no sequence spans two tests.
- The score counts exactly the goals, and those that were met. A bin or a combination that's ignored
  or forbidden has no goal.
- The holes' sides list every unmet goal and no met one, and their sizes are exact.
- If a test observes a forbidden combination or sequence, and isn't refused, `check` fails. That
  holds even if the case is also ignored, and no later observation, merge or discard takes it back.
- Merged counts are the sums of their parts, and a saved run loads with the same counts. Either is
  refused if a count would be over 2^62. Loading relies on the claims of Stet's JSON library.
- A discard subtracts exactly the hits that its test added, and one that's refused changes nothing.
  If two tests take turns and you discard one, the hits are as if it had never run.
- Nothing in a suggestion is refused, ignored, forbidden or a stray. The blocked goals are exactly
  as described above, and without a limit, every other unmet goal is hit by a suggestion.
- No call fails an index, a contract or an arithmetic check in this package's code.

Three things are checked at run time instead, and panic: that a count stays under 2^63, that a run
has under 2^63 goals, and that the percentage of a `Score` that you build yourself fits in an Int.
Nothing is proved about time or memory, nor that a report recurses at most 49 calls deep.

## What's only tested
The tests compare the package with a slow model on drawn plans. That, or an example, is all that
checks the rest, and these in particular:

- A valid declaration is accepted, and a bad call gets the right `Mistake`.
- `when`, `number`, `text`, `Bin.exactly`, `at_least`, `at_most` and `otherwise` do as they say.
- A sequence loses its goal if it has an ignored or forbidden case before its last step.
- Descriptions, printed reports and printed suggestions say the right thing, and a finding gives the
  right first example.
- No two holes could be one, they come broadest first, and they list no bin needlessly.
- Several discards in one run give the right counts, and a run that never had a test refuses to
  discard it just if a count is too low.
- A saved run is refused if it's cut short or doesn't fit the plan. So is a saved run or a test of
  another plan, which is told apart by a SHA-256 hash.
- Following the suggestions gives the promised score, and their `times` and `meets` are exact.
- The search for suggestions ends, and gives a short list, in the right order and with the right
  values. The same plan and hits always get the same list.

## Where things are
| Path | What's there |
|-|-|
| situations.stet | The names that you import. |
| core/ | The code, with each module's tests beside it. core/proved.stet has the claims that span several calls. |
| tests/ | Tests of the whole package, and the slow model. `stet test` runs them, with those in core/. |
| test/ | Scripts that try and time a real build on large plans. Only `stet test --scripts` runs them. |
| fixtures/ | The plans and helpers that tests and scripts share. |
| demo/ | A longer example, with sequences and a merge. `stet run demo/main.stet` runs it. |
| proofs/, saved/ | What Stet keeps for `stet prove`, and its record of a saved run's layout. |
| SPEC.md, NOTES.md | The owner's brief, and the rules that this page leaves out. |
