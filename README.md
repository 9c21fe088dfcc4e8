# situations

Every line of a program can run without anyone trying an empty cart with an expired coupon. With
this Stet package you declare the situations that matter, and your tests submit what they observe.
It counts hits against goals, watches for forbidden cases, merges runs, and condenses all that was
missed into a few holes. Then it suggests the tests that would close them.

Add it to your project with `stet add DIR local/situations`, where DIR is this folder.

```stet
import local/situations { Bin, Plan, Run, number, text, when }

fn main() {
  var plan = Plan.new()
  plan.categories("action", ["pay", "refund"])
  plan.categories("currency", ["USD", "EUR", "JPY"])
  plan.group("foreign", "currency", ["EUR", "JPY"])
  plan.point("cart", [Bin.exactly("empty", 0), Bin.at_least("filled", 1)])
  plan.combinations("payments", ["action", "currency"])
  plan.forbid("refund of nothing", [when("action", ["refund"]), when("cart", ["empty"])])

  var run = Run.new(plan)
  for currency in ["USD", "EUR", "JPY"] {
    var test = run.start_test("checkout in {currency}")
    run.observe(edit test, [text("action", "pay"), text("currency", currency), number("cart", 2)])
    if currency == "USD" {
      run.observe(edit test, [text("action", "refund"), text("currency", "USD"), number("cart", 2)])
    }
  }

  report = run.report()
  Console.print("{report}")
  report.check()  // This fails if a forbidden case was seen.
}
```
```text
10 of 13 goals met (76%), by 4 observations in 3 tests

action: 2 of 2 goals met (100%)
currency: 3 of 3 goals met (100%)
cart: 1 of 2 goals met (50%)
  never tried: cart is empty (1 goal)
payments: 4 of 6 goals met (66%)
  never tried: action is refund, and currency is any foreign (2 goals)
```

demo/main.stet is a longer program, with sequences and a merge. `stet run demo/main.stet` runs it.

## Declaring a plan
A *point* is something that tests observe, and its *bins* are named ranges of whole numbers or
categories of text. Observe a price in cents, and a duration in milliseconds. Each declaration that
has goals takes `goal: n`, the hits that each of them needs, which is 1 if you leave it out.

| Call | What it declares |
|-|-|
| `point(name, bins)` | A point. Make its bins with `Bin.between`, `exactly`, `at_least`, `at_most`, `one_of` and `otherwise`. They may not overlap. |
| `categories(name, texts)` | A point with one bin for each text. |
| `group(name, point, bins)` | A name for several bins, for use in rules, in steps and in the words of a hole. |
| `combinations(name, points)` | A goal for every combination of these points' bins. |
| `sequences(name, point, steps)` | A goal for every way to take one bin from each step, as in `[["pay"], ["refund", "cancel"]]`. |
| `all_sequences(name, point, length)` | A goal for every sequence of that length. |
| `ignore([when(point, bins), …])` | A combination, or a bin, that has no goal. An observation that holds it counts toward nothing. |
| `forbid(name, [when(point, bins), …])` | One that has no goal, and fails the run if it's seen. |
| `ignore_sequence(point, steps)` | A sequence that has no goal. |
| `forbid_sequence(name, point, steps)` | One that has no goal, and fails the run if it's seen. |

A misspelled name or an overlap fails at once with a `Mistake`. Finish a plan before `Run.new`,
since a run doesn't see later declarations.

**An ignored observation doesn't break a sequence.** With "cancel" ignored, a test that does pay,
cancel, refund meets the goal "pay, then refund", though it didn't try them back to back. If that
sequence is forbidden instead, the run fails.

**A forbidden sequence is checked in only two ways:** among all that a test observed, and among just
those observations that weren't ignored. An observation that completes it both ways counts once. A
match that would use one ignored observation and skip another isn't found. So with trial mode
ignored, refund (trial), pay (trial), refund (live) gets past a rule on "refund, then refund".

**A value that's in no bin doesn't fail a run,** so "jpy" gets past a rule that forbids "JPY". To
make it fail, give the point a bin for other values, and forbid that bin:

```stet
plan.point("currency", [
  Bin.one_of("USD", ["USD"]),
  Bin.one_of("JPY", ["JPY"]),
  Bin.otherwise("unknown"),
])
plan.forbid("unknown currency", [when("currency", ["unknown"])])
```

## Counting and reporting
| Call | What it does |
|-|-|
| `run.start_test(name)` | Returns a `Test`. Start one for each test, since it remembers that test's sequences. |
| `run.observe(edit test, readings)` | Counts values that were seen together. Leave out the points that don't apply. |
| `run.discard(edit test)` | Takes back the hits of a test that failed, as shown below. |
| `run.hits(name, bins)` | Returns one count, as in `run.hits("payments", ["pay", "EUR"])`. |
| `run.merge(other)` | Adds the counts of another run of the same plan. Give each thread or process its own run. |
| `run.to_json()`, `Run.from_json(plan, source)` | Carry a run from one process to another. |
| `run.report()` | Returns the `score`, the `sections` with their `holes`, the `violations`, and the `strays`, which are values that were in no bin. |
| `report.check(min_percent: 90)` | Fails if a forbidden case was seen, or if the score is under the minimum, which is optional. |

**A run that's merged twice counts twice,** so one hit could meet a goal of 2. Merge each run once.

A hole has a `description`, and `sides` that list its bins. Holes may overlap. No two of them could
be one, though they aren't always the fewest possible.

A run keeps 8 bytes for each combination, and doesn't grow as tests go on. An observation takes
about a microsecond in a small plan. See [How long it takes](#how-long-it-takes) for large ones.

## Discarding a test that failed
A test that fails halfway has shown nothing. Keep its `Test` until you know how it went, and discard
it if it failed. For a retry, start a new one.

```stet
var test = run.start_test("checkout in USD")
run.observe(edit test, [text("action", "pay"), text("currency", "USD"), number("cart", 2)])
if not has_passed { run.discard(edit test) }
```

That takes back every hit that it added, so the score, the holes and the suggestions are as if it
had never run. The report's numbers of tests, observations and ignored observations leave it out.
Other tests keep their hits, and those that are under way go on. The discarded test is over, so
observing with it or discarding it again fails with `:test_discarded`.

**A forbidden case still fails the run,** even if only a discarded test saw it. Values that were in
no bin stay listed too.

**Discard a test in a run that holds all that it did:** the one that it ran in, or one that this was
loaded or merged into. A run of another plan refuses with `:test_of_another_plan`, and one whose
counts are too low to hold the test refuses with `:test_not_in_run`. A refusal changes nothing.
**A run can't tell beyond that,** since it keeps no list of its tests. If it never had the test, but
its counts are high enough, it loses other tests' hits. If it has the test twice, it keeps one copy.

A discard lasts through saves, loads and merges, but changes only the run that you call it on. An
earlier save, or another run that has the test, still has its hits, and adds them if it's merged in.

A `Test` keeps one count for each bin, combination and sequence that it has hit, so a discard's time
depends on those and not on the plan's size. With a million combinations, starting and discarding
100,000 tests of one observation each took 0.15 s.

## Suggesting the tests to write next
`run.suggest()` returns a short list of tests that would meet the remaining goals. For the run at
the top, `Console.print("{run.suggest()}")` prints:

```text
13 of 13 goals met (100%), after 3 suggestions

Run 1 time, to meet 1 goal:
  action is refund, and currency is EUR, and cart is filled (1)
Run 1 time, to meet 1 goal:
  action is refund, and currency is JPY, and cart is filled (1)
Run 1 time, to meet 1 goal:
  action is pay, and currency is USD, and cart is empty (0)
```

A program can read the same answer, and submit it as it is. A limit, of 1 or more, takes that many
from the front of the list.

```stet
advice = run.suggest(limit: 2)
for suggestion in advice.suggestions {
  for _ in 0..suggestion.times {
    var test = run.start_test("suggested")  // Each time is a separate test.
    for observation in suggestion.observations {
      // A real test would put the shop in this situation here, and check what it did.
      run.observe(edit test, observation.readings)
    }
  }
}
// The run's score is now advice.score, which is 12 of 13.
```

| Field | What it holds |
|-|-|
| `advice.suggestions` | The tests, with those that meet most first. None holds anything that's ignored or forbidden, and none is longer than the longest sequence that's a goal. They aren't always the fewest possible. |
| `suggestion.observations` | Each has `bins` and `readings`, with one for every point, in declared order. |
| `suggestion.times`, `meets` | How many times to run it, and how many goals that newly meets, after the suggestions before it. |
| `advice.score` | The score that the run would have after them all. |
| `advice.blocked` | The unmet goals that no test could hit while giving every point a bin and keeping clear of all that's ignored or forbidden. Each has its `declaration`, its `bins` and a `description`. They stay in the score and the holes, and a limit doesn't change them. |

A range's value is its number nearest to zero, and a list of texts gives its first. The bin for
other values gives a free number if the point's other bins are all ranges and leave one, and else a
free text. Asking changes nothing in the run, and the same plan and hits always get the same answer.

## How long it takes
These times are from `stet build`. A switch is a point with two bins.

| Call | Plan | Time |
|-|-|-|
| Declaring | Every pair of 700 switches, or every triple of 100 | 0.1 s |
| | 1,000 states, each with a rule that leaves it 4 successors | 0.4 s |
| `report` | Any of those | Under 1 s |
| | 10,000, 100,000 or a million combinations of points with 10 bins, hit at random | 0.01, 0.2 or 3 s |
| | That million, hit near the defaults | 2 to 6 s |
| | A million combinations of 20 switches, hit at random | Up to 11 s |
| | Those switches, hit wherever at most 3 are on | 0.3 s |
| `suggest` | Every pair of 20 points with 10 bins, which takes 225 suggestions | 0.04 s |
| | A million combinations, of points with 10 bins or of switches | 2 or 5 s |
| | Two sets of 17 switches | 4 s |
| | Two sets of a million combinations, of points with 10 bins | 6 to 8 s |

A limit doesn't make `suggest` quicker. These kinds of plan are known to be slow:

- **Tangled rules can make `suggest` very slow.** A goal is only called blocked once every way to
  hit it has been ruled out, and the search never gives up. At worst, its time grows exponentially
  with the points and steps that rules tie together. With random rules on pairs of 20 points with 10
  bins, 200 rules took 0.4 s, and 300, which left few ways through, took 40 s. Plain rules can do it
  too: a point of 100 bins that may only rise, with all its pairs as goals, beside a goal of 20
  steps on another point, had no answer after 100 s.
- **`suggest`, with a great many bins to choose.** Two sets of 20 switches took 50 s, every pair of
  700 switches 8 s, every triple of 100 took 9 s, and 20,000 separate switches 16 s. A million
  combinations beside a goal of 30 steps took 13 s.
- **`report`, with over 100,000 broad holes.** 20 switches, hit wherever at most 9 are off, took
  26 s.
- **Declaring thousands of bins for one point.** Each pair of its bins is compared, which took 0.2 s
  for 10,000 bins and 20 s for 100,000. Each name in a rule, a step or a group is also looked for
  among all of the point's bins and groups, so the rules for 3,000 states took 9 s.
- **Observing in a plan with a great many declarations.** Each observation goes through them all,
  which took 13 ms with every pair of 700 switches.

## What's proved
These hold for every plan and every test, in calls that return. Nothing is proved about how long a
call takes. core/proved.stet has the rules that span several calls.

- **Declarations.** One that's accepted stores the points, bins, steps and goal that it named, with
  each group standing for its bins. One that's refused changes nothing, and none takes back another.
- **Observations.** One is accepted if its test is of the run's plan and isn't discarded, and it
  names only declared points, each once. Any other is refused, and changes nothing. Each value goes
  to the one bin that lists it, or else to the bin for other values, if there is one. An observation
  that isn't ignored adds one hit to each bin, combination and sequence that it completes, and none
  to any other. `hits` returns the count that has the names it was given, and fails if there's none.
- **Holes.** Their `sides` list every combination that missed its goal, and none that met it. They
  may also list ignored and forbidden ones, which have no goal. A hole's `size` and `untried` count
  exactly the goals that its sides list. The bins and groups that are chosen to describe a side
  stand for exactly that side's bins.
- **The score** counts exactly the goals, and those that were met. Its percentage is their ratio,
  rounded down. A bin or a combination that's ignored or forbidden has no goal, but a rule on two
  points leaves each of their bins its own goal. An ignored observation adds no hits, and makes no
  difference to later ones.
- **Forbidden cases.** If you forbid a combination, or a sequence of any length, and a test observes
  it, the report names it and its `check` fails. That holds even if it's also ignored. No later
  observation, merge or discard takes it back, and merging it into another run carries it over.
  A refused observation doesn't count. A sequence counts once for each observation that completes
  it, among all that its test observed or among those that weren't ignored. An observation that adds
  a hit to a forbidden bin, combination or sequence always fails the run.
- **Sequences.** A test starts with no history, and only its own observations are added to that.
  Sequences are matched against that history and nothing else, so none spans two tests. Those that
  are goals skip what was ignored.
- **Merging.** Merged counts are the sums of their parts. A merge succeeds unless the plans differ
  or a sum would be over 2^62, and one that fails changes nothing.
- **Discarding.** A discard ends the test, and subtracts exactly what it added to the hits and to
  the numbers of tests, observations and ignored observations. Forbidden cases and strays stay, and
  no count goes negative. A refused discard changes neither the run nor the test. It's up to you to
  pick a run that holds the test.
- **Other tests keep their hits.** If two tests take turns in a run, in any order, you can discard
  one, and the hits and those numbers are as if it had never run. You can also discard it in a run
  that its own was saved, loaded and merged into. Both assume that no saved run was edited, and that
  nothing else was discarded since the test began. Several discards together are only tested.
- **Saving.** What `to_json` writes is read back with the same plan as the same counts, unless one
  is over 2^62, and then it's refused. So sums and forbidden cases survive the trip between
  processes. This relies on the claims of Stet's own JSON library.
- **Suggestions.** Each observation names a bin for every point, in declared order, and has a value
  in that bin. No suggestion is longer than the longest sequence that's declared as a goal, or than
  one observation if there's none. If you submit them as given, nothing is refused, ignored,
  forbidden or a stray. Without a limit, each unmet goal that isn't blocked is hit by a suggestion.
  That it's hit often enough, and the promised score, are only tested.
- **Blocked goals.** They're exactly the unmet goals that no test of any length could hit, while
  giving every point a bin and keeping clear of every rule. A limit doesn't change them.
- **Panics.** No call can fail an index, a contract or an arithmetic check in this package's code.

Three things are still checked at run time, and panic: that a count stays under 2^63, which would
take 2^62 calls to break; that a run has under 2^63 goals, which memory couldn't hold; and that
the percentage of a `Score` that you build yourself fits in an Int. A plan that's too large can also
run out of memory. A goal under 1, or a minimum that isn't a percentage, is stopped by its type in
your own code. A report recurses at most 49 calls deep, though that bound isn't proved.

## What's only tested
tests/ compares whole reports with a slow model, on drawn plans with ranges, other values, groups,
goals and rules. Its tests take turns, are refused or discarded, and go on after merges and saves.
That, or an example, is all that checks these:

- That a valid declaration is accepted, and which `Mistake` a bad call gets.
- The one-line helpers `when`, `number`, `text`, `Bin.exactly`, `at_least`, `at_most` and
  `otherwise`. What `between` and `one_of` hold is proved.
- Which goal sequences lose their goal for containing an ignored or forbidden case before their last
  step.
- Joining a hole's terms into its `description`, quoting a name such as "cash or card" there, and
  printing a report. The tests read each description back, and compare it with the sides.
- That no two holes could be one, and that they come broadest first and list no bin needlessly.
- Which test and observation a finding gives as its first example.
- Several discards in one run, among many tests, merges and saves. Each call's part is proved.
- That a run that never had a test refuses to discard it just if one of its counts is too low, and
  that discarding is quick in a large plan.
- That `from_json` refuses text that's cut short, or whose counts don't fit the plan. It has no
  checksum, so it accepts a count that was changed to another.
- That `from_json` refuses a run of another plan, as `observe` and `discard` do a test of one. They
  tell plans apart by a SHA-256 hash of their declarations.

On drawn plans, tests/ also submits each suggestion to the run, and on small ones with tangled rules
it tries every test that could hit a blocked goal. That, or an example, is all that checks these:

- That each suggestion's `times` and `meets` are exact, and that you get the promised score, so
  that the blocked goals are the only ones left unmet.
- That the list is short and has those that meet most first, and that a limit takes from its front.
- Which of a bin's values is suggested, and the order of the blocked goals.
- That the same plan and hits get the same answer after a merge, a save or a load.
- That the search for a test comes to an end, and how the answer is printed.

The scripts in test/ time a real build on large plans, both fixed and drawn.
