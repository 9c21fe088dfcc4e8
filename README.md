# situations

Every line of a program can run without anyone trying an empty cart with an expired coupon. With
this Stet package you declare the situations that matter, and your tests submit what they observe.
It counts hits against goals, watches for forbidden cases, merges runs, and condenses all that was
missed into a few holes.

Add it to your project with `stet add DIR local/situations`, where DIR is this folder.

```stet
import local/situations { Bin, Plan, Run, number, text, when }

fn main() {
  var plan = Plan.new()
  plan.categories("action", ["pay", "refund"])
  plan.categories("currency", ["USD", "EUR", "JPY"])
  plan.group("foreign", "currency", ["EUR", "JPY"])
  plan.point("cart", [Bin.exactly("empty", 0), Bin.at_least("filled", 1)])
  plan.combinations("payments", ["action", "currency"])
  plan.forbid("refund of nothing", [when("action", ["refund"]), when("cart", ["empty"])])

  var run = Run.new(plan)
  for currency in ["USD", "EUR", "JPY"] {
    var test = run.start_test("checkout in {currency}")
    run.observe(edit test, [text("action", "pay"), text("currency", currency), number("cart", 2)])
    if currency == "USD" {
      run.observe(edit test, [text("action", "refund"), text("currency", "USD"), number("cart", 2)])
    }
  }

  report = run.report()
  Console.print("{report}")
  report.check()  // This fails if a forbidden case was seen.
}
```
```text
10 of 13 goals met (76%), by 4 observations in 3 tests

action: 2 of 2 goals met (100%)
currency: 3 of 3 goals met (100%)
cart: 1 of 2 goals met (50%)
  never tried: cart is empty (1 goal)
payments: 4 of 6 goals met (66%)
  never tried: action is refund, and currency is any foreign (2 goals)
```

demo/main.stet is a longer program, with sequences and a merge. `stet run demo/main.stet` runs it.

## Declaring a plan
A *point* is something that tests observe, and its *bins* are named ranges of whole numbers or
categories of text. Observe a price in cents, and a duration in milliseconds. Each declaration that
has goals takes `goal: n`, the hits that each of them needs, which is 1 if you leave it out.

| Call | What it declares |
|-|-|
| `point(name, bins)` | A point. Make its bins with `Bin.between`, `exactly`, `at_least`, `at_most`, `one_of` and `otherwise`. They may not overlap. |
| `categories(name, texts)` | A point with one bin for each text. |
| `group(name, point, bins)` | A name for several bins, for use in rules, in steps and in the words of a hole. |
| `combinations(name, points)` | A goal for every combination of these points' bins. |
| `sequences(name, point, steps)` | A goal for every way to take one bin from each step, as in `[["pay"], ["refund", "cancel"]]`. |
| `all_sequences(name, point, length)` | A goal for every sequence of that length. |
| `ignore([when(point, bins), …])` | A combination, or a bin, that has no goal. An observation that holds it counts toward nothing. |
| `forbid(name, [when(point, bins), …])` | One that has no goal, and fails the run if it's seen. |
| `ignore_sequence(point, steps)` | A sequence that has no goal. |
| `forbid_sequence(name, point, steps)` | One that has no goal, and fails the run if it's seen. |

A misspelled name or an overlap fails at once with a `Mistake`.

## Counting and reporting
| Call | What it does |
|-|-|
| `run.start_test(name)` | Returns a `Test`. Start one for each test, since it remembers that test's sequences. |
| `run.observe(edit test, readings)` | Counts values that were seen together. Leave out the points that don't apply. |
| `run.hits(name, bins)` | Returns one count, as in `run.hits("payments", ["pay", "EUR"])`. |
| `run.merge(other)` | Adds the counts of another run of the same plan. Give each thread or process its own run. |
| `run.to_json()`, `Run.from_json(plan, source)` | Carry a run from one process to another. |
| `run.report()` | Returns the `score`, the `sections` with their `holes`, the `violations`, and the `strays`, which are values that were in no bin. |
| `report.check(min_percent: 90)` | Fails if a forbidden case was seen, or if the score is under the minimum, which is optional. |

A hole has a `description`, and `sides` that list its bins. Holes may overlap, and are few but not
always the fewest possible. A run keeps 8 bytes for each combination, and doesn't grow as tests go
on. An observation takes about a microsecond in a small plan. With hits scattered at random, a report
took 0.04 s for 10,000 combinations, 0.6 s for 100,000 and 10 s for a million.

## What's proved
- A report's holes cover every combination that missed its goal, and include none that met it.
- The score counts exactly the goals, and those that were met. What's ignored or forbidden has no
  goal, and an ignored observation changes no hits, nor what its test's later hits depend on.
- An observation that meets a forbidden rule is recorded, even if it's also ignored. No later
  observation or merge takes that back, merging it into another run carries it over, and the
  report's `check` then fails.
- A test starts with no history, only its own observations are added to that, and sequences are
  matched against nothing else. So none spans two tests.
- Each value goes to the one bin that lists it. An observation that isn't ignored adds one hit to
  each bin, combination and sequence that it completes, and none to any other. One that's refused
  changes nothing.
- Merged counts are the sums of their parts. Runs of different plans are refused, and a merge that
  fails changes nothing.

The proofs are about numbered bins, and about calls that return. These jobs are only tested, mostly
against a slow model in tests/: turning the names in a declaration or in `hits` into those numbers,
the test of whether a value is in a range or a rule is met, finding a rule inside a longer sequence,
remembering enough of a test for its longest sequence, and turning a hole back into names, sizes and
words. So are saving and loading, that a merge of ordinary runs succeeds, and that holes are few.
