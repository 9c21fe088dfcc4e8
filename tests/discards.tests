// Examples of discarding a test.
import situations { Plan, Run, number, text, when }
import ../fixtures/runs { play, steps, summary }
import ../fixtures/shop { readme_plan, readme_run }

fn coin() -> Plan {
  var plan = Plan.new()
  plan.categories("side", ["heads", "tails"], goal: 3)
  plan
}

test "the shop's run is as if the discarded checkout had never run" {
  var run = Run.new(readme_plan()), failed = run.start_test("checkout in USD")
  for action in ["pay", "refund"] {
    run.observe(edit failed, [text("action", action), text("currency", "USD"), number("cart", 2)])
  }

  others = readme_run(["EUR", "JPY"])
  run.merge(others)
  expect summary(run) == "10 of 13 goals met (76%), by 4 observations in 3 tests"
  expect run.report().check(min_percent: 50) succeeds

  run.discard(edit failed)
  expect summary(run) == "6 of 13 goals met (46%), by 2 observations in 2 tests"
  expect run.hits("action", ["pay"]) == 2 and run.hits("action", ["refund"]) == 0
  expect run.report().check(min_percent: 50) fails :too_low(46, 50)
  expect run.report() == others.report() and run.suggest() == others.suggest()
}

test "discarded tries don't meet a goal, even after a save or a merge" {
  var run = Run.new(coin())
  var tries = List.filled_by(3, _ => play(edit run, steps("side", ["heads"])))
  expect summary(run) == "1 of 2 goals met (50%), by 3 observations in 3 tests"
  for at in 0..2 { run.discard(edit tries[at]) }

  var merged = Run.new(coin())
  merged.merge(run)
  later = each(run, Run.from_json(coin(), run.to_json()), merged)
  expect later.hits("side", ["heads"]) == 1
  expect summary(later) == "0 of 2 goals met (0%), by 1 observation in 1 test"
  expect later.suggest().suggestions.map(next => (next.observations[0].bins[0], next.times))
    == [("heads", 2), ("tails", 3)]
}

test "a test that's under way goes on after another is discarded" {
  var plan = Plan.new()
  plan.categories("action", ["pay", "refund"])
  plan.all_sequences("pairs", "action", 2)
  var run = Run.new(plan), a = play(edit run, steps("action", ["pay"]))
  var b = play(edit run, steps("action", ["pay"]))
  for _ in 0..2 { run.observe(edit a, [text("action", "pay")]) }
  expect run.hits("pairs", ["pay", "pay"]) == 2

  run.discard(edit a)
  run.observe(edit b, [text("action", "refund")])
  expect run.hits("action", ["pay"]) == 1 and run.hits("action", ["refund"]) == 1
  expect run.hits("pairs", ["pay", "refund"]) == 1 and run.hits("pairs", ["pay", "pay"]) == 0
  expect summary(run) == "3 of 6 goals met (50%), by 2 observations in 1 test"
}

test "a discard takes back ignored observations, and the sequences that skipped them" {
  var plan = Plan.new()
  plan.categories("action", ["pay", "cancel", "refund"])
  plan.ignore([when("action", ["cancel"])])
  plan.sequences("regret", "action", [["pay"], ["refund"]])
  var run = Run.new(plan)
  var both = List.filled_by(2, _ => play(edit run, steps("action", ["pay", "cancel", "refund"])))

  run.discard(edit both[each(0, 1)])
  expect run.hits("action", ["pay"]) == 1 and run.hits("action", ["refund"]) == 1
  expect run.hits("regret", ["pay", "refund"]) == 1
  expect summary(run) == "3 of 3 goals met (100%), by 3 observations in 1 test (1 ignored)"
}

test "a test is discarded in a run that its own was loaded and merged into" {
  var home = Run.new(coin()), first = play(edit home, steps("side", ["heads", "heads"]))
  var empty = Run.new(coin()), foreign = readme_run(["USD"])
  expect empty.discard(edit first) fails :test_not_in_run
  expect foreign.discard(edit first) fails :test_of_another_plan

  var total = Run.new(coin())
  _ = play(edit total, steps("side", ["heads"]))
  total.merge(Run.from_json(coin(), home.to_json()))
  total.discard(edit first)
  expect total.hits("side", ["heads"]) == 1 and home.hits("side", ["heads"]) == 2
  expect summary(total) == "0 of 2 goals met (0%), by 1 observation in 1 test"
  expect home.discard(edit first) fails :test_discarded
}

test "a discarded test is over, and its strays stay listed" {
  var run = Run.new(coin())
  _ = play(edit run, steps("side", ["heads"]))
  var second = play(edit run, steps("side", [])), third = play(edit run, steps("side", ["edge"]))
  run.discard(edit second)
  run.discard(edit third)

  expect run.discard(edit second) fails :test_discarded
  expect run.observe(edit second, [text("side", "tails")]) fails :test_discarded
  expect summary(run) == "0 of 2 goals met (0%), by 1 observation in 1 test"
  expect run.report().strays.map(found => (found.count, found.observation))
    == [(1, `side = "edge"`)]
  expect run.hits("side", ["heads"]) == 1 and run.hits("side", ["tails"]) == 0
}

fn strict_plan() -> Plan {
  var plan = Plan.new()
  plan.categories("action", ["pay", "refund", "cancel", "steal"])
  plan.ignore([when("action", ["cancel"])])
  plan.forbid("theft", [when("action", ["steal"])])
  plan.forbid_sequence("double refund", "action", [["refund"], ["refund"]])
  plan
}

test "a forbidden case fails the run even if its test is discarded" {
  actions: List<Text> = each(["steal"], ["refund", "refund"])
  var run = Run.new(strict_plan()), failed = play(edit run, steps("action", actions))
  before = run.report().violations
  run.discard(edit failed)
  expect run.report().violations == before and run.report().score.met == 0
  expect Run.from_json(strict_plan(), run.to_json()).report().check() fails :forbidden([_])
}

test "a discard is refused if any one count is too low, and then changes nothing" {
  (mine, theirs): (List<Text>, List<Text>) = each(
    (["refund", "pay", "pay"], ["refund", "pay", "refund"]),  // Only the last hit is missing.
    (["cancel"], ["pay"]),
    (["edge"], ["pay"]),
    (["refund", "refund"], ["refund", "pay", "refund"]),
  )

  var home = Run.new(strict_plan()), failed = play(edit home, steps("action", mine))
  var other = Run.new(strict_plan())
  _ = play(edit other, steps("action", theirs))
  before = other.to_json()
  expect other.discard(edit failed) fails :test_not_in_run
  expect other.to_json() == before

  home.observe(edit failed, [text("action", "pay")])
  home.discard(edit failed)
  expect summary(home) == "0 of 2 goals met (0%), by 0 observations in 0 tests"
}

test "a test that has no hits still needs room among the tests and the observations" {
  var home = Run.new(strict_plan()), idle = home.start_test("idle"), other = Run.new(strict_plan())
  expect other.discard(edit idle) fails :test_not_in_run

  // The one observation that the other run has is an ignored one, so it can't be this.
  home.observe(edit idle, [])
  _ = play(edit other, steps("action", ["cancel"]))
  expect other.discard(edit idle) fails :test_not_in_run
}

test "a run that has a test twice keeps one copy of it" {
  var run = Run.new(coin()), failed = play(edit run, steps("side", ["heads"]))
  run.merge(run)
  run.discard(edit failed)
  expect run.hits("side", ["heads"]) == 1 and run.report().tests == 1
}
