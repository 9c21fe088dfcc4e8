// Examples of what could surprise a user. README.md warns of most of them.
import situations { Plan, Run, Score, text, when }
import ../fixtures/runs { play, steps, summary }
import ../fixtures/shop { action }

fn plan_with(actions: [Text] = ["pay", "refund"]) -> Plan {
  var plan = Plan.new()
  plan.categories("action", actions)
  plan
}

// Returns what the failure prints as, or none if the merge succeeds.
fn merge_failure(edit run: Run, other: Run) -> Text? {
  run.merge(other) catch e { return "{e}" }
  none
}

test "a rule that's declared after a run was made doesn't reach that run" {
  var plan = plan_with(), early = Run.new(plan)
  plan.forbid("refund", [when("action", ["refund"])])
  var late = Run.new(plan)
  _ = play(edit early, [[action("refund")]])
  _ = play(edit late, [[action("refund")]])
  expect early.report().score == Score { met: 1, goals: 2 }
  expect early.report().check() succeeds
  expect late.report().score == Score { met: 0, goals: 1 }
  expect late.report().check() fails :forbidden(_)

  expect merge_failure(edit early, late) == "the runs are of different plans"
  for _ in 0..62 { early.merge(early) }
  expect merge_failure(edit early, early) == "a count would be over 4,611,686,018,427,387,904"
}

test "a test can be discarded in only one of the runs that hold it" {
  var shard = Run.new(plan_with()), total = Run.new(plan_with())
  var failed = play(edit shard, [[action("pay")]])
  total.merge(shard)
  shard.discard(edit failed)
  expect total.discard(edit failed) fails :test_discarded
  expect total.hits("action", ["pay"]) == 1
}

test "a discard in the wrong run takes another test's hits" {
  var home = Run.new(plan_with()), other = Run.new(plan_with())
  var a = play(edit home, [[action("pay")]]), b = play(edit other, [[action("pay")]])
  home.discard(edit b)
  expect home.hits("action", ["pay"]) == 0
  expect home.discard(edit a) fails :test_not_in_run
}

test "a rule can take away all of a declaration's goals" {
  var plan = plan_with(["pay", "cancel", "refund"])
  plan.sequences("regret", "action", [["pay"], ["cancel"], ["refund"]])
  plan.ignore([when("action", ["cancel"])])
  var run = Run.new(plan)
  _ = play(edit run, steps("action", ["pay", "refund"]))
  expect run.report().score == Score { met: 2, goals: 2 }
  expect "{run.report()}".lines().has("regret: 0 of 0 goals met (100%)")
  expect run.suggest().suggestions.is_empty() and run.suggest().blocked.is_empty()
}

test "an observation that's ignored for one point's sake is no step of another's sequence" {
  var plan = plan_with()
  plan.categories("mode", ["live", "trial"])
  plan.ignore([when("mode", ["trial"])])
  plan.sequences("twice", "action", [["pay"], ["pay"]])
  var run = Run.new(plan)
  _ = play(edit run, [
    [action("pay"), text("mode", "live")],
    [action("refund"), text("mode", "trial")],
    [action("pay"), text("mode", "live")],
  ])

  expect run.hits("twice", ["pay", "pay"]) == 1 and run.hits("action", ["refund"]) == 0
  expect summary(run) == "3 of 4 goals met (75%), by 3 observations in 1 test (1 ignored)"
}

fn plan_with_errors(errors: [Text]) -> Plan {
  var plan = plan_with()
  plan.categories("error", errors)
  plan.forbid("error", [when("error", ["timeout", "crash"])])
  plan
}

test "a point whose bins are all forbidden blocks goals that a test meets by leaving it out" {
  var run = Run.new(plan_with_errors(["timeout", "crash"]))
  advice = run.suggest()
  expect advice.suggestions.is_empty() and advice.score == Score { met: 0, goals: 2 }
  expect advice.blocked.map(goal => goal.bins) == [["pay"], ["refund"]]

  _ = play(edit run, steps("action", ["pay", "refund"]))
  expect run.report().score == Score { met: 2, goals: 2 }
}

test "a bin that stands for none of the others unblocks those goals" {
  advice = Run.new(plan_with_errors(["timeout", "crash", "none"])).suggest()
  expect advice.score == Score { met: 3, goals: 3 } and advice.blocked.is_empty()
  expect advice.suggestions.map(each => each.observations.map(step => step.bins))
    == [[["pay", "none"]], [["refund", "none"]]]
  expect advice.suggestions.map(each => each.meets) == [2, 1]
}

test "a point's only bin is any of it in a hole, and is named in a blocked goal" {
  var plan = plan_with(["pay"])
  plan.categories("error", ["timeout"])
  plan.forbid("timeout", [when("error", ["timeout"])])
  run = Run.new(plan)
  holes = run.report().sections.flat_map(section => section.holes)
  expect holes.map(hole => hole.description) == ["any action"]
  expect run.suggest().blocked.map(goal => goal.description) == ["action is pay"]
}

test "a refused observation loses the forbidden case that's in it" {
  var plan = plan_with()
  plan.forbid("refund", [when("action", ["refund"])])
  var run = Run.new(plan), player = run.start_test("typo")
  expect run.observe(edit player, [action("refund"), text("oops", "x")]) fails :no_such_point(
    "oops"
  )
  expect summary(run) == "0 of 1 goal met (0%), by 0 observations in 1 test"
  expect run.report().check() succeeds
}

test "a bin keeps its goal when all of its combinations are ignored" {
  var plan = plan_with()
  plan.categories("mode", ["live", "trial"])
  plan.ignore([when("action", ["refund"]), when("mode", ["live", "trial"])])
  var run = Run.new(plan)
  for name in ["pay", "refund"] {
    _ = play(edit run, ["live", "trial"].map(mode => [action(name), text("mode", mode)].list()))
  }

  expect run.report().sections[0].holes.map(hole => hole.description) == ["action is refund"]
  expect run.suggest().blocked.map(goal => goal.description) == ["action is refund"]

  _ = play(edit run, [[action("refund")]])
  expect run.report().check(min_percent: 100) succeeds
}
