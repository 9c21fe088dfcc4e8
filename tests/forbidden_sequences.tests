// Examples of forbidden sequences that have ignored observations among their steps.
import situations { Plan, Reading, Run, text, when }
import ../fixtures/runs { play, summary }

fn actions(names: Str) -> List<List<Reading>> { names.words().map(name => [text("action", name)]) }

fn expect_double_refunds(run: Run, times: Int) {
  report = run.report()
  if times == 0 {
    expect report.check() succeeds
  } else {
    expect report.violations.map(found => (found.name, found.count)) == [("double refund", times)]
    expect report.check() fails :forbidden(_)
  }
}

fn without_cancel() -> Plan {
  var plan = Plan.new()
  plan.categories("action", ["pay", "cancel", "refund"])
  plan.ignore([when("action", ["cancel"])])
  plan.forbid_sequence("double refund", "action", [["refund"], ["refund"]])
  plan.all_sequences("pairs", "action", 2)
  plan
}

test "an ignored step doesn't hide a forbidden sequence, and nor does a discard or a save" {
  var run = Run.new(without_cancel()), player = play(edit run, actions("refund cancel refund"))
  expect summary(run) == "1 of 5 goals met (20%), by 3 observations in 1 test (1 ignored)"
  expect run.hits("pairs", ["refund", "refund"]) == 1
  expect_double_refunds(run, 1)

  run.discard(edit player)
  expect_double_refunds(run, 1)

  var total = Run.new(without_cancel())
  total.merge(Run.from_json(without_cancel(), run.to_json()))
  expect_double_refunds(total, 1)
}

test "an observation completes a forbidden sequence once, and only if nothing else broke it" {
  (tests, times): (List<Text>, Int) = each(
    (["refund refund"], 1),
    (["refund cancel cancel refund refund"], 2),
    (["refund pay refund"], 0),
    (["refund oops refund"], 0),
    (["refund cancel", "refund"], 0),
  )

  var run = Run.new(without_cancel())
  for names in tests { _ = play(edit run, actions(names)) }

  expect_double_refunds(run, times)
}

test "a forbidden sequence skips all of the ignored observations, or none" {
  (steps, times): (List<(Text, Text)>, Int) = each(
    ([("refund", "live"), ("pay", "trial"), ("refund", "live")], 1),
    ([("refund", "live"), ("refund", "trial")], 1),
    ([("refund", "live"), ("refund", "trial"), ("refund", "live")], 2),
    ([("refund", "trial"), ("pay", "trial"), ("refund", "live")], 0),
    ([("refund", "live"), ("pay", "trial"), ("refund", "trial")], 0),
  )

  var plan = Plan.new()
  plan.categories("action", ["pay", "refund"])
  plan.categories("mode", ["live", "trial"])
  plan.ignore([when("mode", ["trial"])])
  plan.forbid_sequence("double refund", "action", [["refund"], ["refund"]])
  var run = Run.new(plan)
  _ = play(edit run, steps.map(((action, mode)) => [text("action", action), text("mode", mode)]))
  expect_double_refunds(run, times)
}
