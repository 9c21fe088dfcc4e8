import ./run { Run }
import ./sections { Side }
import ./shop { action, currency }

test "the untried refunds in two currencies make one hole" {
  var run = Run.new(shop.plan()), checkout = run.start_test("checkout")
  for name in ["USD", "EUR", "JPY"] {
    run.observe(edit checkout, [action("pay"), currency(name)])
    run.observe(edit checkout, [action("cancel"), currency(name)])
  }

  run.observe(edit checkout, [action("refund"), currency("USD")])
  report = run.report()
  expect report.tests == 1 and report.observations == 7
  expect report.score == Score { met: 13, goals: 18 }
  expect report.sections.map(section => section.holes.size) == [0, 0, 1, 1]

  hole = report.sections[3].holes[0]
  expect hole.size == 2 and hole.untried == 2
  expect hole.sides == [
    Side { point: "action", bins: ["refund"] },
    Side { point: "currency", bins: ["EUR", "JPY"] },
  ]
}

test "a bin is a hole until it has as many hits as its goal" {
  var plan = Plan.new()
  plan.categories("action", ["pay", "refund", "cancel"], goal: 2)
  var run = Run.new(plan), checkout = run.start_test("checkout")
  for name in ["pay", "pay", "refund"] { run.observe(edit checkout, [action(name)]) }

  [hole] = run.report().sections[0].holes else panic("there should be one hole")
  expect hole.sides[0].bins == ["refund", "cancel"] and hole.size == 2 and hole.untried == 1
}

test "the broadest hole comes first" {
  var run = Run.new(shop.plan()), checkout = run.start_test("checkout")
  for (verb, name) in [("pay", "EUR"), ("pay", "JPY"), ("refund", "USD")] {
    run.observe(edit checkout, [action(verb), currency(name)])
  }

  expect run.report().sections[3].holes.map(hole => hole.size) == [4, 2]
}

test "a score is never rounded up" {
  expect Score { met: 999, goals: 1000 }.percent() == 99
  expect Run.new(shop.plan()).report().score.percent() == 0
  expect Run.new(Plan.new()).report().score.percent() == 100
}
