import situations { when }
import ./run { Run }
import ./plan { Selection }
import ./readings { Reading }
import ../fixtures/shop { action, currency, items }

test "the untried refunds in two currencies make one hole" {
  var run = Run.new(shop.plan()), checkout = run.start_test("checkout")
  for name in ["USD", "EUR", "JPY"] {
    run.observe(edit checkout, [action("pay"), currency(name)])
    run.observe(edit checkout, [action("cancel"), currency(name)])
  }

  run.observe(edit checkout, [action("refund"), currency("USD")])
  report = run.report()
  expect report.tests == 1 and report.observations == 7
  expect report.score == Score { met: 13, goals: 18 }
  expect report.sections.map(section => section.holes.size) == [0, 0, 1, 1]

  hole = report.sections[3].holes[0]
  expect hole.size == 2 and hole.untried == 2
  expect hole.sides == [
    Selection { point: "action", bins: ["refund"] },
    Selection { point: "currency", bins: ["EUR", "JPY"] },
  ]
}

test "a bin is a hole until it has as many hits as its goal" {
  var plan = Plan.new()
  plan.categories("action", ["pay", "refund", "cancel"], goal: 2)
  var run = Run.new(plan), checkout = run.start_test("checkout")
  for name in ["pay", "pay", "refund"] { run.observe(edit checkout, [action(name)]) }

  [hole] = run.report().sections[0].holes else panic("there should be one hole")
  expect hole.sides[0].bins == ["refund", "cancel"] and hole.size == 2 and hole.untried == 1
}

test "the broadest hole comes first" {
  var run = Run.new(shop.plan()), checkout = run.start_test("checkout")
  for (verb, name) in [("pay", "EUR"), ("pay", "JPY"), ("refund", "USD")] {
    run.observe(edit checkout, [action(verb), currency(name)])
  }

  expect run.report().sections[3].holes.map(hole => hole.size) == [4, 2]
}

test "a description doesn't seem to name bins that met their goal" {
  (bins, tried, description) = each(
    ("cash/card/cash or card", "cash/card", `tender is "cash or card"`),
    ("cash/anything", "cash", `tender is "anything"`),
    ("cash/", "cash", `tender is ""`),
  )

  var plan = Plan.new()
  plan.categories("tender", bins.split('/').map(bin => Text(bin)))
  var run = Run.new(plan), checkout = run.start_test("checkout")
  for bin in tried.split('/') {
    run.observe(edit checkout, [Reading { point: "tender", value: :text(bin) }])
  }

  expect run.report().sections[0].holes.map(hole => hole.description) == [description]
}

test "a score is never rounded up" {
  expect Score { met: 999, goals: 1000 }.percent() == 99
  expect Score { met: Int.max_value() - 1, goals: Int.max_value() }.percent() == 99
  expect Run.new(shop.plan()).report().score.percent() == 0
  expect Run.new(Plan.new()).report().score.percent() == 100
}

test "an ignored combination has no goal, and observing it earns nothing" {
  var plan = shop.plan()
  plan.ignore([when("currency", ["EUR", "JPY"]), when("action", ["cancel"])])
  var run = Run.new(plan), checkout = run.start_test("checkout")
  run.observe(edit checkout, [action("cancel"), currency("EUR"), items(1)])
  report = run.report()
  expect report.score == Score { met: 0, goals: 16 } and report.ignored == 1
  expect report.sections[3].holes.map(hole => hole.size) == [7]
}

test "an ignored bin is left out of every combination that it's in" {
  var plan = shop.plan()
  plan.ignore([when("currency", ["JPY"])])
  report = Run.new(plan).report()
  expect report.sections.map(section => section.score.goals) == [3, 2, 3, 6]
  expect report.sections[3].holes[0].sides[1].bins == ["USD", "EUR"]
}

test "ignoring combinations outside a gap doesn't break it up" {
  european: List<Text> = ["EUR", "GBP", "CHF"]
  asian: List<Text> = ["JPY", "CNY", "INR"]
  all = european + asian
  var plan = Plan.new()
  for point in ["from", "to"] { plan.categories(point, all) }
  plan.group("European", "from", european)
  plan.group("Asian", "to", asian)
  plan.combinations("exchanges", ["from", "to"])
  for same in all { plan.ignore([when("from", [same]), when("to", [same])]) }

  var run = Run.new(plan), exchange = run.start_test("exchange")
  for from in all {
    for to in all {
      if european.has(from) and asian.has(to) { continue }
      run.observe(edit exchange, [
        Reading { point: "from", value: :text(from) },
        Reading { point: "to", value: :text(to) },
      ])
    }
  }

  expect run.report().sections[2].holes.map(hole => hole.description)
    == ["from is any European, and to is any Asian"]
}

test "a combination keeps its goal if it can be hit without being ignored" {
  var plan = shop.plan()
  plan.ignore([when("action", ["pay"]), when("items", ["empty"])])
  var run = Run.new(plan), checkout = run.start_test("checkout")
  run.observe(edit checkout, [action("pay"), currency("USD")])
  expect run.report().score == Score { met: 3, goals: 18 }
}

test "a forbidden case fails the run, and the report says where it was first seen" {
  var plan = shop.plan()
  plan.forbid("empty refund", [when("action", ["refund"]), when("items", ["empty"])])
  var run = Run.new(plan), first = run.start_test("first"), second = run.start_test("second")
  run.observe(edit first, [action("refund"), items(1)])
  expect run.report().check() succeeds

  run.observe(edit second, [action("refund"), items(0)])
  run.observe(edit first, [items(0), action("refund")])
  observation = `action = "refund", items = 0`
  expect run.report().check() fails :forbidden([
    Finding { name: "empty refund", count: 2, test: "second", observation },
  ])
}

test "ignoring a forbidden case doesn't excuse it" {
  var plan = shop.plan()
  plan.ignore([when("currency", ["JPY"])])
  plan.forbid("yen refund", [when("action", ["refund"]), when("currency", ["JPY"])])
  var run = Run.new(plan), checkout = run.start_test("checkout")
  run.observe(edit checkout, [action("pay"), currency("JPY")])
  expect run.report().check() succeeds
  run.observe(edit checkout, [action("refund"), currency("JPY")])
  expect run.report().check() fails :forbidden(_)
}

test "a full score doesn't need the forbidden bin" {
  var plan = Plan.new()
  plan.categories("action", ["pay", "refund", "steal"])
  plan.forbid("theft", [when("action", ["steal"])])
  var run = Run.new(plan), checkout = run.start_test("checkout")
  run.observe(edit checkout, [action("pay")])
  expect run.report().check(min_percent: 50) succeeds
  expect run.report().check(min_percent: 51) fails :too_low(50, 51)
  run.observe(edit checkout, [action("refund")])
  expect run.report().check(min_percent: 100) succeeds
}

test "a value that's in no bin is reported, and doesn't fail the run" {
  var run = Run.new(shop.plan()), checkout = run.start_test("checkout")
  run.observe(edit checkout, [currency("eur"), items(1)])
  run.observe(edit checkout, [currency("CHF")])
  report = run.report()
  expect report.strays.map(stray => "{stray}")
    == [`currency: 2 times, first in "checkout", with currency = "eur", items = 1`]
  expect report.check() succeeds
}

test "a printed report has the verdict first, and then each hole" {
  var plan = shop.plan()
  plan.group("foreign", "currency", ["EUR", "JPY"])
  plan.sequences("undoing", "action", [["pay"], ["refund", "cancel"]], goal: 2)
  plan.forbid("empty refund", [when("action", ["refund"]), when("items", ["empty"])])
  plan.ignore([when("items", ["many"])])
  var run = Run.new(plan), checkout = run.start_test("checkout")
  run.observe(edit checkout, [action("pay"), currency("USD"), items(-1)])
  run.observe(edit checkout, [action("refund"), currency("USD"), items(0)])
  run.observe(edit checkout, [items(10)])
  expect "{run.report()}" == """
    6 of 19 goals met (31%), by 3 observations in 1 test (1 ignored)

    FAILED, for what's forbidden:
      empty refund: 1 time, first in "checkout", with action = "refund", currency = "USD", items = 0

    Values that are in no bin:
      items: 1 time, first in "checkout", with action = "pay", currency = "USD", items = -1

    action: 2 of 3 goals met (66%)
      never tried: action is cancel (1 goal)
    currency: 1 of 3 goals met (33%)
      never tried: currency is any foreign (2 goals)
    items: 1 of 2 goals met (50%)
      never tried: items is few (1 goal)
    payments: 2 of 9 goals met (22%)
      never tried: currency is any foreign, for any action (6 goals)
      never tried: action is cancel, for any currency (3 goals)
    undoing: 0 of 2 goals met (0%)
      under 2 hits: action is pay, then refund or cancel (2 goals, 1 never tried)
    """
}
