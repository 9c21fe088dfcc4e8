import situations { when }
import ../fixtures/runs { play, steps }
import ../fixtures/shop { action, currency, items }
import ./points

test "an observation hits its bins and their combination" {
  var run = Run.new(shop.plan()), checkout = run.start_test("checkout")
  run.observe(edit checkout, [action("pay"), currency("EUR"), items(3)])
  run.observe(edit checkout, [currency("JPY"), action("pay")])
  expect run.hits("action", ["pay"]) == 2 and run.hits("items", ["few"]) == 1
  expect run.hits("payments", ["pay", "EUR"]) == 1 and run.hits("payments", ["pay", "USD"]) == 0
}

test "values make a combination only if they were observed together" {
  var run = Run.new(shop.plan()), checkout = run.start_test("checkout")
  run.observe(edit checkout, [action("refund")])
  run.observe(edit checkout, [currency("EUR")])
  expect run.hits("payments", ["refund", "EUR"]) == 0
}

test "a value that's in no bin doesn't stop the others from counting" {
  var run = Run.new(shop.plan()), checkout = run.start_test("checkout")
  run.observe(edit checkout, [action("pay"), currency("EUR"), items(-1)])
  expect run.hits("payments", ["pay", "EUR"]) == 1 and run.hits("items", ["empty"]) == 0
}

test "an observation with an unknown or repeated point is refused whole" {
  var run = Run.new(shop.plan()), checkout = run.start_test("checkout")
  typo = Reading { point: "itms", value: :number(1) }
  expect run.observe(edit checkout, [action("pay"), typo]) fails :no_such_point("itms")
  expect run.observe(edit checkout, [action("pay"), items(-1), items(1)]) fails :point_repeated(
    "items"
  )

  expect run.hits("action", ["pay"]) == 0
}

test "a question about something that wasn't declared isn't answered with zero" {
  run = Run.new(shop.plan())
  expect run.hits("payment", ["pay", "EUR"]) fails :no_such_section("payment")
  expect run.hits("payments", ["pay"]) fails :wrong_bin_count("payments", 2)
  expect run.hits("payments", ["EUR", "pay"]) fails :no_such_bin("payments", "EUR")
}

fn plan_with_pairs() -> Plan {
  var plan = shop.plan()
  plan.all_sequences("pairs", "action", 2)
  plan.forbid_sequence("double refund", "action", [["refund"], ["refund"]])
  plan.ignore([when("currency", ["JPY"])])
  plan
}

test "sequences overlap, and are counted in order" {
  var plan = shop.plan()
  plan.sequences("retries", "action", [["pay"], ["cancel", "refund"], ["pay"]])
  var run = Run.new(plan)
  _ = play(edit run, steps("action", ["pay", "cancel", "pay", "cancel", "pay", "pay", "refund"]))
  expect run.hits("retries", ["pay", "cancel", "pay"]) == 2
  expect run.hits("retries", ["pay", "refund", "pay"]) == 0
  expect run.report().sections[4].score.goals == 2
}

test "no sequence spans two tests, even if they have one name" {
  var run = Run.new(plan_with_pairs())
  for name in ["pay", "refund", "refund"] { _ = play(edit run, [[action(name)]]) }
  expect run.report().sections[4].score.met == 0
  expect run.report().check() succeeds
}

test "tests that take turns each keep their own sequence" {
  var run = Run.new(plan_with_pairs()), first = run.start_test("a"), second = run.start_test("b")
  run.observe(edit first, [action("pay")])
  run.observe(edit second, [action("cancel")])
  run.observe(edit first, [action("refund")])
  expect run.hits("pairs", ["pay", "refund"]) == 1 and run.report().sections[4].score.met == 1
}

test "a sequence goes on past an observation of other points, but not past a stray value" {
  var run = Run.new(plan_with_pairs())
  _ = play(edit run, [
    [action("pay")],
    [items(1)],
    [action("refund")],
    [action("wait")],
    [action("refund")],
  ])
  expect run.hits("pairs", ["pay", "refund"]) == 1 and run.report().sections[4].score.met == 1
  expect run.report().check() succeeds
}

test "an ignored observation is no part of a goal, but can be part of a forbidden sequence" {
  var run = Run.new(plan_with_pairs())
  _ = play(edit run, [[action("refund")], [action("pay"), currency("JPY")], [action("refund")]])
  expect run.hits("pairs", ["refund", "pay"]) == 0 and run.hits("pairs", ["pay", "refund"]) == 0
  expect run.report().check() fails :forbidden([report.Finding { count: 1, .. }])

  _ = play(edit run, [[action("refund"), currency("JPY")], [action("refund"), currency("JPY")]])
  expect run.report().check() fails :forbidden([
    report.Finding { name: "double refund", count: 2, .. },
  ])
}

test "a forbidden sequence is noticed even if it's longer than any that's a goal" {
  var plan = plan_with_pairs()
  plan.forbid_sequence("dithering", "action", [["pay"], ["cancel"], ["pay"], ["cancel", "refund"]])
  var run = Run.new(plan)
  _ = play(edit run, steps("action", ["cancel", "cancel", "pay", "cancel", "pay"]))
  expect run.report().check() succeeds
  _ = play(edit run, steps("action", ["cancel", "pay", "cancel", "pay", "refund"]))
  expect run.report().check() fails :forbidden([report.Finding { name: "dithering", count: 1, .. }])
}

test "a sequence has no goal if any part of it is ignored or forbidden" {
  var plan = plan_with_pairs()
  plan.all_sequences("triples", "action", 3)
  plan.ignore([when("action", ["cancel"])])
  plan.ignore_sequence("action", [["pay"], ["pay"]])

  // What's left is to take turns at paying and refunding.
  expect Run.new(plan).report().sections[4..].map(section => section.score.goals) == [2, 2]
}

test "a test can't be carried over to a run of another plan" {
  var first = Run.new(shop.plan()), second = Run.new(plan_with_pairs())
  var checkout = first.start_test("checkout")
  expect second.observe(edit checkout, [action("pay")]) fails :test_of_another_plan
}

test "merging adds up hits, and makes no sequence of one run's end and another's start" {
  var first = Run.new(plan_with_pairs()), second = Run.new(plan_with_pairs())
  _ = play(edit first, [[action("pay")], [action("refund")]])
  _ = play(edit second, [
    [action("refund")],
    [action("pay")],
    [action("refund")],
    [currency("JPY")],
  ])
  first.merge(second)
  expect first.hits("action", ["refund"]) == 3 and first.hits("pairs", ["pay", "refund"]) == 2
  expect first.hits("pairs", ["refund", "refund"]) == 0
  merged = first.report()
  expect (merged.tests, merged.observations, merged.ignored) == (2, 6, 1)
  expect merged.check() succeeds
}

test "a forbidden case in either run fails the merged one" {
  var clean = Run.new(plan_with_pairs()), spoiled = Run.new(plan_with_pairs())
  _ = play(edit spoiled, [[action("refund")], [action("refund")]])
  var (first, second) = each((clean, spoiled), (spoiled, clean))
  first.merge(second)
  expect first.report().check() fails :forbidden([report.Finding { count: 1, test: "play", .. }])
}

test "runs aren't merged if their counts have the same shape but mean different things" {
  var first = Plan.new(), second = Plan.new()
  first.point("items", [points.Bin.between("few", 1, 9)])
  second.point("items", [points.Bin.between("few", 1, 5)])
  var run = Run.new(first)
  expect run.merge(Run.new(second)) fails :different_plans
}

test "a merge that would take a count too far changes nothing" {
  var run = Run.new(shop.plan())
  _ = play(edit run, [[action("pay")], [action("pay")]])
  for _ in 0..61 { run.merge(run) }
  expect run.merge(run) fails :count_too_large
  expect run.report().tests == 1 << 61 and run.hits("action", ["pay"]) == 1 << 62
}
