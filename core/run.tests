import ./shop { action, currency, items }

test "an observation hits its bins and their combination" {
  var run = Run.new(shop.plan()), checkout = run.start_test("checkout")
  run.observe(edit checkout, [action("pay"), currency("EUR"), items(3)])
  run.observe(edit checkout, [currency("JPY"), action("pay")])
  expect run.hits("action", ["pay"]) == 2 and run.hits("items", ["few"]) == 1
  expect run.hits("payments", ["pay", "EUR"]) == 1 and run.hits("payments", ["pay", "USD"]) == 0
}

test "values make a combination only if they were observed together" {
  var run = Run.new(shop.plan()), checkout = run.start_test("checkout")
  run.observe(edit checkout, [action("refund")])
  run.observe(edit checkout, [currency("EUR")])
  expect run.hits("payments", ["refund", "EUR"]) == 0
}

test "a value that's in no bin doesn't stop the others from counting" {
  var run = Run.new(shop.plan()), checkout = run.start_test("checkout")
  run.observe(edit checkout, [action("pay"), currency("EUR"), items(-1)])
  expect run.hits("payments", ["pay", "EUR"]) == 1 and run.hits("items", ["empty"]) == 0
}

test "an observation with an unknown or repeated point is refused whole" {
  var run = Run.new(shop.plan()), checkout = run.start_test("checkout")
  typo = Reading { point: "itms", value: :number(1) }
  expect run.observe(edit checkout, [action("pay"), typo]) fails :no_such_point("itms")
  expect run.observe(edit checkout, [action("pay"), items(-1), items(1)]) fails :point_repeated(
    "items"
  )

  expect run.hits("action", ["pay"]) == 0
}

test "a question about something that wasn't declared isn't answered with zero" {
  run = Run.new(shop.plan())
  expect run.hits("payment", ["pay", "EUR"]) fails :no_such_section("payment")
  expect run.hits("payments", ["pay"]) fails :wrong_bin_count("payments", 2)
  expect run.hits("payments", ["EUR", "pay"]) fails :no_such_bin("payments", "EUR")
}
