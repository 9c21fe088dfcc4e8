test "an empty cart with an expired coupon is noticed as missing" {
  var shop = Plan.new()
  shop.point("items", [Bin.exactly("empty", 0), Bin.at_least("some", 1)])
  shop.categories("coupon", ["valid", "expired"])
  shop.combinations("carts", ["items", "coupon"])

  var suite = Run.new(shop), checkout = suite.start_test("checkout")
  for (items, coupon) in [(0, "valid"), (2, "valid"), (5, "expired")] {
    suite.observe(edit checkout, [number("items", items), text("coupon", coupon)])
  }

  found = suite.report().sections.flat_map(section => section.holes)
  expect found.map(hole => hole.sides.flat_map(side => side.bins)) == [["empty", "expired"]]
}

test "each mistake names what's wrong" {
  (wrong, message) = each(
    (Mistake.name_taken("a"), `the name "a" is used twice`),
    (:no_bins("p"), `no bins were given for "p"`),
    (:bin_is_empty("p", "a"), `no value could be in the bin "a" of "p"`),
    (:bins_overlap("p", "a", "b"), `a value of "p" could be in both "a" and "b"`),
    (:no_points, "a combination needs at least one point"),
    (:no_such_point("p"), `no point is named "p"`),
    (:point_repeated("p"), `the point "p" is given twice`),
    (:too_few_steps, "a sequence needs at least two steps"),
    (:too_many_combinations("s"), `"s" has more combinations than memory could hold`),
    (:no_such_section("s"), `nothing with a goal is named "s"`),
    (:test_of_another_plan, "the test was started by a run of another plan"),
    (:test_discarded, "the test has been discarded"),
    (:test_not_in_run, "the run's counts are too low to hold the test"),
    (:no_such_bin("p", "a"), `"p" has no bin "a"`),
    (:wrong_bin_count("s", 2), `a count of "s" is named by 2 bins`),
  )

  expect "{wrong}" == message
}

test "a failed check says why" {
  theft = Finding { name: "theft", count: 2, test: "night", observation: "door = 1" }
  expect "{Failure.forbidden([theft])}"
    == `forbidden: theft: 2 times, first in "night", with door = 1`
  expect "{Failure.too_low(50, 80)}" == "the score is 50%, and has to be at least 80%"
}

test "forbidding the bin for other values makes a misspelled value fail the run" {
  var shop = Plan.new()
  shop.point("currency", [
    Bin.one_of("USD", ["USD"]),
    Bin.one_of("JPY", ["JPY"]),
    Bin.otherwise("unknown"),
  ])
  shop.forbid("unknown currency", [when("currency", ["unknown"])])

  var suite = Run.new(shop), checkout = suite.start_test("checkout")
  suite.observe(edit checkout, [text("currency", "JPY")])
  expect suite.report().check() succeeds
  suite.observe(edit checkout, [text("currency", "jpy")])
  expect suite.report().check() fails :forbidden(_)
}

test "a run that's merged twice counts twice" {
  var coin = Plan.new()
  coin.categories("side", ["heads"], goal: 2)

  var total = Run.new(coin), shard = Run.new(coin), toss = shard.start_test("toss")
  shard.observe(edit toss, [text("side", "heads")])
  for _ in 0..2 { total.merge(shard) }

  expect total.report().score == Score { met: 1, goals: 1 }
}
