// The claims on these functions are about calls that succeed, so this shows that ordinary ones do.
import ./shop { action, items, when }

test "a forbidden combination is reported" {
  empty_refund = [when("action", ["refund"]), when("items", ["empty"])]
  script: List<List<Reading>> = [[items(0), action("refund")], [action("pay")]]
  found = forbid_and_observe(shop.plan(), "empty refund", empty_refund, script).violations
  expect found.map(each => (each.name, each.count)) == [("empty refund", 1)]
}

test "a forbidden sequence of 300 steps is reported, and one step short of it isn't" {
  steps: List<List<Text>> = List.filled(300, ["pay"])
  length = each(299, 300)
  script: List<List<Reading>> = List.filled(length, [action("pay")])
  found = forbid_sequence_and_observe(shop.plan(), "spree", 0, steps, script).violations
  expect found.size == length - 299
}

test "a forbidden case in a saved run fails the run that it's merged into" {
  var strict = shop.plan()
  strict.forbid("refund", [when("action", ["refund"])])
  var total = Run.new(strict), shard = Run.new(strict), checkout = shard.start_test("checkout")
  shard.observe(edit checkout, [action("refund")])
  merge_through_json(edit total, shard)
  expect total.report().check() fails :forbidden(_)
}

test "following the advice meets every goal" {
  var run = Run.new(shop.plan())
  follow_advice(edit run, none)
  expect run.report().check(min_percent: 100) succeeds
}
