// The claims on these functions are about calls that succeed, so this shows that ordinary ones do.
import situations { when }
import ../fixtures/shop { action, items }

test "a forbidden combination is reported" {
  empty_refund = [when("action", ["refund"]), when("items", ["empty"])]
  script: List<List<Reading>> = [[items(0), action("refund")], [action("pay")]]
  found = forbid_and_observe(shop.plan(), "empty refund", empty_refund, script).violations
  expect found.map(each => (each.name, each.count)) == [("empty refund", 1)]
}

test "a forbidden sequence of 300 steps is reported, and one step short of it isn't" {
  steps: List<List<Text>> = List.filled(300, ["pay"])
  length = each(299, 300)
  script: List<List<Reading>> = List.filled(length, [action("pay")])
  found = forbid_sequence_and_observe(shop.plan(), "spree", 0, steps, script).violations
  expect found.size == length - 299
}

test "a hit on a forbidden bin is reported" {
  var strict = shop.plan()
  strict.forbid("refund", [when("action", ["refund"])])
  var run = Run.new(strict), checkout = run.start_test("checkout")
  expect observe_and_report(edit run, edit checkout, [action("refund")]).violations.size == 1
}

test "a forbidden case in a saved run fails the run that it's merged into" {
  var strict = shop.plan()
  strict.forbid("refund", [when("action", ["refund"])])
  var total = Run.new(strict), shard = Run.new(strict), checkout = shard.start_test("checkout")
  shard.observe(edit checkout, [action("refund")])
  merge_through_json(edit total, shard)
  expect total.report().check() fails :forbidden(_)
}

test "following the advice meets every goal" {
  var run = Run.new(shop.plan())
  follow_advice(edit run, none)
  expect run.report().check(min_percent: 100) succeeds
}

test "a discarded test's turns leave no hit and no sequence behind" {
  var pairs = shop.plan()
  pairs.all_sequences("pairs", "action", 2)
  turns = [(true, "pay"), (false, "cancel"), (false, "pay"), (true, "refund")].list()
    .map(((is_kept, name)) => Turn { is_kept, readings: [action(name)] })
  (run, alone) = discard_one_of_two(Run.new(pairs), turns)
  expect run.report() == alone.report() and run.hits("pairs", ["pay", "refund"]) == 1
}

test "a test is discarded in the run that its saved run is merged into" {
  var total = Run.new(shop.plan()), shard = Run.new(shop.plan())
  var checkout = shard.start_test("checkout")
  shard.observe(edit checkout, [action("pay")])
  merge_and_discard(edit total, shard, edit checkout)
  expect total.report() == Run.new(shop.plan()).report()
}
