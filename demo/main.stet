// Measures a shop's tests. They run in two shards, whose counts are then merged.
import situations { Bin, Plan, Run, Test, number, text, when }

fn shop_plan() -> Plan {
  var plan = Plan.new()
  plan.categories("action", ["pay", "refund", "cancel"])
  plan.categories("currency", ["USD", "EUR", "GBP", "JPY"])
  plan.group("foreign", "currency", ["EUR", "GBP", "JPY"])
  plan.categories("coupon", ["none", "valid", "expired"])
  plan.point("cart", [Bin.exactly("empty", 0), Bin.between("small", 1, 9), Bin.at_least("big", 10)])

  plan.combinations("payments", ["action", "currency"])
  plan.combinations("discounts", ["cart", "coupon"])
  plan.sequences("second thoughts", "action", [["pay", "cancel"], ["pay", "cancel"]])

  plan.ignore([when("cart", ["empty"]), when("coupon", ["valid"])])
  plan.forbid("refund of nothing", [when("action", ["refund"]), when("cart", ["empty"])])
  plan.forbid_sequence("double refund", "action", [["refund"], ["refund"]])
  plan
}

data Order { items: Int, currency: Str = "USD", coupon: Str = "none" }

// A real test would call the shop here too, and check what it did.
fn act(edit run: Run, edit test: Test, action: Str, order: Order) {
  run.observe(edit test, [
    text("action", action),
    text("currency", order.currency),
    text("coupon", order.coupon),
    number("cart", order.items),
  ])
}

fn test_currencies(edit run: Run) {
  for currency in ["USD", "EUR", "GBP", "JPY"] {
    var test = run.start_test("pay and cancel in {currency}")
    act(edit run, edit test, "pay", Order { items: 2, currency })
    act(edit run, edit test, "cancel", Order { items: 2, currency })
  }
}

fn test_coupons(edit run: Run) {
  for coupon in ["none", "valid", "expired"] {
    var test = run.start_test("refund with coupon {coupon}")
    act(edit run, edit test, "pay", Order { items: 12, coupon })
    act(edit run, edit test, "refund", Order { items: 12, coupon })
    act(edit run, edit test, "pay", Order { items: 1, coupon })
  }

  var test = run.start_test("cancel an empty cart")
  act(edit run, edit test, "cancel", Order { items: 0 })
}

fn main() {
  var run = Run.new(shop_plan()), shard = Run.new(shop_plan())
  test_currencies(edit run)
  test_coupons(edit shard)

  // A shard in another process would save this JSON to a file.
  run.merge(Run.from_json(shop_plan(), shard.to_json()))

  report = run.report()
  Console.print("{report}")
  report.check(min_percent: 75)
}
