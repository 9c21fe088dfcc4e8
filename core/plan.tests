import situations { when }
import ../fixtures/shop

test "points and combinations share one set of names" {
  var plan = shop.plan()
  expect plan.categories("action", ["wait"]) fails :name_taken("action")
  expect plan.categories("payments", ["wait"]) fails :name_taken("payments")
  expect plan.combinations("items", ["action", "currency"]) fails :name_taken("items")
  expect plan == shop.plan()
}

test "a combination is of different points that have been declared" {
  var plan = shop.plan()
  expect plan.combinations("c", []) fails :no_points
  expect plan.combinations("c", ["action", "colour"]) fails :no_such_point("colour")
  expect plan.combinations("c", ["items", "action", "items"]) fails :point_repeated("items")
}

test "more combinations than could ever be counted are refused" {
  var plan = Plan.new()
  switches = List.filled_by(64, at => "switch {at}")
  for name in switches { plan.categories(name, ["on", "off"]) }
  expect plan.combinations("all", switches) fails :too_many_combinations("all")
}

test "so are sequences too long to list their steps" {
  var plan = Plan.new()
  plan.categories("switch", ["on", "off"])
  plan.categories("tick", ["tick"])
  expect plan.all_sequences("s", "switch", each(49, 1 << 50)) fails :too_many_combinations("s")
  expect plan.all_sequences("s", "tick", 1 << 50) fails :too_many_combinations("s")
  expect plan.all_sequences("longest", "switch", 48) succeeds
  expect plan.all_sequences("only one", "tick", 100) succeeds
}

test "a rule that could never apply, or always would, is refused" {
  var plan = shop.plan()
  expect plan.ignore([]) fails :no_points
  expect plan.ignore([when("action", [])]) fails :no_bins("action")
  expect plan.ignore([when("action", ["refnud"])]) fails :no_such_bin("action", "refnud")
  expect plan.ignore([when("action", ["pay"]), when("action", ["refund"])]) fails :point_repeated(
    "action"
  )
  expect plan == shop.plan()
}

test "each forbidden case has its own name" {
  var plan = shop.plan()
  plan.forbid("yen", [when("currency", ["JPY"])])
  expect plan.forbid("yen", [when("currency", ["EUR"])]) fails :name_taken("yen")
}

test "a sequence has at least two steps, each with a bin" {
  var plan = shop.plan()
  expect plan.sequences("s", "action", [["pay"]]) fails :too_few_steps
  expect plan.all_sequences("s", "action", 0) fails :too_few_steps
  expect plan.all_sequences("s", "action", 40) fails :too_many_combinations("s")
  expect plan.forbid_sequence("s", "action", [["pay"], []]) fails :no_bins("action")
  expect plan.ignore_sequence("verb", [["pay"], ["pay"]]) fails :no_such_point("verb")
}

test "a group stands for its bins, and can't take a name that its point already has" {
  var grouped = shop.plan(), listed = shop.plan()
  grouped.group("foreign", "currency", ["JPY", "EUR"])
  grouped.ignore([when("currency", ["foreign", "EUR"])])
  listed.ignore([when("currency", ["EUR", "JPY"])])
  expect grouped.rules == listed.rules
  expect grouped.group("USD", "currency", ["EUR"]) fails :name_taken("USD")
  expect grouped.group("foreign", "currency", ["EUR"]) fails :name_taken("foreign")
}
