import situations { when }
import ./plan { Plan }
import ./scripts { most_steps }

fn prospects(plan: Plan, table: Int, hits: [Count]) -> List<Prospect> {
  prospects_for(Search.new(plan, most_steps(plan)), plan.tables[table], hits)
}

test "a bin is blocked if it's unmet, and every bin of another point is ruled out beside it" {
  var plan = Plan.new()
  plan.categories("a", ["x", "y", "z"])
  plan.categories("b", ["u", "v"])
  plan.ignore([when("a", ["z"])])
  plan.ignore([when("a", ["y"]), when("b", ["u"])])
  expect prospects(plan, 0, [0, 0, 0]) == [:open, :open, :no_goal]

  plan.forbid("y and v", [when("a", ["y"]), when("b", ["v"])])
  expect prospects(plan, 0, [0, 0, 0]) == [:open, :blocked, :no_goal]

  // A test that left b out could still have met it.
  expect prospects(plan, 0, [1, 1, 0]) == [:met, :met, :no_goal]
}

test "a sequence can be blocked by a rule on another point's sequences" {
  var plan = Plan.new()
  plan.categories("action", ["pay", "refund"])
  plan.categories("mode", ["live"])
  plan.sequences("twice", "action", [["pay"], ["pay"]])
  plan.sequences("thrice", "action", [["pay"], ["pay"], ["pay"]])
  plan.ignore_sequence("mode", [["live"], ["live"], ["live"]])
  expect prospects(plan, 2, [0]) == [:open] and prospects(plan, 3, [0]) == [:blocked]
}
