import situations { when }
import ./counts { Count }
import ./plan { Plan }
import ./scripts { most_steps }
import ./statuses { statuses_for }

// Returns each cell's status, and whether it's open.
fn standings(plan: Plan, at: Int, hits: [Count]) -> List<(Status, Bool)> {
  statuses = statuses_for(plan, plan.tables[at], hits)
  open = open_goals_in(Search.new(plan, most_steps(plan)), plan.tables[at], statuses)
  List.filled_by(hits.size, cell => (statuses[cell], open[cell]))
}

test "a bin is blocked if it's unmet, and every bin of another point is ruled out beside it" {
  var plan = Plan.new()
  plan.categories("a", ["x", "y", "z"])
  plan.categories("b", ["u", "v"])
  plan.ignore([when("a", ["z"])])
  plan.ignore([when("a", ["y"]), when("b", ["u"])])
  expect standings(plan, 0, [0, 0, 0]) == [(:unmet, true), (:unmet, true), (:excluded, false)]

  plan.forbid("y and v", [when("a", ["y"]), when("b", ["v"])])
  expect standings(plan, 0, [0, 0, 0]) == [(:unmet, true), (:unmet, false), (:excluded, false)]

  // A test that left b out could still have met it.
  expect standings(plan, 0, [1, 1, 0]) == [(:met, false), (:met, false), (:excluded, false)]
}

test "a sequence can be blocked by a rule on another point's sequences" {
  var plan = Plan.new()
  plan.categories("action", ["pay", "refund"])
  plan.categories("mode", ["live"])
  plan.sequences("twice", "action", [["pay"], ["pay"]])
  plan.sequences("thrice", "action", [["pay"], ["pay"], ["pay"]])
  plan.ignore_sequence("mode", [["live"], ["live"], ["live"]])
  expect standings(plan, 2, [0]) == [(:unmet, true)]
    and standings(plan, 3, [0]) == [(:unmet, false)]
}
