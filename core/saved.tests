import ./plan { Plan }
import ./points { Bin }
import ./run { Run }
import ./shop { action, items, when }

fn small_plan(most_items: Int = 9, forbidden: Str = "refund") -> Plan {
  var small = Plan.new()
  small.categories("action", ["pay", "refund"])
  small.point("items", [Bin.between("few", 1, most_items)])
  small.all_sequences("pairs", "action", 2)
  small.forbid("no way back", [when("action", [forbidden])])
  small
}

fn sample_run() -> Run {
  var sample = Run.new(small_plan()), checkout = sample.start_test("checkout")
  sample.observe(edit checkout, [action("pay"), items(0)])
  sample.observe(edit checkout, [action("refund")])
  sample
}

// If this has to change, the runs that users have saved can no longer be read.
const sample_json: Text =
  `{"plan":"a8f9a3f8404bc09e9f77022b86b61598c7a77e4b69d00be47c73703c75f53a22",`
    + `"counts":{"tests":1,"observations":2,"ignored":0,"hits":[[1,1],[0],[0,1,0,0]],`
    + `"matches":[{"seen":[1,{"test":"checkout","observation":"action = \"refund\""}]}],`
    + `"strays":["unseen",`
    + `{"seen":[1,{"test":"checkout","observation":"action = \"pay\", items = 0"}]}]}}`

test "a saved run reads back with all that it saw" {
  expect sample_run().to_json() == sample_json
  expect Run.from_json(small_plan(), sample_json).report() == sample_run().report()
}

test "a run isn't read with a plan that has changed" {
  changed = each(small_plan(most_items: 8), small_plan(forbidden: "pay"), shop.plan())
  expect Run.from_json(changed, sample_json) fails :different_plan
}

test "damaged counts are refused" {
  damaged = each(
    "",
    sample_json[..sample_json.size - 1],
    sample_json.replace("[0,1,0,0]", "[0,1,0]"),
    sample_json.replace("[0,1,0,0]", "[0,-1,0,0]"),
    sample_json.replace("[0,1,0,0]", "[0,{Int.max_value()},0,0]"),
    sample_json.replace(`"unseen",`, ""),
    sample_json.replace(`"matches"`, `"matchs"`),
  )

  expect Run.from_json(small_plan(), damaged) fails :unreadable(_)
}
