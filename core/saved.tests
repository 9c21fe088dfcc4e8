import situations { when }
import ./plan { Plan }
import ./points { Bin }
import ./run { Run }
import ../fixtures/shop { action, items }

fn small_plan(most_items: Int = 9, forbidden: Str = "refund") -> Plan {
  var small = Plan.new()
  small.categories("action", ["pay", "refund"])
  small.point("items", [Bin.between("few", 1, most_items)])
  small.all_sequences("pairs", "action", 2)
  small.forbid("no way back", [when("action", [forbidden])])
  small
}

fn sample_run() -> Run {
  var sample = Run.new(small_plan()), checkout = sample.start_test("checkout")
  sample.observe(edit checkout, [action("pay"), items(0)])
  sample.observe(edit checkout, [action("refund")])
  sample
}

// If this has to change, the runs that users have saved can no longer be read.
const sample_json: Text =
  `{"plan":"a8f9a3f8404bc09e9f77022b86b61598c7a77e4b69d00be47c73703c75f53a22",`
    + `"counts":{"tests":1,"observations":2,"ignored":0,"hits":[[1,1],[0],[0,1,0,0]],`
    + `"matches":[{"seen":[1,{"test":"checkout","observation":"action = \"refund\""}]}],`
    + `"strays":["unseen",`
    + `{"seen":[1,{"test":"checkout","observation":"action = \"pay\", items = 0"}]}]}}`

test "a saved run reads back with all that it saw" {
  expect sample_run().to_json() == sample_json
  expect Run.from_json(small_plan(), sample_json).report() == sample_run().report()
}

test "a plan with every kind of declaration has the fingerprint that users have saved" {
  var all = shop.plan()
  all.point("card", [Bin.one_of("usual", ["visa", "amex"]), Bin.otherwise("rare")], goal: 2)
  all.group("foreign", "currency", ["EUR", "JPY"])
  all.sequences("undoing", "action", [["pay"], ["refund", "cancel"]], goal: 3)
  all.all_sequences("pairs", "card", 2)
  all.ignore([when("currency", ["foreign"]), when("card", ["rare"])])
  all.forbid("empty refund", [when("action", ["refund"]), when("items", ["empty"])])
  all.ignore_sequence("card", [["rare"], ["rare"]])
  all.forbid_sequence("double refund", "action", [["refund"], ["refund"]])
  expect Run.new(all).to_json().cut(',').0
    == `{"plan":"645e872b5612a12904f5a631c286340be89d39d48107bf28a593071db3367416"`
}

test "a run isn't read with a plan that has changed" {
  changed = each(small_plan(most_items: 8), small_plan(forbidden: "pay"), shop.plan())
  expect Run.from_json(changed, sample_json) fails :different_plan
}

// Two plans that differ only in these would count different things in lists of the same shape.
data Details {
  goal: Int = 1,
  group: Text = "pay",
  order: List<Text> = ["action", "outcome"],
  step: Text = "pay",
  is_forbidden: Bool = true,
}

fn detailed_plan(details: Details) -> Plan {
  var detailed = Plan.new()
  detailed.categories("action", ["pay", "refund"], details.goal)
  detailed.categories("outcome", ["good", "bad"])
  detailed.group("usual", "action", [details.group])
  detailed.combinations("results", details.order)
  detailed.sequences("pairs", "action", [[details.step], ["refund"]])
  bad = [when("outcome", ["bad"])]
  if details.is_forbidden { detailed.forbid("bad", bad) } else { detailed.ignore(bad) }
  detailed
}

test "a run isn't read with a plan that differs in one detail" {
  changed = each(
    Details { goal: 2 },
    Details { group: "refund" },
    Details { order: ["outcome", "action"] },
    Details { step: "refund" },
    Details { is_forbidden: false },
  )

  source = Run.new(detailed_plan(Details {})).to_json()
  expect Run.from_json(detailed_plan(changed), source) fails :different_plan
}

test "counts that a float couldn't hold are saved exactly" {
  var doubled = sample_run()
  for _ in 0..60 { doubled.merge(doubled) }
  doubled.merge(sample_run())
  loaded = Run.from_json(small_plan(), doubled.to_json())
  expect loaded.hits("action", ["refund"]) == (1 << 60) + 1
  expect loaded.report() == doubled.report()
}

test "a run goes on counting after the largest count that can be loaded" {
  largest = sample_json.replace("[[1,1],", "[[{1 << 62},1],")
  var loaded = Run.from_json(small_plan(), largest), checkout = loaded.start_test("checkout")
  loaded.observe(edit checkout, [action("pay")])
  expect loaded.hits("action", ["pay"]) == (1 << 62) + 1
  expect Run.from_json(small_plan(), loaded.to_json()) fails :unreadable(_)
}

test "a load that fails says why" {
  expect "{LoadError.different_plan}" == "the run was saved with a different plan"
  expect "{LoadError.unreadable("it's empty")}" == "this isn't a saved run: it's empty"
}

test "damaged counts are refused" {
  damaged = each(
    "",
    sample_json[..sample_json.size - 1],
    sample_json.replace("[0,1,0,0]", "[0,1,0]"),
    sample_json.replace("[0,1,0,0]", "[0,-1,0,0]"),
    sample_json.replace("[0,1,0,0]", "[0,{Int.max_value()},0,0]"),
    sample_json.replace(`"unseen",`, ""),
    sample_json.replace(`"matches"`, `"matchs"`),
  )

  expect Run.from_json(small_plan(), damaged) fails :unreadable(_)
}
