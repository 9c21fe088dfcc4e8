import situations { when }
import ./scripts { most_steps }
import ../fixtures/plans { names, plan_of }

// Packs all of a plan's goals, none of which may be blocked, and expects each to be hit.
fn packed(plan: Plan) -> List<Script> {
  search = Search.new(plan, most_steps(plan))
  open = plan.tables.map(table => {
    ruled = plan.rules.flat_map(rule => table.cells_ruled_by(rule.pattern))
    List.filled_by(table.grid.size, cell => not ruled.has(cell))
  })

  scripts = scripts_for(search, open)
  for at, table in plan.tables {
    hit = Set.of(scripts.flat_map(script => {
      List.filled_by(script.size, end => end).filter_map(end => cell_hit(table, script, end))
    }))

    expect List.filled_by(table.grid.size, cell => hit.has(cell)) == open[at]
  }

  scripts
}

test "declarations that share no point share their scripts" {
  var plan = plan_of(6, 6)
  plan.combinations("first", ["0", "1", "2"])
  plan.combinations("second", ["5", "4", "3"])
  expect packed(plan).size == 216
}

test "each step of a long script serves goals of its own" {
  var plan = plan_of(3, 6)
  plan.combinations("all", names(3))
  plan.sequences("long", "0", [["0"], ["1"], ["2"], ["3"]])
  expect packed(plan).size == 216 / 4
}

test "a bin that has to end a test still leaves room for others before it" {
  var plan = plan_of(1, 4)
  plan.sequences("pair", "0", [["1"], ["2"]])
  plan.forbid_sequence("after the end", "0", [["0"], names(4)])
  expect packed(plan).all(script => script.size == 2)
}

test "a bin that would lead to a dead end is passed over" {
  var plan = plan_of(3, 2)
  plan.combinations("pairs", ["0", "2"])
  plan.ignore([when("0", ["0"]), when("1", ["0"])])
  expect packed(plan).all(script => script[0][..2] != [0, 0])
}
