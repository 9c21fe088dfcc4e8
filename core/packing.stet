// Packs the open goals into a few scripts.
//
// Finding the very fewest is NP-hard, so this is greedy. Each script starts from a goal that's
// still wanted, and its other bins are then chosen one at a time, for the most goals that they
// serve.
import ./conditions { fits_depth }
import ./counts { Count, one_more }
import ./lists { find_rising }
import ./plan { Plan }
import ./scripts {
  Script, Sketch, bin_on, can_be_hit, cell_hit, completes, cut_to_a_hit, hits_somewhere, is_clear,
  is_most_steps, is_sketch, is_table, sketch_for, steps_for,
}
import ./search { Search }
import ./tables { Table }
import ./wanted { Wanted, are_positions }

// How many of a table's goals have a say in one choice. It keeps a large table from making each
// choice slow, and only affects how many scripts it takes.
const voters_per_table = 64

// The wanted goals that a bin would complete, and those that it would bring a step closer.
data Votes { completed: Count = 0, furthered: Count = 0 }

// Returns scripts that keep clear of every rule, and between them hit each goal that's marked open.
pub fn scripts_for(search: Search, open: [List<Bool>]) -> List<Script> {
  proved require is_most_steps(search.plan, search.steps)
  proved require open.size == search.plan.tables.size and every at, table in search.plan.tables {
    open[at].size == table.grid.size and every cell, is_open in open[at] {
      if is_open { can_be_hit(search.plan, table, cell) }
    }
  }

  claim every script in result {
    is_clear(search.plan, script) and script.size <= search.steps
  }

  claim every at, table in search.plan.tables {
    every cell, is_open in open[at] {
      if is_open {
        any script in result { hits_somewhere(script, table, cell) }
      }
    }
  }

  tables = search.plan.tables
  tables_at = tables_by_point(search.plan)
  var wanted = open.map(cells => Wanted.new(cells)), scripts = List<Script>()

  // The largest table needs the most scripts, and the goals of smaller ones can ride along.
  order = List.filled_by(tables.size, at => at).sorted_by(at => -tables[at].grid.size)
  for turn, at in order {
    invariant are_for(wanted, search.plan) and is_progress(wanted, open, scripts, tables)

    invariant every done in order[..turn] {
      every is_wanted in wanted[done].cells { not is_wanted }
    }

    for cell in 0..tables[at].grid.size {
      invariant are_for(wanted, search.plan) and is_progress(wanted, open, scripts, tables)

      invariant every done in order[..turn] {
        every is_wanted in wanted[done].cells { not is_wanted }
      }

      invariant every done in 0..cell { not wanted[at].cells[done] }

      if not wanted[at].cells[cell] { continue }
      (sketch, script) = longest_start(search, tables[at], cell)

      // The sketch already has this goal, so none of its other steps should be spent on it.
      wanted[at].cross_off(cell)
      scripts.push(filled_in(search, tables_at, edit wanted, sketch, script))
    }
  }

  scripts
}

// For each point, lists the indexes of the tables that have an axis on it.
fn tables_by_point(plan: Plan) -> List<List<Size>> {
  claim are_tables_of(result, plan)

  var tables_at = List.filled(plan.points.size, List<Size>())
  for index, table in plan.tables {
    for axis in table.axes {
      if tables_at[axis.point].last() != index { tables_at[axis.point].push(index) }
    }
  }

  tables_at
}

// Returns a sketch that hits a cell, with as much room for other goals as the rules allow, and one
// way to complete it. The rules may only let the cell come first, or last.
fn longest_start(search: Search, table: Table, cell: Size) -> (Sketch, Script) {
  proved require is_table(search.plan, table) and fits_depth(table.axes, search.steps - 1)
  proved require can_be_hit(search.plan, table, cell)
  claim is_start(search, result.0, result.1)
  claim every script: Script {
    if completes(script, result.0) { hits_somewhere(script, table, cell) }
  }

  least = steps_for(table)
  for steps in reverse least + 1..search.steps + 1 {
    for end in [least - 1, steps - 1] {
      sketch = sketch_for(search.plan, table, cell, steps, end)
      if search.complete(sketch, []) is some(script) { return (sketch, script) }
    }
  }

  proof cut_to_a_hit(search.plan, table, cell, least)
  shortest = sketch_for(search.plan, table, cell, least, least - 1)
  script = search.complete(shortest, []) else never
  (shortest, script)
}

// Chooses the bins that a sketch leaves open, and crosses off the goals that it then hits. All the
// while, the script is one way to complete the sketch, so no choice leads to a dead end.
fn filled_in(
  search: Search,
  tables_at: [List<Size>],
  edit wanted: List<Wanted>,
  take start: Sketch,
  take found: Script,
) -> Script {
  proved require are_tables_of(tables_at, search.plan)
  proved require are_for(wanted, search.plan) and is_start(search, start, found)
  claim is_clear(search.plan, result) and result.size <= search.steps and completes(result, start)
  claim are_for(wanted, search.plan)
    and lost_only_hits(wanted, old wanted, result, search.plan.tables)

  steps = start.size
  spec first = start
  var sketch = start, script = found
  for step in 0..steps {
    invariant sketch.size == steps and is_start(search, sketch, script) and keeps(sketch, first)
    invariant are_for(wanted, search.plan)
    invariant every row in sketch[..step] {
      every chosen in row { chosen is not none }
    }

    invariant lost_only_hits(wanted, old wanted, script[..step], search.plan.tables)

    spec earlier = script[..step]
    for point in 0..search.plan.points.size {
      invariant sketch.size == steps and is_start(search, sketch, script) and keeps(sketch, first)
      invariant every row in sketch[..step] {
        every chosen in row { chosen is not none }
      }

      invariant every chosen in sketch[step][..point] { chosen is not none }
      invariant script[..step] == earlier

      if sketch[step][point] is not none { continue }
      bins = useful_bins(search.plan, tables_at[point], edit wanted, sketch, step, point)
      choose_first(search, edit sketch, edit script, step, point, bins)
    }

    for at, table in search.plan.tables {
      invariant are_for(wanted, search.plan)
      invariant lost_only_hits(wanted, old wanted, script[..step + 1], search.plan.tables)

      if cell_hit(table, script, step) is some(cell) { wanted[at].cross_off(cell) }
    }
  }

  script
}

// Gives a sketch the first of some bins that it can still be completed with, or else the script's.
fn choose_first(
  search: Search,
  edit sketch: Sketch,
  edit script: Script,
  step: Size,
  point: Size,
  bins: [Int],
) {
  proved require is_start(search, sketch, script)
    and step < sketch.size
    and point < search.plan.points.size
  proved require sketch[step][point] is none
  proved require every bin in bins { 0 <= bin < search.plan.points[point].bins.size }
  claim is_start(search, sketch, script) and keeps(sketch, old sketch)
  claim sketch[step][point] is not none

  for bin in bins {
    if script[step][point] == bin { break }
    sketch[step][point] = bin
    script = search.complete(sketch, script) else continue
    return
  }

  sketch[step][point] = script[step][point]
}

// Returns the bins that would serve a wanted goal at one point and step of a sketch, best first.
fn useful_bins(
  plan: Plan,
  tables: [Size],
  edit wanted: List<Wanted>,
  sketch: Sketch,
  step: Size,
  point: Size,
) -> List<Int> {
  proved require are_for(wanted, plan) and point < plan.points.size
  proved require every index in tables { index < plan.tables.size }
  claim every bin in result { 0 <= bin < plan.points[point].bins.size }
  claim have_same_cells(wanted, old wanted)

  var tally = Map<Int, Votes>()
  for index in tables {
    invariant have_same_cells(wanted, old wanted)
    invariant every bin, _ in tally { 0 <= bin < plan.points[point].bins.size }

    if wanted[index].is_empty() { continue }
    table = plan.tables[index]
    for at, axis in table.axes {
      invariant have_same_cells(wanted, old wanted)

      if axis.point != point { continue }
      positions = positions_in(sketch, table, step + axis.age) else continue
      is_last = positions.count(position => position is none) == 1
      for cell in wanted[index].matching(table.grid, positions, voters_per_table) {
        edit votes = tally.get_or_insert(bin_on(table, at, cell), Votes {})
        if is_last {
          votes.completed = one_more(votes.completed)
        } else {
          votes.furthered = one_more(votes.furthered)
        }
      }
    }
  }

  tally.entry_list()
    .sorted_by(each => (-each.value.completed, -each.value.furthered))
    .map(each => each.key)
}

// Returns the position that a sketch has chosen on each axis, if its step could still hit a cell.
fn positions_in(sketch: Sketch, table: Table, end: Int) -> List<Int?>? {
  proved require end >= 0
  claim if result is some(positions) { are_positions(positions, table.grid) }

  var positions = List<Int?>()
  for axis in table.axes {
    chosen = try sketch.get(end - axis.age)?.get(axis.point)
    positions.push(if chosen is some(bin) { try find_rising(axis.bins, bin) } else { none })
  }

  positions
}

// The claims above are written in terms of these definitions, which are never compiled.

// Whether a script is a clear way to complete a sketch, which a search can go on from.
spec fn is_start(search: Search, sketch: Sketch, script: Script) -> Bool {
  1 <= sketch.size <= search.steps
    and is_sketch(search.plan, sketch)
    and is_clear(search.plan, script)
    and completes(script, sketch)
}

spec fn are_for(wanted: [Wanted], plan: Plan) -> Bool {
  wanted.size == plan.tables.size
    and every at, table in plan.tables { wanted[at].cells.size == table.grid.size }
}

spec fn are_tables_of(tables_at: [List<Size>], plan: Plan) -> Bool {
  tables_at.size == plan.points.size and every tables in tables_at {
    every index in tables { index < plan.tables.size }
  }
}

spec fn have_same_cells(wanted: [Wanted], before: [Wanted]) -> Bool {
  wanted.size == before.size and every at, each in wanted { each.cells == before[at].cells }
}

// Whether a sketch has every bin that an earlier one had chosen.
spec fn keeps(sketch: Sketch, earlier: Sketch) -> Bool {
  sketch.size == earlier.size and every step, row in earlier {
    every point, chosen in row { chosen is none or sketch[step].get(point) == some(chosen) }
  }
}

// Whether just open goals are wanted, and each open goal that isn't has a script that hits it.
spec fn is_progress(
  wanted: [Wanted],
  open: [List<Bool>],
  scripts: [Script],
  tables: [Table],
) -> Bool {
  wanted.size == open.size == tables.size and every at, table in tables {
    wanted[at].cells.size == open[at].size and every cell, is_wanted in wanted[at].cells {
      if is_wanted {
        open[at][cell]
      } else {
        not open[at][cell] or any script in scripts { hits_somewhere(script, table, cell) }
      }
    }
  }
}

// Whether nothing more is wanted than before, and a script hits all that no longer is.
spec fn lost_only_hits(
  wanted: [Wanted],
  before: [Wanted],
  script: [List<Int>],
  tables: [Table],
) -> Bool {
  wanted.size == before.size == tables.size and every at, table in tables {
    wanted[at].cells.size == before[at].cells.size and every cell, is_wanted in wanted[at].cells {
      if is_wanted {
        before[at].cells[cell]
      } else {
        not before[at].cells[cell] or hits_somewhere(script, table, cell)
      }
    }
  }
}
