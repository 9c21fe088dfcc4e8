// Packs the open goals into a few scripts.
//
// Finding the very fewest is NP-hard, so this is greedy. Each script starts from a goal that's
// still wanted, and its other bins are then chosen one at a time, for the most goals that they
// serve.
import ./conditions { Condition }
import ./lists { find_rising }
import ./scripts { Script, Sketch, bin_on, cell_hit, most_steps, sketch_for, steps_for }
import ./search { Search }
import ./tables { Table }
import ./wanted { Wanted }

// How many of a table's goals have a say in one choice. It keeps a large table from making each
// choice slow, and only affects how many scripts it takes.
const voters_per_table = 64

// The wanted goals that a bin would complete, and those that it would bring a step closer.
data Votes { completed: Int = 0, furthered: Int = 0 }

// Returns scripts that keep clear of every rule, and between them hit each goal that's marked open.
pub fn scripts_for(search: Search, open: [List<Bool>]) -> List<Script> {
  tables = search.plan.tables
  steps = most_steps(search.plan)
  var wanted = open.map(cells => Wanted.new(cells)), scripts = List<Script>()

  // The largest table needs the most scripts, and the goals of smaller ones can ride along.
  for at in List.filled_by(tables.size, at => at).sorted_by(at => -tables[at].grid.size) {
    for cell in 0..tables[at].grid.size {
      if not wanted[at].cells[cell] { continue }
      (sketch, script) =
        longest_start(search, tables[at], cell, steps) else panic("an open goal has a script")
      scripts.push(filled_in(search, edit wanted, sketch, script))
    }
  }

  scripts
}

// Returns a sketch that hits a cell, with as much room for other goals as the rules allow, and one
// way to complete it. The rules may only let the cell come first, or last.
fn longest_start(search: Search, table: Table, cell: Int, most: Size) -> (Sketch, Script)? {
  least = steps_for(table)
  for steps in reverse least..most + 1 {
    for end in [least - 1, steps - 1] {
      sketch = sketch_for(search.plan, table, cell, steps, end)
      if search.complete(sketch, []) is some(script) { return (sketch, script) }
    }
  }

  none
}

// Chooses the bins that a sketch leaves open, and crosses off the goals that it then hits. All the
// while, the script is one way to complete the sketch, so no choice leads to a dead end.
fn filled_in(
  search: Search,
  edit wanted: List<Wanted>,
  take start: Sketch,
  take found: Script,
) -> Script {
  var sketch = start, script = found
  for step in 0..sketch.size {
    for point in 0..search.plan.points.size {
      if sketch[step][point] is not none { continue }
      for bin in useful_bins(search.plan.tables, wanted, sketch, step, point) {
        if script[step][point] == bin { break }
        sketch[step][point] = bin
        script = search.complete(sketch, script) else continue
        break
      }

      sketch[step][point] = script[step][point]
    }

    for at, table in search.plan.tables {
      if cell_hit(table, script, step) is some(cell) { wanted[at].cross_off(cell) }
    }
  }

  script
}

// Returns the bins that would serve a wanted goal at one point and step of a sketch, best first.
fn useful_bins(
  tables: [Table],
  wanted: [Wanted],
  sketch: Sketch,
  step: Int,
  point: Int,
) -> List<Int> {
  var tally = Map<Int, Votes>()
  for index, table in tables {
    if wanted[index].is_empty() { continue }
    for at, axis in table.axes {
      if axis.point != point { continue }
      positions = positions_in(sketch, table.axes, step + axis.age) else continue
      is_last = positions.count(position => position is none) == 1
      for cell in wanted[index].matching(table.grid, positions, voters_per_table) {
        edit votes = tally.get_or_insert(bin_on(table, at, cell), Votes {})
        if is_last { votes.completed += 1 } else { votes.furthered += 1 }
      }
    }
  }

  tally.entry_list()
    .sorted_by(each => (-each.value.completed, -each.value.furthered))
    .map(each => each.key)
}

// Returns the position that a sketch has chosen on each axis, if it could still hit a cell at
// `end`.
fn positions_in(sketch: Sketch, axes: [Condition], end: Int) -> List<Int?>? {
  var positions = List<Int?>()
  for axis in axes {
    chosen = try sketch.get(end - axis.age)?.get(axis.point)
    positions.push(if chosen is some(bin) { try find_rising(axis.bins, bin) } else { none })
  }

  positions
}
