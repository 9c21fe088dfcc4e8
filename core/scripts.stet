// Tests that give every point a bin at every step, as suggested ones do.
import ./conditions { Condition, Pattern, bin_in, depth_of, is_met, is_proper, fits_depth }
import ./grid { position_in, same_positions }
import ./history { Place, place_in }
import ./lists { find_rising }
import ./plan { Plan, fits }
import ./tables { Table }

// For each step of a test, each point's bin. Both points and bins are given by their indexes.
pub type Script = List<List<Int>>

// A script in which only some of the bins have been chosen.
pub type Sketch = List<List<Int?>>

// A list has room for this many steps.
pub type Steps = Int where 1 <= it <= 1 << 48

pub fn blank_sketch(steps: Steps, plan: Plan) -> Sketch {
  claim result.size == steps and is_sketch(plan, result)
  claim every row in result {
    every chosen in row { chosen is none }
  }

  List.filled(steps, List<Int?>.filled(plan.points.size, none))
}

// Returns how many observations it takes to hit one of a table's cells.
pub fn steps_for(table: Table) -> Steps {
  proved require is_proper(table.axes)
  claim fits_depth(table.axes, result - 1) and any axis in table.axes { axis.age == result - 1 }

  depth_of(table.axes) + 1
}

// Returns the length of the longest sequence that's a goal, or 1 if there's none.
pub fn most_steps(plan: Plan) -> Steps {
  claim is_most_steps(plan, result)

  var most: Steps = 1
  for table in plan.tables { most = max(most, steps_for(table)) }

  most
}

// Returns the bin that a cell has on one of its table's axes.
pub fn bin_on(table: Table, axis: Int, cell: Int) -> Int {
  proved require 0 <= axis < table.axes.size and cell >= 0
  claim table.axes[axis].bins.get(position_in(table.grid.lengths, axis, cell)) == result

  table.axes[axis].bins[table.grid.position(axis, cell)]
}

// Returns a sketch with just the bins that make it hit a cell at one of its steps.
pub fn sketch_for(plan: Plan, table: Table, cell: Int, steps: Steps, end: Int) -> Sketch {
  proved require is_table(plan, table) and cell >= 0
  proved require end < steps and fits_depth(table.axes, end)
  claim result.size == steps and is_sketch(plan, result)
  claim every script: Script {
    if script.size == steps {
      completes(script, result) == hits_at(script, end, table, cell)
    }
  }

  var sketch = blank_sketch(steps, plan)
  for at, axis in table.axes {
    invariant every done in 0..at {
      sketch[end - table.axes[done].age][table.axes[done].point]
        == table.axes[done].bins.get(position_in(table.grid.lengths, done, cell))
    }

    sketch[end - axis.age][axis.point] = bin_on(table, at, cell)
  }

  sketch
}

// Returns the cell that a script hits at one of its steps, if it hits one.
pub fn cell_hit(table: Table, script: Script, end: Size) -> Int? {
  claim if result is some(cell) {
    0 <= cell < table.grid.size and hits_at(script, end, table, cell)
  }

  claim every cell in 0..table.grid.size {
    if hits_at(script, end, table, cell) { result == cell }
  } by {
    if result is some(found) and hits_at(script, end, table, cell) {
      same_positions(table.grid.lengths, cell, found)
    }
  }

  var positions = List<Int>()
  for axis in table.axes {
    invariant every done, position in positions {
      0 <= position < table.axes[done].bins.size
        and bin_at(script, end - table.axes[done].age, table.axes[done].point)
          == table.axes[done].bins[position]
    }

    positions.push(try find_rising(axis.bins, try script.get(end - axis.age)?.get(axis.point)))
  }

  table.grid.cell_at(positions)
}

// Any stretch of a clear script is clear, and hits what it did there.
pub proof fn cut_is_clear(plan: Plan, script: Script, start: Int, end: Int) {
  require is_clear(plan, script), 0 <= start <= end <= script.size
  claim is_clear(plan, script[start..end])

  prove every rule in plan.rules {
    every step in 0..end - start {
      if meets_at(script[start..end], step, rule.pattern) {
        meets_at(script, start + step, rule.pattern)
      }
    }
  }
}

// If a cell can be hit at all, then it can by a script that's no longer than its sequence.
pub proof fn cut_to_a_hit(plan: Plan, table: Table, cell: Int, steps: Int) {
  require fits_depth(table.axes, steps - 1), any axis in table.axes { axis.age == steps - 1 }
  claim can_be_hit(plan, table, cell) == any script: Script {
    script.size == steps and is_clear(plan, script) and hits_at(script, steps - 1, table, cell)
  }

  prove every long: Script {
    every end in 0..long.size {
      if is_clear(plan, long) and hits_at(long, end, table, cell) {
        any script: Script {
          script.size == steps
            and is_clear(plan, script)
            and hits_at(script, steps - 1, table, cell)
        }
      }
    }
  } by {
    if is_clear(plan, long) and hits_at(long, end, table, cell) {
      cut_is_clear(plan, long, end + 1 - steps, end + 1)
    }
  }
}

// A script's step meets just the rules, and hits just the cells, that it would when it's observed.
pub proof fn is_judged_as_observed(
  plan: Plan,
  script: Script,
  earlier: [List<Place>],
  places: [Place],
) {
  require is_script(plan, script), earlier.size < script.size
  require are_seen(earlier, script), is_seen(places, script[earlier.size])
  claim every rule in plan.rules {
    is_met(rule.pattern, earlier, places) == meets_at(script, earlier.size, rule.pattern)
  }

  claim every table in plan.tables {
    every cell in 0..table.grid.size {
      table.is_hit(cell, earlier, places) == hits_at(script, earlier.size, table, cell)
    }
  }

  prove every condition: Condition {
    if 0 <= condition.point < plan.points.size {
      bin_in(earlier, places, condition)
        == bin_at(script, earlier.size - condition.age, condition.point)
    }
  } by {
    if 0 <= condition.point < plan.points.size and condition.age >= 1 {
      looks_back(plan, script, earlier, condition.point, condition.age)
    }
  }
}

proof fn looks_back(plan: Plan, script: Script, earlier: [List<Place>], point: Int, age: Int) {
  require is_script(plan, script),
    are_seen(earlier, script),
    0 <= point < plan.points.size,
    age >= 1
  claim if age <= earlier.size {
    place_in(earlier, point, age) == earlier[earlier.size - age][point]
  } else {
    place_in(earlier, point, age) is :absent
  }

  if earlier.size > 0 and age > 1 {
    looks_back(plan, script, earlier[..earlier.size - 1], point, age - 1)
  }
}

// The claims above are written in terms of these definitions, which are never compiled.

pub spec fn bin_at(script: [List<Int>], step: Int, point: Int) -> Int? {
  script.get(step)?.get(point)
}

// Whether each step gives each of a plan's points one of its bins.
pub spec fn is_script(plan: Plan, script: [List<Int>]) -> Bool {
  every row in script {
    row.size == plan.points.size
      and every point, bin in row { 0 <= bin < plan.points[point].bins.size }
  }
}

pub spec fn is_sketch(plan: Plan, sketch: Sketch) -> Bool {
  every row in sketch {
    row.size == plan.points.size and every point, chosen in row {
      if chosen is some(bin) { 0 <= bin < plan.points[point].bins.size }
    }
  }
}

// Whether a script is as long as a sketch, and has each bin that the sketch has chosen.
pub spec fn completes(script: [List<Int>], sketch: Sketch) -> Bool {
  script.size == sketch.size and every step, row in sketch {
    every point, chosen in row { chosen is none or bin_at(script, step, point) == chosen }
  }
}

// Whether one of a script's steps completes a pattern.
pub spec fn meets_at(script: [List<Int>], end: Int, pattern: Pattern) -> Bool {
  every condition in pattern {
    bin_at(script, end - condition.age, condition.point) is some(bin) and condition.bins.has(bin)
  }
}

// Whether a script gives every point a bin, and holds nothing that's ignored or forbidden.
pub spec fn is_clear(plan: Plan, script: [List<Int>]) -> Bool {
  is_script(plan, script) and every rule in plan.rules {
    every end in 0..script.size { not meets_at(script, end, rule.pattern) }
  }
}

// Whether one of a script's steps hits a cell.
pub spec fn hits_at(script: [List<Int>], end: Int, table: Table, cell: Int) -> Bool {
  every at, axis in table.axes {
    bin_at(script, end - axis.age, axis.point) is some(bin)
      and axis.bins.get(position_in(table.grid.lengths, at, cell)) == bin
  }
}

pub spec fn hits_somewhere(script: [List<Int>], table: Table, cell: Int) -> Bool {
  any end in 0..script.size { hits_at(script, end, table, cell) }
}

// Whether any clear script, however long, hits a cell.
pub spec fn can_be_hit(plan: Plan, table: Table, cell: Int) -> Bool {
  any script: Script {
    is_clear(plan, script) and hits_somewhere(script, table, cell)
  }
}

pub spec fn is_table(plan: Plan, table: Table) -> Bool {
  fits(table.axes, plan.points) and is_proper(table.axes)
}

pub spec fn is_most_steps(plan: Plan, steps: Int) -> Bool {
  (every table in plan.tables { fits_depth(table.axes, steps - 1) })
    and (steps == 1 or any table in plan.tables {
      any axis in table.axes { axis.age == steps - 1 }
    })
}

// Whether a test's observations are a script's first steps.
pub spec fn are_seen(observations: [List<Place>], script: Script) -> Bool {
  observations.size <= script.size
    and every step, places in observations { is_seen(places, script[step]) }
}

pub spec fn is_seen(places: [Place], bins: [Int]) -> Bool {
  places.size == bins.size
    and every point, place in places { place is :bin(bin) and bin == bins[point] }
}
