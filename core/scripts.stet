// Tests that give every point a bin at every step, as suggested ones do.
import ./conditions { depth_of }
import ./lists { find_rising }
import ./plan { Plan }
import ./tables { Table }

// For each step of a test, each point's bin. Both points and bins are given by their indexes.
pub type Script = List<List<Int>>

// A script in which only some of the bins have been chosen.
pub type Sketch = List<List<Int?>>

pub fn blank_sketch(steps: Size, point_count: Size) -> Sketch {
  List.filled(steps, List<Int?>.filled(point_count, none))
}

// Returns how many observations it takes to hit one of a table's cells.
pub fn steps_for(table: Table) -> Size { depth_of(table.axes) + 1 }

// Returns the length of the longest sequence that's a goal, or 1 if there's none.
pub fn most_steps(plan: Plan) -> Size { plan.tables.map(steps_for).max() else 1 }

// Returns the bin that a cell has on one of its table's axes.
pub fn bin_on(table: Table, axis: Int, cell: Int) -> Int {
  table.axes[axis].bins[table.grid.position(axis, cell)]
}

// Returns a sketch with just the bins that make it hit a cell at one of its steps.
pub fn sketch_for(plan: Plan, table: Table, cell: Int, steps: Size, end: Int) -> Sketch {
  var sketch = blank_sketch(steps, plan.points.size)
  for at, axis in table.axes { sketch[end - axis.age][axis.point] = bin_on(table, at, cell) }

  sketch
}

// Returns the cell that a script hits at one of its steps, if it hits one.
pub fn cell_hit(table: Table, script: Script, end: Int) -> Int? {
  var positions = List<Int>()
  for axis in table.axes {
    positions.push(try find_rising(axis.bins, try script.get(end - axis.age)?.get(axis.point)))
  }

  table.grid.cell_at(positions)
}
