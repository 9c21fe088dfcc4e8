// Finds a table's cell by the names of its bins.
import ./conditions { Condition }
import ./grid { position_in, same_positions }
import ./lists { are_indexes }
import ./mistake { Mistake }
import ./plan { fits }
import ./points { Point }
import ./tables { Table }

pub fn cell_named(points: [Point], table: Table, bins: [Text]) -> Int {
  proved require fits(table.axes, points)
  claim if succeeds { has_names(points, table, result, bins) }
  claim every cell in 0..table.grid.size {
    if has_names(points, table, cell, bins) { succeeds and result == cell }
  }

  if bins.size != table.axes.size { fail Mistake.wrong_bin_count(table.name, table.axes.size) }

  var positions = List<Int>()
  for at, axis in table.axes {
    invariant positions.size == at
    invariant every done, position in positions {
      is_only_position(points, table.axes[done], position, bins[done])
    }

    positions.push(
      position_of(points, axis, bins[at]) else fail Mistake.no_such_bin(table.name, bins[at])
    )
  }

  found = table.grid.cell_at(positions)
  prove every cell in 0..table.grid.size {
    if has_names(points, table, cell, bins) { cell == found }
  } by {
    same_positions(table.grid.lengths, cell, found)
  }

  found
}

fn position_of(points: [Point], axis: Condition, name: Str) -> Int? {
  proved require 0 <= axis.point < points.size
  proved require are_indexes(axis.bins, points[axis.point].bins.size)
  claim if result is some(position) {
    is_only_position(points, axis, position, name)
  } else {
    every position in 0..axis.bins.size { name_at(points, axis, position) != name }
  }

  axis.bins.find_where(bin => points[axis.point].bins[bin].name == name)
}

// The claims above are written in terms of these definitions, which are never compiled.

// Whether a table has a cell, and these are the names of that cell's bins.
pub spec fn has_names(points: [Point], table: Table, cell: Int, bins: [Text]) -> Bool {
  0 <= cell < table.grid.size and bins.size == table.axes.size and every at, axis in table.axes {
    name_at(points, axis, position_in(table.grid.lengths, at, cell)) == bins[at]
  }
}

spec fn is_only_position(points: [Point], axis: Condition, position: Int, name: Str) -> Bool {
  0 <= position < axis.bins.size and every other in 0..axis.bins.size {
    (name_at(points, axis, other) == name) == (other == position)
  }
}

// Returns the name of the bin at one position on an axis.
pub spec fn name_at(points: [Point], axis: Condition, position: Int) -> Text {
  point = points.get(axis.point) else return ""
  point.bins.get(axis.bins.get(position) else -1)?.name else ""
}
