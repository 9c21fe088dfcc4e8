// A table is a set of goals that are counted together: a point's bins, the combinations of
// several points' bins, or sequences of bins. Each axis is a condition, and has a position for each
// of that one's bins.
import ./conditions { Condition, Pattern, Scene, bin_in }
import ./grid { Grid, Length, Region, position_in, same_positions }
import ./history { Place }
import ./lists { is_rising }
import ./mistake { Mistake }

// How many hits something needs.
pub type Goal = Int where it >= 1

pub type Table {
  pub readonly name: Text,
  pub readonly goal: Goal,
  pub readonly axes: List<Condition>,
  pub readonly grid: Grid,
}
  claim @grid.lengths.size == @axes.size
  claim every at, axis in @axes { @grid.lengths[at] == axis.bins.size and is_rising(axis.bins) }

pub fn Table.new(name: Str, goal: Goal, take axes: List<Condition>) -> Table {
  proved require every axis in axes { axis.bins.size > 0 and is_rising(axis.bins) }
  claim if succeeds {
    result.name == name and result.goal == goal and result.axes == axes
  }

  lengths = axes.map(axis => Length(axis.bins.size))
  grid = Grid.of(lengths) else fail Mistake.too_many_combinations(name)
  Table { name, goal, axes, grid }
}

// Returns the cell that a scene hits, if it hits one.
pub fn Table.cell_for(self, scene: Scene) -> Int? {
  claim (result is not none) == scene.meets(@axes)
  claim if result is some(cell) { 0 <= cell < @grid.size and @stands_for(cell, scene) }
  claim if scene.remembers(@axes) {
    every cell in 0..@grid.size {
      (result == cell) == @is_hit(cell, scene.earlier.all, scene.places)
    }
  } by {
    if result is some(found) {
      prove every cell in 0..@grid.size {
        if @stands_for(cell, scene) { cell == found }
      } by {
        one_cell_for_scene(self, cell, found, scene)
      }
    }
  }

  var positions = List<Int>()
  for at, axis in @axes {
    invariant positions.size == at
    invariant every done, position in positions {
      0 <= position < @axes[done].bins.size
        and scene.bin_for(@axes[done]) == @axes[done].bins[position]
    }

    positions.push(try axis.bins.find(try scene.bin_for(axis)))
  }

  @grid.cell_at(positions)
}

// Returns the table's axes, with only the bins that are in a region.
pub fn Table.narrowed(self, region: Region) -> Pattern {
  proved require @grid.fits(region)
  claim @is_narrowed(result, region)

  List.filled_by(@axes.size, at => {
    axis = @axes[at]
    Condition { ..axis, bins: region[at].map(position => axis.bins[position]) }
  })
}

// Lists the cells that can't be hit without meeting a pattern, at any step of a sequence.
pub fn Table.cells_ruled_by(self, pattern: Pattern) -> List<Int> {
  claim every cell in 0..@grid.size { result.has(cell) == @is_ruled_by(cell, pattern) }

  var cells = List<Int>()
  for ago in 0..@axes.size { cells.append(@cells_within(pattern, ago)) }

  cells
}

// Lists the cells that can't be hit without meeting a pattern, which ended some values ago.
fn Table.cells_within(self, pattern: Pattern, ago: Size) -> List<Int> {
  claim every cell in 0..@grid.size { result.has(cell) == @lies_within(cell, pattern, ago) }

  // If the pattern asks about something that the table doesn't, any cell can be hit without it.
  if not pattern.all(condition => @axes.any(axis => axis.has_subject_of(condition, ago))) {
    return []
  }

  region: Region = @axes.map(axis => positions_allowed(axis, pattern, ago))
  @grid.cells(region)
}

fn positions_allowed(axis: Condition, pattern: Pattern, ago: Size) -> List<Int> {
  claim is_rising(result)
  claim every position in result {
    0 <= position < axis.bins.size and allows(pattern, ago, axis, axis.bins[position])
  }

  claim every position, bin in axis.bins {
    if allows(pattern, ago, axis, bin) { result.has(position) }
  }

  var positions = List<Int>()
  for position, bin in axis.bins {
    if allows(pattern, ago, axis, bin) { positions.push(position) }
  }

  positions
}

fn allows(pattern: Pattern, ago: Size, axis: Condition, bin: Int) -> Bool {
  pattern.all(condition => not axis.has_subject_of(condition, ago) or condition.bins.has(bin))
}

pub spec fn Table.is_narrowed(self, pattern: Pattern, region: Region) -> Bool {
  pattern.size == region.size == @axes.size and every at, side in pattern {
    side.point == @axes[at].point
      and side.age == @axes[at].age
      and side.bins.size == region[at].size
      and every index, bin in side.bins { @axes[at].bins.get(region[at][index]) == bin }
  }
}

pub spec fn Table.is_ruled_by(self, cell: Int, pattern: Pattern) -> Bool {
  any ago in 0..@axes.size { @lies_within(cell, pattern, ago) }
}

pub spec fn Table.lies_within(self, cell: Int, pattern: Pattern, ago: Size) -> Bool {
  (every condition in pattern {
    any axis in @axes { axis.has_subject_of(condition, ago) }
  })
    and every at, axis in @axes {
      axis.bins.get(position_in(@grid.lengths, at, cell)) is some(bin)
        and allows(pattern, ago, axis, bin)
    }
}

// A rule takes away a cell's goal only if whatever hits the cell meets the rule. And if the table
// has all of the rule's subjects, it takes away the goal of any cell that's hit while meeting it.
pub proof fn rules_reach_the_right_cells(table: Table, cell: Int, scene: Scene, pattern: Pattern) {
  require table.stands_for(cell, scene)
  claim table.lies_within(cell, pattern, 0)
    == (scene.meets(pattern) and every condition in pattern {
      any axis in table.axes { axis.has_subject_of(condition, 0) }
    })
}

// Whether a cell's bins are the very ones that are in a scene.
pub spec fn Table.stands_for(self, cell: Int, scene: Scene) -> Bool {
  every at, axis in @axes {
    scene.bin_for(axis) is some(bin) and axis.bins.get(position_in(@grid.lengths, at, cell)) == bin
  }
}

// Whether a cell's bins are those of an observation, and of the values that its test saw before it.
pub spec fn Table.is_hit(self, cell: Int, earlier: [List<Place>], places: [Place]) -> Bool {
  every at, axis in @axes {
    bin_in(earlier, places, axis) is some(bin)
      and axis.bins.get(position_in(@grid.lengths, at, cell)) == bin
  }
}

proof fn one_cell_for_scene(table: Table, a: Int, b: Int, scene: Scene) {
  require 0 <= a < table.grid.size, 0 <= b < table.grid.size
  require table.stands_for(a, scene), table.stands_for(b, scene)
  claim a == b

  same_positions(table.grid.lengths, a, b)
}
