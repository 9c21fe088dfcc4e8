// A table is a set of goals that are counted together: a point's bins, or the combinations of
// several points' bins. Each axis is a condition, and has a position for each of that one's bins.
import ./conditions { Condition, Scene }
import ./grid { Grid, Length, position_in }
import ./mistake { Mistake }

// How many hits something needs.
pub type Goal = Int where it >= 1

pub type Table {
  pub readonly name: Text,
  pub readonly goal: Goal,
  pub readonly axes: List<Condition>,
  pub readonly grid: Grid,
}
  claim @grid.lengths.size == @axes.size
  claim every at, axis in @axes { @grid.lengths[at] == axis.bins.size }

pub fn Table.new(name: Str, goal: Goal, take axes: List<Condition>) -> Table {
  lengths = axes.map(axis => Length(axis.bins.size))
  grid = Grid.of(lengths) else fail Mistake.too_many_combinations(name)
  Table { name, goal, axes, grid }
}

// Returns the cell that a scene hits, if it hits one.
pub fn Table.cell_for(self, scene: Scene) -> Int? {
  claim (result is not none) == scene.meets(@axes)
  claim if result is some(cell) { 0 <= cell < @grid.size and @stands_for(cell, scene) }

  var positions = List<Int>()
  for at, axis in @axes {
    invariant positions.size == at
    invariant every done, position in positions {
      0 <= position < @axes[done].bins.size
        and scene.bin_for(@axes[done]) == @axes[done].bins[position]
    }

    positions.push(try axis.bins.find(try scene.bin_for(axis)))
  }

  @grid.cell_at(positions)
}

// Whether a cell's bins are the very ones that are in a scene.
pub spec fn Table.stands_for(self, cell: Int, scene: Scene) -> Bool {
  every at, axis in @axes {
    scene.bin_for(axis) is some(bin) and axis.bins.get(position_in(@grid.lengths, at, cell)) == bin
  }
}
