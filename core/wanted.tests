import random

test "the matching cells are the first that a look at every cell would find" (seed: u64) {
  var rng = random.new(seed)
  lengths = List.filled_by(rng.between(1, 4), _ => Length(rng.between(1, 4)))
  grid = Grid.of(lengths) else panic("it's small")
  var cells = List.filled_by(grid.size, _ => rng.chance(0.7)), wanted = Wanted.new(cells)
  for _ in 0..rng.below(grid.size * 2) {
    cell = rng.below(grid.size)
    cells[cell] = false
    wanted.cross_off(cell)
  }

  positions: List<Int?> =
    lengths.map(length => if rng.chance(0.5) { rng.below(length) } else { none })
  var all = List<Int>()
  for cell, is_wanted in cells {
    own = List.filled_by(lengths.size, axis => positions[axis] else grid.position(axis, cell))
    if is_wanted and grid.cell_at(own) == cell { all.push(cell) }
  }

  most = rng.below(20)
  expect wanted.matching(grid, positions, most) == all.first_items(most)
  expect wanted.is_empty() == not cells.has(true)
}
