import random

test "the matching cells are the first that a look at every cell would find" (seed: u64) {
  var rng = random.new(seed)
  lengths = List.filled_by(rng.between(1, 4), _ => Length(rng.between(1, 4)))
  grid = Grid.of(lengths) else panic("it's small")
  var cells = List.filled_by(grid.size, _ => rng.chance(0.7))
  var wanted = Wanted.new(cells, shortest_kept: rng.below(20))
  asked: List<List<Int?>> = List.filled_by(2, _ => {
    lengths.map(length => if rng.chance(0.5) { some(rng.below(length)) } else { none })
  })

  // The same positions are asked for again and again, as cells are crossed off.
  for _ in 0..8 {
    positions = asked[rng.below(2)]
    var all = List<Size>()
    for cell, is_wanted in cells {
      own = List.filled_by(lengths.size, axis => positions[axis] else grid.position(axis, cell))
      if is_wanted and grid.cell_at(own) == cell { all.push(cell) }
    }

    most = rng.below(20)
    expect wanted.matching(grid, positions, most) == all.first_items(most)
    expect wanted.is_empty() == not cells.has(true)

    for _ in 0..rng.between(0, grid.size) {
      cell = rng.below(grid.size)
      cells[cell] = false
      wanted.cross_off(cell)
    }
  }
}
