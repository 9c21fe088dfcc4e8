import random { Rng }

fn indexes(count: Size) -> List<Int> { List.filled_by(count, at => at) }

fn some_region(edit rng: Rng, grid: Grid) -> Region {
  grid.lengths.map(length => indexes(length).filter(_ => rng.chance(0.7)))
}

test "a set answers as a look at each cell would, while regions are taken out of it" (seed: u64) {
  var rng = random.new(seed)
  grid = try Grid.of(List.filled_by(rng.between(1, 4), _ => Length(rng.between(1, 4))))
  share = rng.float()
  var marks = List.filled_by(grid.size, _ => rng.chance(share)), cells = CellSet.new(grid, marks)
  for _ in 0..4 {
    region = some_region(edit rng, grid)
    inside = grid.cells(region).filter(cell => marks[cell])
    expect cells.within(region) == inside and cells.count_within(region) == inside.size
    for axis, length in grid.lengths {
      used = inside.map(cell => grid.position(axis, cell))
      expect cells.trimmed(region)[axis] == region[axis].filter(position => used.has(position))

      position = rng.below(length)
      var thin = copy region
      thin[axis] = [position]
      expect cells.has_any_in(Layer { region, axis, position })
        == grid.cells(thin).any(cell => marks[cell])
    }

    expect cells.remove(region) == inside
    for cell in inside { marks[cell] = false }

    // A mark that's left on an empty block would give no wrong answer, but would slow each search.
    expect cells.levels == CellSet.new(grid, marks).levels
  }
}

test "the many axes of a long sequence don't make a search deep" {
  grid = try Grid.of(List<Length>.filled(200_000, 1))
  region: Region = List.filled(200_000, [0])
  expect CellSet.new(grid, [true]).has_any_in(Layer { region, axis: 0, position: 0 })
}
