test "cells are numbered with the last axis changing fastest" {
  grid = try Grid.of([2, 3, 4])
  expect grid.size == 24
  expect grid.cell_at([0, 0, 1]) == 1 and grid.cell_at([1, 2, 3]) == 23
  expect [0, 1, 2].map(axis => grid.position(axis, 14)) == [1, 0, 2]
}

test "a region holds every cell that can be made from its sides" {
  grid = try Grid.of([2, 3, 4])
  expect grid.cells([[1], [0, 2], [0, 3]]) == [12, 15, 20, 23]
  expect grid.cells([[0, 1], [], [0]]).is_empty()
  expect grid.size_of([[1], [0, 2], [0, 3]]) == 4 and grid.size_of([[0, 1], [], [0]]) == 0
}

test "a grid that no list could hold is refused" {
  expect Grid.of([1 << 24, 1 << 24]) is not none
  expect Grid.of([1 << 24, 1 << 24, 2]) is none
  expect Grid.of([1 << 48, 1 << 48]) is none
}
