// The goals of one table that no script has hit yet.
import ./grid { Grid, Length, product }

pub type Wanted {
  pub readonly cells: List<Bool>,

  // No earlier cell is wanted.
  first: Size = 0,

  // By the positions that were asked for. What's crossed off stays so, so a scan can go on from
  // where it stopped, and needn't pass over the same cells for each script.
  scans: Map<List<Int?>, Scan> = Map(),

  // A scan is kept only if it looked at this many cells. Most are shorter, and keeping those would
  // cost more than doing them again. It never changes an answer.
  shortest_kept: Size,
}
  claim @first <= @cells.size
  claim every _, scan in @scans { scan.is_of(@cells) }

// How many of the cells that have some positions were looked at, and which of those were wanted.
data Scan { looked_at: Size = 0, found: List<Size> = [] }

pub fn Wanted.new(take cells: List<Bool>, shortest_kept: Size = 64) -> Wanted {
  claim result.cells == cells

  Wanted { first: cells.find(true) else cells.size, cells, shortest_kept }
}

pub fn Wanted.is_empty(self) -> Bool { @first == @cells.size }

pub fn Wanted.cross_off(edit self, cell: Int) {
  proved require 0 <= cell < @cells.size
  claim @cells == (old @cells).with_item_at(cell, false)

  @cells[cell] = false
  while @first < @cells.size and not @cells[@first] { @first += 1 }
}

// Returns the first few wanted cells that have some positions. An axis with none can have any.
pub fn Wanted.matching(edit self, grid: Grid, positions: [Int?], most: Size) -> List<Size> {
  proved require are_positions(positions, grid) and @cells.size == grid.size
  claim @cells == old @cells

  if edit @scans.get(positions) is some(scan) {
    scan.go_on(@cells, grid, positions, most)
    return copy scan.found.first_items(most)
  }

  var scan = Scan {}
  scan.go_on(@cells, grid, positions, most)
  if scan.looked_at >= @shortest_kept { @scans[positions] = scan }
  scan.found
}

// Drops the cells that have been crossed off, and looks for others to take their place.
fn Scan.go_on(edit self, cells: [Bool], grid: Grid, positions: [Int?], most: Size) {
  proved require are_positions(positions, grid) and cells.size == grid.size and @is_of(cells)
  claim @is_of(cells)

  @found.retain(cell => cells[cell])
  while @found.size < most {
    cell = nth_matching(grid, positions, @looked_at) else return
    if cells[cell] { @found.push(cell) }
    @looked_at += 1
  }
}

// Returns one of the cells that have some positions, counting from 0, or none if there are too few.
fn nth_matching(grid: Grid, positions: [Int?], index: Size) -> Size? {
  proved require are_positions(positions, grid)
  claim if result is some(cell) { cell < grid.size and index < grid.size }

  var cell = 0, stride = 1, rest = index
  for axis, length in reverse grid.lengths {
    invariant stride * product(grid.lengths[..axis]) == grid.size
    invariant 0 <= cell < stride and index < (rest + 1) * stride

    if positions[axis] is some(position) {
      cell += stride * position
    } else {
      cell += stride * (rest % length)
      rest /= length
    }

    stride *= length
  }

  if rest == 0 { cell } else { none }
}

// The claims above are written in terms of these definitions, which are never compiled.

spec fn Scan.is_of(self, cells: [Bool]) -> Bool {
  every cell in @found { cell < cells.size }
}

pub spec fn are_positions(positions: [Int?], grid: Grid) -> Bool {
  positions.size == grid.lengths.size and every axis, chosen in positions {
    if chosen is some(position) { 0 <= position < grid.lengths[axis] }
  }
}
