// Numbers the combinations of several axes, so that their counts fit in one flat list.
//
// A combination is a *cell*, and has one position on each axis. Cells are numbered as the digits of
// a number are, so the last axis changes fastest.
import ./lists { is_rising }

pub type Length = Int where 1 <= it <= 1 << 48

// For each axis, some positions on it, in order. A region holds every cell that can be made from
// those.
pub type Region = List<List<Int>>

pub type Grid { pub readonly lengths: List<Length>, pub readonly size: Length }
  claim @size == product(@lengths)

// Returns none if there would be more cells than a list can hold.
pub fn Grid.of(lengths: [Length]) -> Grid? {
  claim if result is some(grid) { grid.lengths == lengths }

  var size: Length = 1
  for length in lengths { size = try Length.of(try size.checked_mul(length)) }

  Grid { lengths: copy lengths, size }
}

// Returns the cell that has these positions.
pub fn Grid.cell_at(self, positions: [Int]) -> Int {
  proved require positions.size == @lengths.size
  proved require every axis, position in positions { 0 <= position < @lengths[axis] }
  claim 0 <= result < @size
  claim every axis, position in positions { position_in(@lengths, axis, result) == position }

  var cell = 0
  for axis, length in @lengths {
    invariant 0 <= cell < product(@lengths[..axis])
    invariant every earlier in 0..axis {
      position_in(@lengths[..axis], earlier, cell) == positions[earlier]
    }

    proof product_grows(@lengths, axis + 1)
    cell = cell * length + positions[axis]
  }

  cell
}

pub fn Grid.position(self, axis: Int, cell: Int) -> Int {
  require 0 <= axis < @lengths.size, cell >= 0
  claim result == position_in(@lengths, axis, cell)

  var rest = cell
  for later in reverse axis + 1..@lengths.size { rest /= @lengths[later] }

  rest % @lengths[axis]
}

// Lists a region's cells, in time that depends on the region's size and not the grid's.
pub fn Grid.cells(self, region: Region) -> List<Int> {
  proved require @fits(region)
  claim is_rising(result)
  claim every cell in result { @holds(region, cell) }
  claim every cell in 0..@size {
    if @holds(region, cell) { result.has(cell) }
  }

  var cells: List<Int> = [0]
  for axis, length in @lengths {
    invariant every cell in 0..product(@lengths[..axis]) {
      if lies_in(@lengths[..axis], region, cell) { cells.has(cell) }
    }

    proof product_grows(@lengths, axis + 1)
    cells = extended(cells, length, region[axis])
  }

  cells
}

// Counts a region's cells, without listing them.
pub fn Grid.size_of(self, region: Region) -> Size {
  proved require @fits(region)
  claim result == range_list(0, @size).count(cell => @holds(region, cell))

  var size: Size = 1
  for axis, side in region {
    invariant size == count_before(@lengths[..axis], region, product(@lengths[..axis]))

    proof product_grows(@lengths, axis + 1)
    proof count_by_parts(@lengths, region, axis, product(@lengths[..axis]), 0)
    proof lists.count_members(side, @lengths[axis])
    size *= side.size
  }

  size
}

// Returns the region that holds just one cell.
pub fn Grid.region_at(self, cell: Int) -> Region {
  proved require 0 <= cell < @size
  claim @fits(result) and @holds(result, cell)
  claim every other in 0..@size {
    if @holds(result, other) { other == cell }
  } by {
    same_positions(@lengths, other, cell)
  }

  List.filled_by(@lengths.size, axis => [@position(axis, cell)])
}

// Follows each cell with each of some positions on one more axis.
pub fn extended(cells: [Int], length: Length, positions: [Int]) -> List<Int> {
  proved require every cell in cells { cell >= 0 and (cell + 1) * length <= 1 << 48 }
  proved require every position in positions { 0 <= position < length }
  proved require is_rising(cells) and is_rising(positions)
  claim is_rising(result)
  claim every longer in result { is_extension(longer, cells, length, positions) }
  claim every cell in cells {
    every position in positions { result.has(cell * length + position) }
  }

  var all = List<Int>()
  for cell in cells {
    // This is a report's busiest line, so it mustn't make a list for each cell.
    for position in positions { all.push(cell * length + position) }
  }

  all
}

// A cell is decided by its positions, so the region around one cell holds no other.
pub proof fn same_positions(lengths: [Length], a: Int, b: Int) {
  require 0 <= a < product(lengths), 0 <= b < product(lengths)
  require every axis in 0..lengths.size {
    position_in(lengths, axis, a) == position_in(lengths, axis, b)
  }

  claim a == b

  if lengths.last() is some(length) {
    earlier = lengths[..lengths.size - 1]

    same_positions(earlier, a / length, b / length)
  }
}

// On one more axis, a region has each of the cells that it had, with each position of that side.
pub proof fn lies_in_parts(lengths: [Length], region: Region, axis: Int) {
  require 0 <= axis < lengths.size <= region.size
  claim product(lengths[..axis + 1]) == product(lengths[..axis]) * lengths[axis]
  claim every cell: Int {
    lies_in(lengths[..axis + 1], region, cell)
      == (cell >= 0
        and lies_in(lengths[..axis], region, cell / lengths[axis])
        and region[axis].has(cell % lengths[axis]))
  }
}

// So each cell that it had counts once for each of those positions.
proof fn count_by_parts(lengths: [Length], region: Region, axis: Int, cell: Int, position: Int) {
  require 0 <= axis < lengths.size <= region.size, cell >= 0, 0 <= position <= lengths[axis]
  require cell * lengths[axis] + position <= 1 << 48
  decreases (cell, position)
  claim count_before(lengths[..axis + 1], region, cell * lengths[axis] + position)
    == count_before(lengths[..axis], region, cell) * lists.members_before(
      region[axis],
      lengths[axis],
    )
      + if lies_in(lengths[..axis], region, cell) {
        lists.members_before(region[axis], position)
      } else {
        0
      }

  if position > 0 {
    last = cell * lengths[axis] + position - 1
    prove last / lengths[axis] == cell and last % lengths[axis] == position - 1
    lies_in_parts(lengths, region, axis)
    count_by_parts(lengths, region, axis, cell, position - 1)
  } else if cell > 0 {
    count_by_parts(lengths, region, axis, cell - 1, lengths[axis])
  }
}

// The claims above are written in terms of these definitions, which are never compiled.

// Whether a region has a side for each axis, and only positions that exist, each once and in order.
pub spec fn Grid.fits(self, region: Region) -> Bool {
  region.size == @lengths.size and every axis, side in region {
    is_rising(side) and every position in side { 0 <= position < @lengths[axis] }
  }
}

pub spec fn Grid.holds(self, region: Region, cell: Int) -> Bool { lies_in(@lengths, region, cell) }

pub spec fn Grid.encloses(self, outer: Region, inner: Region) -> Bool {
  every cell in 0..@size {
    if @holds(inner, cell) { @holds(outer, cell) }
  }
}

pub spec fn lies_in(lengths: [Length], region: Region, cell: Int) -> Bool {
  0 <= cell < product(lengths)
    and lengths.size <= region.size
    and every axis in 0..lengths.size { region[axis].has(position_in(lengths, axis, cell)) }
}

pub spec fn position_in(lengths: [Length], axis: Int, cell: Int) -> Int {
  claim if 0 <= axis < lengths.size and cell >= 0 { 0 <= result < lengths[axis] }

  length = lengths.last() else return 0
  if axis >= lengths.size - 1 { return cell % length }
  position_in(lengths[..lengths.size - 1], axis, cell / length)
}

pub spec fn product(lengths: [Length]) -> Int {
  claim result >= 1

  length = lengths.last() else return 1
  product(lengths[..lengths.size - 1]) * length
}

spec fn count_before(lengths: [Length], region: Region, end: Int) -> Int {
  range_list(0, end).count(cell => lies_in(lengths, region, cell))
}

spec fn is_extension(longer: Int, cells: [Int], length: Length, positions: [Int]) -> Bool {
  longer >= 0 and cells.has(longer / length) and positions.has(longer % length)
}

proof fn product_grows(lengths: [Length], count: Int) {
  require 0 <= count <= lengths.size
  claim product(lengths[..count]) <= product(lengths)

  if count < lengths.size { product_grows(lengths[..lengths.size - 1], count) }
}
