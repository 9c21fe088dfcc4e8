// The goals of one table that no script has hit yet.
import ./grid { Grid, Length, product }

pub type Wanted {
  pub readonly cells: List<Bool>,

  // No earlier cell is wanted, which saves looking through them again for each script.
  first: Size = 0,
}
  claim @first <= @cells.size

// Asks for the cells that have one position on an axis, whose positions are `stride` cells apart.
data Pin { position: Int, length: Length, stride: Length }
  where 0 <= position < length and stride <= (1 << 48) / length

pub fn Wanted.new(take cells: List<Bool>) -> Wanted {
  claim result.cells == cells

  Wanted { first: cells.find(true) else cells.size, cells }
}

pub fn Wanted.is_empty(self) -> Bool { @first == @cells.size }

pub fn Wanted.cross_off(edit self, cell: Int) {
  proved require 0 <= cell < @cells.size
  claim @cells == (old @cells).with_item_at(cell, false)

  @cells[cell] = false
  while @first < @cells.size and not @cells[@first] { @first += 1 }
}

// Returns the first few wanted cells that have some positions. An axis with none can have any.
pub fn Wanted.matching(self, grid: Grid, positions: [Int?], most: Size) -> List<Int> {
  proved require are_positions(positions, grid)
  claim every cell in result { cell >= 0 }

  pins = pins_for(grid, positions)
  var found = List<Int>(), cell: Int = @first
  while cell < @cells.size and found.size < most {
    decreases @cells.size - cell

    if pins.first_where(pin => pin.next_from(cell) != cell) is some(pin) {
      cell = pin.next_from(cell)
    } else {
      if @cells[cell] { found.push(cell) }
      cell += 1
    }
  }

  found
}

fn pins_for(grid: Grid, positions: [Int?]) -> List<Pin> {
  proved require are_positions(positions, grid)

  var pins = List<Pin>(), stride: Length = 1
  for axis, length in reverse grid.lengths {
    invariant stride * product(grid.lengths[..axis]) == grid.size

    if positions[axis] is some(position) { pins.push(Pin { position, length, stride }) }
    stride *= length
  }

  pins
}

// Returns the first cell, from this one on, that has the pin's position.
fn Pin.next_from(self, cell: Int) -> Int {
  proved require 0 <= cell <= 1 << 48
  claim result >= cell

  block = cell / @stride
  ahead = (@position - block).floor_mod(@length)
  if ahead == 0 { cell } else { (block + ahead) * @stride }
}

// The claims above are written in terms of this definition, which is never compiled.

pub spec fn are_positions(positions: [Int?], grid: Grid) -> Bool {
  positions.size == grid.lengths.size and every axis, chosen in positions {
    if chosen is some(position) { 0 <= position < grid.lengths[axis] }
  }
}
