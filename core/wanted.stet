// The goals of one table that no script has hit yet.
import ./grid { Grid, Length }

pub type Wanted {
  pub readonly cells: List<Bool>,

  // No earlier cell is wanted, which saves looking through them again for each script.
  first: Size = 0,
}

// Asks for the cells that have one position on an axis, whose positions are `stride` cells apart.
data Pin { position: Int, length: Length, stride: Length }

pub fn Wanted.new(take cells: List<Bool>) -> Wanted {
  Wanted { first: cells.find(true) else cells.size, cells }
}

pub fn Wanted.is_empty(self) -> Bool { @first == @cells.size }

pub fn Wanted.cross_off(edit self, cell: Int) {
  @cells[cell] = false
  while @first < @cells.size and not @cells[@first] { @first += 1 }
}

// Returns the first few wanted cells that have some positions. An axis with none can have any.
pub fn Wanted.matching(self, grid: Grid, positions: [Int?], most: Size) -> List<Int> {
  pins = pins_for(grid, positions)
  var found = List<Int>(), cell: Int = @first
  while cell < @cells.size and found.size < most {
    if pins.first_where(pin => pin.next_from(cell) != cell) is some(pin) {
      cell = pin.next_from(cell)
    } else {
      if @cells[cell] { found.push(cell) }
      cell += 1
    }
  }

  found
}

fn pins_for(grid: Grid, positions: [Int?]) -> List<Pin> {
  var pins = List<Pin>(), stride: Length = 1
  for axis, length in reverse grid.lengths {
    if positions[axis] is some(position) { pins.push(Pin { position, length, stride }) }
    stride *= length
  }

  pins
}

// Returns the first cell, from this one on, that has the pin's position.
fn Pin.next_from(self, cell: Int) -> Int {
  block = cell / @stride
  ahead = (@position - block).floor_mod(@length)
  if ahead == 0 { cell } else { (block + ahead) * @stride }
}
