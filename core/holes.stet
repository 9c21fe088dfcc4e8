// Condenses a grid's unmet cells into a few broad regions.
//
// Finding the very fewest is NP-hard, so this works as a logic minimizer does. It grows a region
// around each unmet cell that isn't covered yet, and then drops those that the others make
// needless.
import ./board { Board }
import ./cell_set { CellSet, Layer }
import ./grid { Grid, Region }
import ./lists { has_rising, is_rising }

// The axes on which a region lacks a cell's position, each with that position.
type Stretch = List<(Int, Int)>

// Returns regions that hold every unmet cell and no met one. None is without an unmet cell. An
// excluded cell has no goal, so a region may reach across it.
pub fn find(board: Board) -> List<Region> {
  claim every region in result { board.has_none_met(region) }
  claim every region in result { board.has_gap(region) }
  claim covers_unmet(board, result)

  without_needless(board, grow_all(board))
}

fn grow_all(board: Board) -> List<Region> {
  claim every region in result { board.has_none_met(region) }
  claim covers_unmet(board, result)

  var regions = List<Region>(), uncovered = copy board.unmet
  for seed in 0..board.table.grid.size {
    invariant every cell, status in board.statuses {
      if uncovered.has(cell) {
        status is :unmet and cell >= seed
      } else {
        status is not :unmet or covers(board.table.grid, regions, cell)
      }
    }

    if not uncovered.has(seed) { continue }
    region = region_around(board, uncovered, seed)
    _ = uncovered.remove(region)
    regions.push(region)
  }

  regions
}

// Returns a region that holds the seed, and can't be stretched to any other unmet cell.
fn region_around(board: Board, uncovered: CellSet, seed: Int) -> Region {
  proved require identical(uncovered.grid, board.table.grid)
  proved require 0 <= seed < board.table.grid.size and board.statuses[seed] is :unmet
  claim board.has_none_met(result) and board.table.grid.holds(result, seed)
  claim terminates

  // This leaves out the positions that only have excluded cells, which would mislead a reader.
  var region = board.unmet.trimmed(best_around(board, uncovered, board.table.grid.region_at(seed)))

  // One of those may have stopped it short of another unmet cell.
  reach = board.unmet.trimmed(reach_of(board, region))
  if reach == region { return region }

  // A cell that's out of reach stays so as the region grows, so one pass is enough. Those that no
  // region has yet go first, which makes for far fewer regions.
  var tried = Set<Stretch>()
  for cell in uncovered.within(reach) + board.unmet.within(reach) {
    invariant board.has_none_met(region) and board.table.grid.holds(region, seed)

    // Many cells call for the same stretch, which is only tried once.
    stretch = stretch_to(board.table.grid, region, cell)
    if tried.has(stretch) { continue }
    if stretched(board, region, stretch) is some(wider) { region = wider }
    tried.add(stretch)
  }

  region
}

// The axis that's widened first limits the others, so this tries starting from each, and keeps the
// region that covers the most unmet cells that weren't covered yet.
fn best_around(board: Board, uncovered: CellSet, start: Region) -> Region {
  proved require identical(uncovered.grid, board.table.grid) and board.has_none_met(start)
  claim board.has_none_met(result) and board.table.grid.encloses(result, start)

  reach = reach_of(board, start)
  var best = copy start, best_gain = 0
  for first_axis in 0..board.table.grid.lengths.size {
    region = grown(board, start, reach, first_axis)
    if region == reach { return region }  // No axis limited another.
    if region == best { continue }
    gain = uncovered.count_within(region)
    if gain > best_gain {
      best = region
      best_gain = gain
    }
  }

  best
}

// Widens a region until no position of its reach can be added. The first round only takes whole
// axes, since those make a hole easiest to describe.
fn grown(board: Board, start: Region, reach: Region, first_axis: Int) -> Region {
  proved require board.has_none_met(start)
    and board.table.grid.fits(reach)
    and has_sides_of(reach, start)
  require 0 <= first_axis < board.table.grid.lengths.size
  claim board.has_none_met(result) and board.table.grid.encloses(result, start)

  axis_count = board.table.grid.lengths.size
  var region = copy start
  for turn in 0..2 * axis_count {
    // However the axes are chosen, no widening lets in a met cell.
    invariant board.has_none_met(region) and board.table.grid.encloses(region, start)
    invariant has_sides_of(reach, region)

    axis = (first_axis + turn) % axis_count
    least = if turn < axis_count { board.table.grid.lengths[axis] } else { region[axis].size + 1 }
    if reach[axis].size < least { continue }
    side = widest_side(board, region, axis, reach[axis])
    if side.size >= least { region[axis] = side }
  }

  region
}

fn stretch_to(grid: Grid, region: Region, cell: Int) -> Stretch {
  proved require grid.fits(region) and 0 <= cell < grid.size
  claim is_stretch(grid, result)

  var stretch = Stretch()
  for axis, side in region {
    position = grid.position(axis, cell)
    if not has_rising(side, position) { stretch.push((axis, position)) }
  }

  stretch
}

// Returns none if the region would then hold a met cell.
fn stretched(board: Board, region: Region, stretch: Stretch) -> Region? {
  proved require board.has_none_met(region) and is_stretch(board.table.grid, stretch)
  claim if result is some(wider) {
    board.has_none_met(wider) and board.table.grid.encloses(wider, region)
  }

  var wider = copy region
  for (axis, position) in stretch {
    invariant board.has_none_met(wider) and board.table.grid.encloses(wider, region)

    if board.met.has_any_in(Layer { region: wider, axis, position }) { return none }
    wider[axis] = lists.with_member(wider[axis], position)
  }

  wider
}

// Gives each of a region's sides every position that it could take alone. However the region grows,
// it stays within those.
fn reach_of(board: Board, region: Region) -> Region {
  proved require board.has_none_met(region)
  claim board.table.grid.fits(result) and has_sides_of(result, region)

  List.filled_by(region.size, axis => {
    whole_axis = List.filled_by(board.table.grid.lengths[axis], position => position)
    prove every position in region[axis] { whole_axis[position] == position }
    widest_side(board, region, axis, whole_axis)
  })
}

// Returns those of some positions that a region's side could have without taking in a met cell.
fn widest_side(board: Board, region: Region, axis: Int, positions: [Int]) -> List<Int> {
  proved require board.has_none_met(region) and 0 <= axis < region.size
  proved require is_rising(positions)
    and every position in positions { 0 <= position < board.table.grid.lengths[axis] }
  proved require every position in region[axis] { positions.has(position) }
  claim board.has_none_met(region.with_item_at(axis, result))
  claim every position in result { positions.has(position) }
  claim every position in region[axis] { result.has(position) }

  var side = List<Int>()
  for at, position in positions {
    invariant is_rising(side) and every taken in side { positions[..at].has(taken) }
    invariant every done in positions[..at] {
      if region[axis].has(done) { side.has(done) }
    }

    invariant every cell, status in board.statuses {
      every taken in side {
        if status is :met {
          not (Layer { region, axis, position: taken }).holds(board.table.grid.lengths, cell)
        }
      }
    }

    if has_rising(region[axis], position)
        or not board.met.has_any_in(Layer { region, axis, position }) {
      side.push(position)
    }
  }

  side
}

// Keeps a region only if it has an unmet cell that's in no region that was kept or is still to
// come.
fn without_needless(board: Board, regions: [Region]) -> List<Region> {
  proved require covers_unmet(board, regions)
  proved require every region in regions { board.has_none_met(region) }
  claim every region in result { board.has_none_met(region) }
  claim every region in result { board.has_gap(region) }
  claim covers_unmet(board, result)

  last_held = last_held(board, regions)
  var kept = List<Region>(), uncovered = copy board.unmet
  for at, region in regions {
    invariant every cell, status in board.statuses {
      if status is :unmet and not uncovered.has(cell) { covers(board.table.grid, kept, cell) }
    }

    // Dropping a region never loses a cell: each is covered, or its last holder is still to come.
    invariant every cells in last_held[..at] {
      every cell in cells { not uncovered.has(cell) }
    }

    if last_held[at].any(cell => uncovered.has(cell)) {
      _ = uncovered.remove(region)
      kept.push(region)
    }
  }

  kept
}

// For each region, lists the unmet cells that it's the last to hold.
fn last_held(board: Board, regions: [Region]) -> List<List<Int>> {
  proved require every region in regions { board.table.grid.fits(region) }
  claim result.size == regions.size and every at, cells in result {
    every cell in cells { board.is_gap(regions[at], cell) }
  }

  claim every cell, status in board.statuses {
    if status is :unmet and covers(board.table.grid, regions, cell) {
      any cells in result { cells.has(cell) }
    }
  }

  var held = List.filled(regions.size, List<Int>()), left = copy board.unmet
  for at, region in reverse regions {
    invariant every cell, status in board.statuses {
      if left.has(cell) {
        status is :unmet
          and every done in at..regions.size { not board.table.grid.holds(regions[done], cell) }
      } else {
        status is not :unmet or any done in at..regions.size { held[done].has(cell) }
      }
    }

    held[at] = left.remove(region)
  }

  held
}

// The claims above are written in terms of these definitions, which are never compiled.

pub spec fn covers_unmet(board: Board, regions: [Region]) -> Bool {
  every cell, status in board.statuses {
    if status is :unmet { covers(board.table.grid, regions, cell) }
  }
}

pub spec fn covers(grid: Grid, regions: [Region], cell: Int) -> Bool {
  any region in regions { grid.holds(region, cell) }
}

// Whether each side of one region has all the positions that another's has.
spec fn has_sides_of(outer: Region, inner: Region) -> Bool {
  outer.size == inner.size and every axis, side in inner {
    every position in side { outer[axis].has(position) }
  }
}

spec fn is_stretch(grid: Grid, stretch: Stretch) -> Bool {
  every (axis, position) in stretch {
    grid.lengths.get(axis) is some(length) and 0 <= position < length
  }
}
