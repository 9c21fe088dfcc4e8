// Condenses a grid's unmet cells into a few broad regions.
//
// Finding the very fewest is NP-hard, so this works as a logic minimizer does. It grows a region
// around each unmet cell that isn't covered yet, and then drops those that the others make
// needless.
import ./cell_set { CellSet, Layer }
import ./grid { Grid, Region }
import ./lists { has_rising, is_rising }

// An excluded cell is ignored or forbidden. It has no goal, so a region may reach across it.
pub type Status = met | unmet | excluded

// A grid's statuses, with the met and the unmet cells ready to be searched.
type Board { grid: read Grid, statuses: [Status], met: CellSet, unmet: CellSet }
  claim @statuses.size == @grid.size
    and identical(@met.grid, @grid)
    and identical(@unmet.grid, @grid)
  claim every cell, status in @statuses {
    @met.has(cell) == (status is :met) and @unmet.has(cell) == (status is :unmet)
  }

// The axes on which a region lacks a cell's position, each with that position.
type Stretch = List<(Int, Int)>

// Returns regions that hold every unmet cell and no met one. None is without an unmet cell.
pub fn find(grid: Grid, statuses: [Status]) -> List<Region> {
  require statuses.size == grid.size
  claim every region in result { is_clear(grid, statuses, region) }
  claim every region in result { has_gap(grid, statuses, region) }
  claim covers_unmet(grid, statuses, result)

  met = CellSet.new(grid, statuses.map(status => status is :met))
  unmet = CellSet.new(grid, statuses.map(status => status is :unmet))
  board = Board { grid, statuses, met, unmet }
  board.without_needless(board.grow_all())
}

fn Board.grow_all(self) -> List<Region> {
  claim every region in result { is_clear(@grid, @statuses, region) }
  claim covers_unmet(@grid, @statuses, result)

  var regions = List<Region>(), uncovered = copy @unmet
  for seed in 0..@grid.size {
    invariant every cell, status in @statuses {
      if uncovered.has(cell) {
        status is :unmet and cell >= seed
      } else {
        status is not :unmet or covers(@grid, regions, cell)
      }
    }

    if not uncovered.has(seed) { continue }
    region = @region_around(uncovered, seed)
    _ = uncovered.remove(region)
    regions.push(region)
  }

  regions
}

// Returns a region that holds the seed, and can't be stretched to any other unmet cell.
fn Board.region_around(self, uncovered: CellSet, seed: Int) -> Region {
  proved require identical(uncovered.grid, @grid)
  proved require 0 <= seed < @grid.size and @statuses[seed] is :unmet
  claim is_clear(@grid, @statuses, result) and @grid.holds(result, seed)
  claim terminates

  // This leaves out the positions that only have excluded cells, which would mislead a reader.
  var region = @unmet.trimmed(@best_around(uncovered, @grid.region_at(seed)))

  // One of those may have stopped it short of another unmet cell.
  reach = @unmet.trimmed(@reach_of(region))
  if reach == region { return region }

  // A cell that's out of reach stays so as the region grows, so one pass is enough. Those that no
  // region has yet go first, which makes for far fewer regions.
  var tried = Set<Stretch>()
  for cell in uncovered.within(reach) + @unmet.within(reach) {
    invariant is_clear(@grid, @statuses, region) and @grid.holds(region, seed)

    // Many cells call for the same stretch, which is only tried once.
    stretch = stretch_to(@grid, region, cell)
    if tried.has(stretch) { continue }
    if @stretched(region, stretch) is some(wider) { region = wider }
    tried.add(stretch)
  }

  region
}

// The axis that's widened first limits the others, so this tries starting from each, and keeps the
// region that covers the most unmet cells that weren't covered yet.
fn Board.best_around(self, uncovered: CellSet, start: Region) -> Region {
  proved require identical(uncovered.grid, @grid) and is_clear(@grid, @statuses, start)
  claim is_clear(@grid, @statuses, result) and @grid.encloses(result, start)

  reach = @reach_of(start)
  var best = copy start, best_gain = 0
  for first_axis in 0..@grid.lengths.size {
    region = @grown(start, reach, first_axis)
    if region == reach { return region }  // No axis limited another.
    if region == best { continue }
    gain = uncovered.count_within(region)
    if gain > best_gain {
      best = region
      best_gain = gain
    }
  }

  best
}

// Widens a region until no position of its reach can be added. The first round only takes whole
// axes, since those make a hole easiest to describe.
fn Board.grown(self, start: Region, reach: Region, first_axis: Int) -> Region {
  proved require is_clear(@grid, @statuses, start)
    and @grid.fits(reach)
    and has_sides_of(reach, start)
  require 0 <= first_axis < @grid.lengths.size
  claim is_clear(@grid, @statuses, result) and @grid.encloses(result, start)

  axis_count = @grid.lengths.size
  var region = copy start
  for turn in 0..2 * axis_count {
    // However the axes are chosen, no widening lets in a met cell.
    invariant is_clear(@grid, @statuses, region) and @grid.encloses(region, start)
    invariant has_sides_of(reach, region)

    axis = (first_axis + turn) % axis_count
    least = if turn < axis_count { @grid.lengths[axis] } else { region[axis].size + 1 }
    if reach[axis].size < least { continue }
    side = @widest_side(region, axis, reach[axis])
    if side.size >= least { region[axis] = side }
  }

  region
}

fn stretch_to(grid: Grid, region: Region, cell: Int) -> Stretch {
  proved require grid.fits(region) and 0 <= cell < grid.size
  claim is_stretch(grid, result)

  var stretch = Stretch()
  for axis, side in region {
    position = grid.position(axis, cell)
    if not has_rising(side, position) { stretch.push((axis, position)) }
  }

  stretch
}

// Returns none if the region would then hold a met cell.
fn Board.stretched(self, region: Region, stretch: Stretch) -> Region? {
  proved require is_clear(@grid, @statuses, region) and is_stretch(@grid, stretch)
  claim if result is some(wider) {
    is_clear(@grid, @statuses, wider) and @grid.encloses(wider, region)
  }

  var wider = copy region
  for (axis, position) in stretch {
    invariant is_clear(@grid, @statuses, wider) and @grid.encloses(wider, region)

    if @met.has_any_in(Layer { region: wider, axis, position }) { return none }
    wider[axis] = lists.with_member(wider[axis], position)
  }

  wider
}

// Gives each of a region's sides every position that it could take alone. However the region grows,
// it stays within those.
fn Board.reach_of(self, region: Region) -> Region {
  proved require is_clear(@grid, @statuses, region)
  claim @grid.fits(result) and has_sides_of(result, region)

  List.filled_by(region.size, axis => {
    whole_axis = List.filled_by(@grid.lengths[axis], position => position)
    prove every position in region[axis] { whole_axis[position] == position }
    @widest_side(region, axis, whole_axis)
  })
}

// Returns those of some positions that a region's side could have without taking in a met cell.
fn Board.widest_side(self, region: Region, axis: Int, positions: [Int]) -> List<Int> {
  proved require is_clear(@grid, @statuses, region) and 0 <= axis < region.size
  proved require is_rising(positions)
    and every position in positions { 0 <= position < @grid.lengths[axis] }
  proved require every position in region[axis] { positions.has(position) }
  claim is_clear(@grid, @statuses, region.with_item_at(axis, result))
  claim every position in result { positions.has(position) }
  claim every position in region[axis] { result.has(position) }

  var side = List<Int>()
  for at, position in positions {
    invariant is_rising(side) and every taken in side { positions[..at].has(taken) }
    invariant every done in positions[..at] {
      if region[axis].has(done) { side.has(done) }
    }

    invariant every cell, status in @statuses {
      every taken in side {
        if status is :met {
          not (Layer { region, axis, position: taken }).holds(@grid.lengths, cell)
        }
      }
    }

    if has_rising(region[axis], position) or not @met.has_any_in(Layer { region, axis, position }) {
      side.push(position)
    }
  }

  side
}

// Keeps a region only if it has an unmet cell that's in no region that was kept or is still to
// come.
fn Board.without_needless(self, regions: [Region]) -> List<Region> {
  proved require covers_unmet(@grid, @statuses, regions)
  proved require every region in regions { is_clear(@grid, @statuses, region) }
  claim every region in result { is_clear(@grid, @statuses, region) }
  claim every region in result { has_gap(@grid, @statuses, region) }
  claim covers_unmet(@grid, @statuses, result)

  last_held = @last_held(regions)
  var kept = List<Region>(), uncovered = copy @unmet
  for at, region in regions {
    invariant every cell, status in @statuses {
      if status is :unmet and not uncovered.has(cell) { covers(@grid, kept, cell) }
    }

    // Dropping a region never loses a cell: each is covered, or its last holder is still to come.
    invariant every cells in last_held[..at] {
      every cell in cells { not uncovered.has(cell) }
    }

    if last_held[at].any(cell => uncovered.has(cell)) {
      _ = uncovered.remove(region)
      kept.push(region)
    }
  }

  kept
}

// For each region, lists the unmet cells that it's the last to hold.
fn Board.last_held(self, regions: [Region]) -> List<List<Int>> {
  proved require every region in regions { @grid.fits(region) }
  claim result.size == regions.size and every at, cells in result {
    every cell in cells { is_gap(@grid, @statuses, regions[at], cell) }
  }

  claim every cell, status in @statuses {
    if status is :unmet and covers(@grid, regions, cell) {
      any cells in result { cells.has(cell) }
    }
  }

  var held = List.filled(regions.size, List<Int>()), left = copy @unmet
  for at, region in reverse regions {
    invariant every cell, status in @statuses {
      if left.has(cell) {
        status is :unmet and every done in at..regions.size { not @grid.holds(regions[done], cell) }
      } else {
        status is not :unmet or any done in at..regions.size { held[done].has(cell) }
      }
    }

    held[at] = left.remove(region)
  }

  held
}

// The claims above are written in terms of these definitions, which are never compiled.

// Whether a region is part of the grid, and holds no cell that met its goal.
pub spec fn is_clear(grid: Grid, statuses: [Status], region: Region) -> Bool {
  grid.fits(region) and every cell, status in statuses {
    if status is :met { not grid.holds(region, cell) }
  }
}

pub spec fn is_gap(grid: Grid, statuses: [Status], region: Region, cell: Int) -> Bool {
  grid.holds(region, cell) and statuses.get(cell) is some(:unmet)
}

pub spec fn has_gap(grid: Grid, statuses: [Status], region: Region) -> Bool {
  any cell in 0..grid.size { is_gap(grid, statuses, region, cell) }
}

pub spec fn covers_unmet(grid: Grid, statuses: [Status], regions: [Region]) -> Bool {
  every cell, status in statuses {
    if status is :unmet { covers(grid, regions, cell) }
  }
}

pub spec fn covers(grid: Grid, regions: [Region], cell: Int) -> Bool {
  any region in regions { grid.holds(region, cell) }
}

// Whether each side of one region has all the positions that another's has.
spec fn has_sides_of(outer: Region, inner: Region) -> Bool {
  outer.size == inner.size and every axis, side in inner {
    every position in side { outer[axis].has(position) }
  }
}

spec fn is_stretch(grid: Grid, stretch: Stretch) -> Bool {
  every (axis, position) in stretch {
    grid.lengths.get(axis) is some(length) and 0 <= position < length
  }
}
