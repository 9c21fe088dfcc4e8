// Condenses a grid's unmet cells into a few broad regions.
//
// Finding the very fewest is NP-hard, so this works as a logic minimizer does. It grows a region
// around each unmet cell that isn't covered yet, and then drops those that the others make
// needless.
import ./grid { Grid, Region, position_in }
import ./lists

// An excluded cell is ignored or forbidden. It has no goal, so a region may reach across it.
pub type Status = met | unmet | excluded

// Returns regions that hold every unmet cell and no met one. None is without an unmet cell.
pub fn find(grid: Grid, statuses: [Status]) -> List<Region> {
  require statuses.size == grid.size
  claim every region in result { is_clear(grid, statuses, region) }
  claim every region in result { has_gap(grid, statuses, region) }
  claim covers_unmet(grid, statuses, result)

  without_needless(grid, statuses, grow_all(grid, statuses))
}

pub fn unmet_cells(grid: Grid, statuses: [Status], region: Region) -> List<Int> {
  proved require statuses.size == grid.size and grid.fits(region)
  claim result == range_list(0, grid.size).filter(cell => is_gap(grid, statuses, region, cell))
  claim every cell in result { grid.holds(region, cell) and statuses[cell] is :unmet }
  claim every cell, status in statuses {
    if status is :unmet and grid.holds(region, cell) { result.has(cell) }
  }

  unmet = grid.cells(region).into_filtered(cell => statuses[cell] is :unmet)
  spec gaps = range_list(0, grid.size).filter(cell => is_gap(grid, statuses, region, cell))
  prove every cell in unmet { range_list(0, grid.size)[cell] == cell and gaps.has(cell) }
  proof lists.same_members(unmet, gaps)
  unmet
}

fn grow_all(grid: Grid, statuses: [Status]) -> List<Region> {
  proved require statuses.size == grid.size
  claim every region in result { is_clear(grid, statuses, region) }
  claim covers_unmet(grid, statuses, result)

  var regions = List<Region>(), covered = List.filled(statuses.size, false)
  for seed, status in statuses {
    invariant every cell, is_covered in covered {
      if is_covered { covers(grid, regions, cell) }
    }

    if status is not :unmet or covered[seed] { continue }
    region = region_around(grid, statuses, covered, seed)
    lists.set_all(edit covered, grid.cells(region), true)
    regions.push(region)
  }

  regions
}

// Returns a region that holds the seed, and can't be stretched to any other unmet cell.
fn region_around(grid: Grid, statuses: [Status], covered: [Bool], seed: Int) -> Region {
  proved require covered.size == grid.size
  proved require statuses.size == grid.size and 0 <= seed < grid.size and statuses[seed] is :unmet
  claim is_clear(grid, statuses, result) and grid.holds(result, seed)
  claim terminates

  // Growing can be stopped short by a position that it took for its excluded cells, and that's then
  // trimmed away. So it starts again for as long as another unmet cell is within reach.
  var start = grid.region_at(seed)
  loop {
    decreases unmet_outside(grid, statuses, start, grid.size)

    region = best_around(grid, statuses, covered, start)
    wider = with_another_unmet(grid, statuses, region) else return region
    proof fewer_outside(grid, statuses, start, wider, grid.size)
    start = wider
  }
}

// The axis that's widened first limits the others, so this tries starting from each, and keeps the
// region that covers the most unmet cells that weren't covered yet.
fn best_around(grid: Grid, statuses: [Status], covered: [Bool], start: Region) -> Region {
  proved require covered.size == grid.size
  proved require statuses.size == grid.size and is_clear(grid, statuses, start)
  claim is_clear(grid, statuses, result)
  claim every cell, status in statuses {
    if status is :unmet and grid.holds(start, cell) { grid.holds(result, cell) }
  }

  var best = copy start, best_gain = 0
  for first_axis in 0..grid.lengths.size {
    region = grown(grid, statuses, start, first_axis)
    unmet = unmet_cells(grid, statuses, region)
    gain = unmet.count(cell => not covered[cell])
    if gain > best_gain {
      // This leaves out the positions that only have excluded cells, which would mislead a reader.
      best = grid.trimmed(region, unmet)
      best_gain = gain
    }
  }

  best
}

// Widens a region until no position can be added. The first round only takes whole axes, since
// those make a hole easiest to describe.
fn grown(grid: Grid, statuses: [Status], start: Region, first_axis: Int) -> Region {
  proved require statuses.size == grid.size and is_clear(grid, statuses, start)
  require 0 <= first_axis < grid.lengths.size
  claim is_clear(grid, statuses, result) and grid.encloses(result, start)

  axis_count = grid.lengths.size
  var region = copy start
  for turn in 0..2 * axis_count {
    // However the axes are chosen, no widening lets in a met cell.
    invariant is_clear(grid, statuses, region) and grid.encloses(region, start)

    axis = (first_axis + turn) % axis_count
    if region[axis].size == grid.lengths[axis] { continue }
    side = widest_side(grid, statuses, region, axis)
    if turn >= axis_count or side.size == grid.lengths[axis] { region[axis] = side }
  }

  region
}

// Stretches a region to one more unmet cell, if there's one that it can reach without a met one.
fn with_another_unmet(grid: Grid, statuses: [Status], region: Region) -> Region? {
  proved require statuses.size == grid.size and is_clear(grid, statuses, region)
  claim if result is some(wider) {
    is_clear(grid, statuses, wider) and grid.encloses(wider, region) and any cell in 0..grid.size {
      is_gap(grid, statuses, wider, cell) and not grid.holds(region, cell)
    }
  }

  // Each of that cell's positions is one that its side could take alone.
  reach: Region = List.filled_by(region.size, axis => widest_side(grid, statuses, region, axis))
  if reach == region { return none }

  // Many cells call for the same stretch, which is only tried once.
  inside = Set.of(grid.cells(region))
  var tried = Set<Region>()
  for cell in unmet_cells(grid, statuses, reach) {
    if inside.has(cell) { continue }
    wider = grid.stretched_to(region, cell)
    if tried.has(wider) { continue }
    if grid.cells(wider).all(each => statuses[each] is not :met) { return wider }
    tried.add(wider)
  }

  none
}

// Returns every position that one of a region's sides could have without taking in a met cell.
fn widest_side(grid: Grid, statuses: [Status], region: Region, axis: Int) -> List<Int> {
  proved require statuses.size == grid.size and is_clear(grid, statuses, region)
  proved require 0 <= axis < region.size
  claim is_clear(grid, statuses, region.with_item_at(axis, result))
  claim every position in region[axis] { result.has(position) }

  whole_axis = List.filled_by(grid.lengths[axis], position => position)
  var stretched = copy region
  stretched[axis] = whole_axis
  met = grid.cells(stretched).into_filtered(cell => statuses[cell] is :met)

  var is_free = List.filled(whole_axis.size, true)
  lists.set_all(edit is_free, met.map(cell => grid.position(axis, cell)), false)
  prove every cell in met { not region[axis].has(position_in(grid.lengths, axis, cell)) } by {
    prove grid.holds(stretched, cell) and not grid.holds(region, cell)
  }

  prove every position in region[axis] { is_free[position] and whole_axis[position] == position }
  whole_axis.filter(position => is_free[position])
}

// Keeps a region only if it has an unmet cell that's in no region that was kept or is still to
// come.
fn without_needless(grid: Grid, statuses: [Status], regions: [Region]) -> List<Region> {
  proved require statuses.size == grid.size and covers_unmet(grid, statuses, regions)
  proved require every region in regions { is_clear(grid, statuses, region) }
  claim every region in result { is_clear(grid, statuses, region) }
  claim every region in result { has_gap(grid, statuses, region) }
  claim covers_unmet(grid, statuses, result)

  last_holder = last_holders(grid, regions)
  var kept = List<Region>(), covered = List.filled(statuses.size, false)
  for at, region in regions {
    invariant every cell, is_covered in covered {
      if is_covered { covers(grid, kept, cell) }
    }

    // Dropping a region never loses a cell: each is covered, or its last holder is still to come.
    invariant every cell, status in statuses {
      if status is :unmet { covered[cell] or last_holder[cell] >= at }
    }

    unmet = unmet_cells(grid, statuses, region)
    if unmet.any(cell => not covered[cell] and last_holder[cell] == at) {
      lists.set_all(edit covered, unmet, true)
      kept.push(region)
    }
  }

  kept
}

// For each cell, returns the index of the last region that holds it, or -1 if none does.
fn last_holders(grid: Grid, regions: [Region]) -> List<Int> {
  proved require every region in regions { grid.fits(region) }
  claim result.size == grid.size
  claim every cell, holder in result {
    if covers(grid, regions, cell) {
      0 <= holder < regions.size and grid.holds(regions[holder], cell)
    }
  }

  var holders = List.filled(grid.size, -1)
  for at, region in regions { lists.set_all(edit holders, grid.cells(region), at) }

  holders
}

// A region that keeps another's unmet cells, and has one more, leaves fewer outside.
proof fn fewer_outside(grid: Grid, statuses: [Status], before: Region, after: Region, end: Int) {
  require every cell in 0..end {
    if is_gap(grid, statuses, before, cell) { grid.holds(after, cell) }
  }

  claim unmet_outside(grid, statuses, after, end) <= unmet_outside(grid, statuses, before, end)
  claim if any cell in 0..end {
    is_gap(grid, statuses, after, cell) and not grid.holds(before, cell)
  } {
    unmet_outside(grid, statuses, after, end) < unmet_outside(grid, statuses, before, end)
  }

  if end > 0 { fewer_outside(grid, statuses, before, after, end - 1) }
}

// The claims above are written in terms of these definitions, which are never compiled.

// Whether a region is part of the grid, and holds no cell that met its goal.
pub spec fn is_clear(grid: Grid, statuses: [Status], region: Region) -> Bool {
  grid.fits(region) and every cell, status in statuses {
    if status is :met { not grid.holds(region, cell) }
  }
}

pub spec fn is_gap(grid: Grid, statuses: [Status], region: Region, cell: Int) -> Bool {
  grid.holds(region, cell) and statuses.get(cell) is some(:unmet)
}

pub spec fn has_gap(grid: Grid, statuses: [Status], region: Region) -> Bool {
  any cell in 0..grid.size { is_gap(grid, statuses, region, cell) }
}

pub spec fn covers_unmet(grid: Grid, statuses: [Status], regions: [Region]) -> Bool {
  every cell, status in statuses {
    if status is :unmet { covers(grid, regions, cell) }
  }
}

pub spec fn covers(grid: Grid, regions: [Region], cell: Int) -> Bool {
  any region in regions { grid.holds(region, cell) }
}

// Counts the unmet cells, of those before `end`, that a region doesn't hold.
spec fn unmet_outside(grid: Grid, statuses: [Status], region: Region, end: Int) -> Int {
  claim result >= 0

  if end <= 0 { return 0 }
  is_outside = statuses.get(end - 1) is some(:unmet) and not grid.holds(region, end - 1)
  unmet_outside(grid, statuses, region, end - 1) + Int(is_outside)
}
