// Some of a grid's cells, kept so that a region can be searched without a look at each of its own.
//
// The cells that share their positions on the first few axes make a *block*, which is numbered as a
// cell of just those axes would be. Its *parts* are the blocks that the next axis splits it into. A
// search passes over each block that has no member.
import ./grid { Grid, Length, Region, extended, lies_in, position_in, product }
import ./lists { is_rising }

pub type CellSet {
  pub readonly grid: read Grid,

  // For each number of axes, from none to all, a mark on each block that has a member.
  levels: List<List<Bool>>,
}
  claim are_levels(@levels, @grid.lengths)
  claim every axis, length in @grid.lengths { are_marked(@levels[axis], @levels[axis + 1], length) }

pub fn CellSet.new(grid: Grid, take members: List<Bool>) -> CellSet {
  proved require members.size == grid.size
  claim identical(result.grid, grid)
  claim every cell, is_member in old members { result.has(cell) == is_member }

  var levels = List.filled(grid.lengths.size, List<Bool>())
  levels.push(members)
  for axis, length in reverse grid.lengths {
    invariant every done in axis..levels.size { levels[done].size == product(grid.lengths[..done]) }
    invariant every done in axis..grid.lengths.size {
      are_marked(levels[done], levels[done + 1], grid.lengths[done])
    }

    levels[axis] = marks_for(levels[axis + 1], length)
  }

  CellSet { grid, levels }
}

fn marks_for(parts: [Bool], length: Length) -> List<Bool> {
  proved require parts.size % length == 0
  claim result.size == parts.size / length and are_marked(result, parts, length)

  List.filled_by(parts.size / length, block => has_marked_part(parts, length, block))
}

fn has_marked_part(parts: [Bool], length: Length, block: Int) -> Bool {
  proved require block >= 0 and (block + 1) * length <= parts.size
  claim every part, is_marked in parts {
    if is_marked and part / length == block { result }
  }

  parts[block * length..(block + 1) * length].has(true)
}

pub fn CellSet.has(self, cell: Int) -> Bool { @levels[@grid.lengths.size].get(cell) == true }

// Lists the members that a region holds.
pub fn CellSet.within(self, region: Region) -> List<Int> {
  proved require @grid.fits(region)
  claim is_rising(result)
  claim every cell in result { @has(cell) and @grid.holds(region, cell) }
  claim every cell in 0..@grid.size {
    if @has(cell) and @grid.holds(region, cell) { result.has(cell) }
  }

  var blocks: List<Int> = if @levels[0][0] { [0] } else { [] }
  for axis, length in @grid.lengths {
    invariant every block in blocks {
      lies_in(@grid.lengths[..axis], region, block) and @levels[axis][block]
    }

    invariant every block, is_marked in @levels[axis] {
      if is_marked and lies_in(@grid.lengths[..axis], region, block) { blocks.has(block) }
    }

    proof grid.lies_in_parts(@grid.lengths, region, axis)
    marks = @levels[axis + 1]
    parts = extended(blocks, length, region[axis])
    prove every part, is_marked in marks {
      if is_marked and lies_in(@grid.lengths[..axis + 1], region, part) {
        blocks.has(part / length)
          and region[axis].has(part % length)
          and parts.has(part / length * length + part % length)
      }
    }

    blocks = parts.into_filtered(part => marks[part])
  }

  blocks
}

pub fn CellSet.count_within(self, region: Region) -> Size {
  proved require @grid.fits(region)
  claim result == range_list(0, @grid.size).count(cell => @has(cell) and @grid.holds(region, cell))

  found = @within(region)
  spec all = range_list(0, @grid.size).filter(cell => @has(cell) and @grid.holds(region, cell))
  prove every cell in found { range_list(0, @grid.size)[cell] == cell and all.has(cell) }
  proof lists.same_members(found, all)
  found.size
}

// Takes out the members that a region holds, and returns them.
pub fn CellSet.remove(edit self, region: Region) -> List<Int> {
  proved require @grid.fits(region)
  claim identical(@grid, old @grid)
  claim every cell in result { (old self).has(cell) and @grid.holds(region, cell) }
  claim every cell in 0..@grid.size {
    @has(cell) == ((old self).has(cell) and not @grid.holds(region, cell))
      and result.has(cell) == ((old self).has(cell) and @grid.holds(region, cell))
  }

  removed = @within(region)
  lists.set_all(edit @levels[@grid.lengths.size], removed, false)
  var emptied = copy removed
  for axis, length in reverse @grid.lengths {
    // A block only loses its mark once all of its parts have, so no member is ever passed over.
    invariant every each in 0..@grid.lengths.size {
      are_marked(@levels[each], @levels[each + 1], @grid.lengths[each])
    }

    emptied = empty_blocks(@levels[axis + 1], length, emptied)
    lists.set_all(edit @levels[axis], emptied, false)
  }

  removed
}

// Returns the blocks that have no marked part, of those that some emptied parts are in.
fn empty_blocks(parts: [Bool], length: Length, emptied: [Int]) -> List<Int> {
  proved require parts.size % length == 0 and every part in emptied { 0 <= part < parts.size }
  claim every block in result { 0 <= block < parts.size / length }
  claim every part, is_marked in parts {
    if is_marked { not result.has(part / length) }
  }

  var blocks = List<Int>()
  for at, part in emptied {
    block = part / length
    if at > 0 and emptied[at - 1] / length == block { continue }
    if not has_marked_part(parts, length, block) { blocks.push(block) }
  }

  blocks
}

// Returns the smallest part of a region that still holds the same members.
pub fn CellSet.trimmed(self, region: Region) -> Region {
  proved require @grid.fits(region)
  claim @grid.fits(result) and @grid.encloses(region, result)
  claim every cell in 0..@grid.size {
    if @has(cell) and @grid.holds(region, cell) { @grid.holds(result, cell) }
  }

  List.filled_by(region.size, axis => @used_positions(region, axis))
}

fn CellSet.used_positions(self, region: Region, axis: Int) -> List<Int> {
  proved require @grid.fits(region) and 0 <= axis < region.size
  claim is_rising(result) and every position in result { region[axis].has(position) }
  claim every cell in 0..@grid.size {
    if @has(cell) and @grid.holds(region, cell) {
      result.has(position_in(@grid.lengths, axis, cell))
    }
  }

  var used = List<Int>()
  for at, position in region[axis] {
    invariant every cell in 0..@grid.size {
      every done in region[axis][..at] {
        if @has(cell)
            and @grid.holds(region, cell)
            and position_in(@grid.lengths, axis, cell) == done {
          used.has(done)
        }
      }
    }

    if @has_any_in(Layer { region, axis, position }) { used.push(position) }
  }

  used
}

// The cells that a region would hold if one of its sides had just one position.
pub data Layer { region: [List<Int>], axis: Int, position: Int }

pub fn CellSet.has_any_in(self, layer: Layer) -> Bool {
  proved require layer.fits(@grid)
  claim every cell in 0..@grid.size {
    if @has(cell) and layer.holds(@grid.lengths, cell) { result }
  } by {
    if @has(cell) and layer.holds(@grid.lengths, cell) {
      leads_from_the_top(self, layer, @grid.lengths.size, cell)
    }
  }

  @has_any_under(layer, 0, 0)
}

// Searches one block.
fn CellSet.has_any_under(self, layer: Layer, level: Size, start: Int) -> Bool {
  proved require layer.fits(@grid) and level <= @grid.lengths.size
  proved require 0 <= start < @levels[level].size
  decreases @grid.lengths.size - level
  claim result == @leads_to_member(layer, level, start)

  var block = start
  for axis in level..@grid.lengths.size {
    invariant @leads_to_member(layer, axis, block) == @leads_to_member(layer, level, start)

    if not @levels[axis][block] { return false }
    marks = @levels[axis + 1]
    first = block * @grid.lengths[axis]
    if axis == layer.axis {
      block = first + layer.position
    } else if layer.region[axis] is [position] {
      block = first + position
    } else {
      for at, position in layer.region[axis] {
        invariant every done in layer.region[axis][..at] {
          not @leads_to_member(layer, axis + 1, first + done)
        }

        part = first + position

        // allow(deep-input): a grid has room for at most 48 axes that have several positions.
        if marks[part] and @has_any_under(layer, axis + 1, part) { return true }
      }

      return false
    }
  }

  @has(block)
}

// Each block above a marked one is marked too, so a search from the top gets to it.
proof fn leads_from_the_top(cells: CellSet, layer: Layer, level: Int, block: Int) {
  require layer.fits(cells.grid), 0 <= level <= cells.grid.lengths.size
  require layer.holds(cells.grid.lengths[..level], block),
    cells.leads_to_member(layer, level, block)
  claim cells.leads_to_member(layer, 0, 0)

  if level > 0 {
    length = cells.grid.lengths[level - 1]

    leads_from_the_top(cells, layer, level - 1, block / length)
  }
}

// The claims above are written in terms of these definitions, which are never compiled.

spec fn are_levels(levels: [List<Bool>], lengths: [Length]) -> Bool {
  levels.size == lengths.size + 1
    and every level, marks in levels { marks.size == product(lengths[..level]) }
}

// Whether each block that has a marked part is marked itself.
spec fn are_marked(blocks: [Bool], parts: [Bool], length: Length) -> Bool {
  every part, is_marked in parts {
    if is_marked { blocks.get(part / length) == true }
  }
}

// Whether marked blocks lead from this one down to a member, by positions that a layer has.
spec fn CellSet.leads_to_member(self, layer: Layer, level: Int, block: Int) -> Bool {
  decreases @levels.size - level

  if @levels.get(level)?.get(block) != true { return false }
  length = @grid.lengths.get(level) else return true
  any position in layer.side(level) {
    @leads_to_member(layer, level + 1, block * length + position)
  }
}

pub spec fn Layer.fits(self, grid: Grid) -> Bool {
  grid.fits(@region) and 0 <= @axis < grid.lengths.size and 0 <= @position < grid.lengths[@axis]
}

pub spec fn Layer.holds(self, lengths: [Length], cell: Int) -> Bool {
  every axis in 0..lengths.size { @side(axis).has(position_in(lengths, axis, cell)) }
}

spec fn Layer.side(self, axis: Int) -> [Int] {
  if axis == @axis { [@position] } else { @region.get(axis) else [] }
}
