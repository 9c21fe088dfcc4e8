import random
import ./conditions { Condition }
import ./counts { Count }
import ./statuses { Status }
import ./tables { Table }

// Finds the holes in a table whose axes have these lengths.
fn holes_for(lengths: [Size], statuses: [Status]) -> List<Region> {
  axes = List.filled_by(lengths.size, point => {
    Condition { point, bins: List.filled_by(lengths[point], bin => bin) }
  })

  hits: List<Count> = statuses.map(status => if status is :met { 1 } else { 0 })
  find(Board.new(Table.new("cells", 1, axes), hits, statuses))
}

// Reads a picture, in which # is met, . is unmet and x is excluded. Spaces are only for the eye.
fn holes_in(lengths: [Size], picture: Str) -> List<Region> {
  statuses = picture.replace(" ", "").bytes.map(mark => match mark {
    '#' => Status.met
    '.' => :unmet
    else => :excluded
  })

  holes_for(lengths, statuses)
}

test "nothing unmet leaves no holes, and nothing met leaves one" {
  expect holes_in([2, 2], "## #x").is_empty()
  expect holes_in([2, 3], "... ...") == [[[0, 1], [0, 1, 2]]]
}

test "a hole takes in positions that aren't next to each other" {
  expect holes_in([3, 3], ".#. ### .#.") == [[[0, 2], [0, 2]]]
}

test "holes overlap where that makes them broader" {
  expect holes_in([3, 3], "... .## .##") == [[[0, 1, 2], [0]], [[0], [0, 1, 2]]]
}

test "a hole reaches across an excluded cell" {
  expect holes_in([2, 3], ".x# ..#") == [[[0, 1], [0, 1]]]
}

test "a hole doesn't list a position that only has excluded cells" {
  expect holes_in([2, 3], "x.. ###") == [[[0], [1, 2]]]
}

test "a stray unmet cell doesn't break up a broad hole" {
  expect holes_in([2, 3, 2], "## .# ##   ## .. ..") == [[[0, 1], [1], [0]], [[1], [1, 2], [0, 1]]]
}

// These work out positions for themselves, so that they share nothing with Grid.
fn is_inside(region: Region, cell: Int) -> Bool {
  region[0].has(cell / 12) and region[1].has(cell / 4 % 3) and region[2].has(cell % 4)
}

test "every hole is needed, and together they hold all that's unmet" (statuses: [Status; 36]) {
  regions = holes_for([3, 3, 4], statuses)
  holder_counts = List.filled_by(36, cell => regions.count(region => is_inside(region, cell)))
  for cell, status in statuses {
    if status is :unmet { expect holder_counts[cell] > 0 }
    if status is :met { expect holder_counts[cell] == 0 }
  }

  only_once = List
    .filled_by(36, cell => cell)
    .filter(cell => statuses[cell] is :unmet and holder_counts[cell] == 1)
  expect regions.all(region => only_once.any(cell => is_inside(region, cell)))
}

test "no two holes could be one, whatever is excluded" (statuses: [Status; 36]) {
  regions = holes_for([3, 3, 4], statuses)
  met = List.filled_by(36, cell => cell).filter(cell => statuses[cell] is :met)
  for at, region in regions {
    for earlier in regions[..at] {
      both: Region = List.filled_by(3, axis => earlier[axis] + region[axis])
      expect met.any(cell => is_inside(both, cell))
    }
  }
}

test "no hole could take in another unmet cell, where most cells are excluded" (seed: u64) {
  var rng = random.new(seed)
  statuses = List.filled_by(144, _ => if rng.chance(0.8) {
    Status.excluded
  } else if rng.chance(0.5) {
    :met
  } else {
    :unmet
  })

  cells = List.filled_by(144, cell => cell)
  for region in holes_for([12, 12], statuses) {
    for cell in cells.filter(each => statuses[each] is :unmet) {
      (rows, columns) = (region[0] + [cell / 12], region[1] + [cell % 12])
      is_stopped =
        cells.any(each => statuses[each] is :met and rows.has(each / 12) and columns.has(each % 12))
      expect is_stopped != (region[0].has(cell / 12) and region[1].has(cell % 12))
    }
  }
}

type Side = List<Position> where it.size > 0
type Position = Int where 0 <= it < 3

test "a gap that one region describes is reported as that one hole" (gap: [Side; 3]) {
  region: Region = gap.map(side => [0, 1, 2].filter(position => side.has(position)))
  statuses = List.filled_by(36, cell => if is_inside(region, cell) { Status.unmet } else { :met })
  expect holes_for([3, 3, 4], statuses) == [region]
}
