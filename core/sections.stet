// Judges one table's hits against its goal.
import ./board { Board }
import ./conditions { Pattern }
import ./counts { Count }
import ./grid { Region, position_in }
import ./holes
import ./names { name_at }
import ./plan { Plan, Selection, fits }
import ./points { Point }
import ./scores { Score, score_of }
import ./statuses { Status, judged, statuses_for }
import ./tables { Table }
import ./words

// The part of a report that's about one declaration.
pub type Section {
  pub readonly name: Text,
  pub readonly goal: Int,
  pub readonly score: Score,

  // The broadest comes first. They may overlap.
  pub readonly holes: List<Hole>,
}

pub Section is Shown {
  fn text(self) -> Text {
    var lines: List<Text> = ["{@name}: {@score}"]
    for hole in @holes {
      size = hole.size.with_noun("goal")
      untried = hole.untried.with_commas()
      line = if hole.untried == hole.size {
        "never tried: {hole.description} ({size})"
      } else {
        "under {@goal} hits: {hole.description} ({size}, {untried} never tried)"
      }

      lines.push("  {line}")
    }

    lines.join("\n")
  }
}

// A gap, made of every combination that takes one bin from each side.
pub type Hole {
  pub readonly sides: List<Selection>,

  // Such as "action is refund, and currency is any foreign".
  pub readonly description: Text,

  // How many of those combinations have a goal. None of them met it.
  pub readonly size: Int,

  // How many of those that have a goal weren't hit at all.
  pub readonly untried: Int,
}

pub fn section_for(plan: Plan, table: Table, hits: [Count]) -> Section {
  proved require hits.size == table.grid.size and fits(table.axes, plan.points)
  claim result.is_true_to(plan, table, hits)

  statuses = statuses_for(plan, table, hits)
  board = Board.new(table, hits, statuses)
  found = holes.find(board).map(region => hole_for(plan.points, board, region))
  Section {
    name: table.name,
    goal: table.goal,
    score: score_of(statuses),
    holes: found.sorted_by(hole => -hole.size),
  }
}

fn hole_for(points: [Point], board: Board, region: Region) -> Hole {
  proved require fits(board.table.axes, points)
  proved require board.has_none_met(region) and board.has_gap(region)
  claim result.is_true_to(points, board.table, board.hits, board.statuses)
  claim result.description == words.describe_hole(points, board.table.narrowed(region))
  claim every cell in 0..board.table.grid.size {
    are_listed(result.sides, points, board.table, cell) == board.table.grid.holds(region, cell)
  }

  table = board.table
  pattern = table.narrowed(region)
  proof narrowed_fits(points, table, region, pattern)
  sides = pattern.map(side => selection_for(points[side.point], side.bins))
  proof names_match_region(points, table, region, pattern, sides)

  (size, untried) = board.goals_in(region)
  spec goals = range_list(0, table.grid.size).filter(cell => {
    are_listed(sides, points, table, cell) and board.statuses.get(cell) is not some(:excluded)
  })

  prove every cell in 0..table.grid.size {
    board.is_gap(region, cell)
      == (are_listed(sides, points, table, cell)
        and board.statuses.get(cell) is not some(:excluded))
  }

  prove goals == range_list(0, table.grid.size).filter(cell => board.is_gap(region, cell))
  prove every cell in 0..table.grid.size {
    if board.is_gap(region, cell) {
      range_list(0, table.grid.size)[cell] == cell and goals.has(cell)
    }
  }

  prove size == goals.size and size > 0
  Hole { sides, description: words.describe_hole(points, pattern), size, untried }
}

fn selection_for(point: Point, bins: [Int]) -> Selection {
  proved require every bin in bins { 0 <= bin < point.bins.size }
  claim is_selection_of(result, point, bins)

  Selection { point: point.name, bins: bins.map(bin => point.bins[bin].name) }
}

proof fn narrowed_fits(points: [Point], table: Table, region: Region, pattern: Pattern) {
  require fits(table.axes, points), table.grid.fits(region), table.is_narrowed(pattern, region)
  require any cell in 0..table.grid.size { table.grid.holds(region, cell) }
  claim fits(pattern, points)
}

// Bins have names of their own, so a region's names stand for its cells and no others.
proof fn names_match_region(
  points: [Point],
  table: Table,
  region: Region,
  pattern: Pattern,
  sides: [Selection],
) {
  require fits(table.axes, points), table.grid.fits(region), table.is_narrowed(pattern, region)
  require sides.size == pattern.size
  require every at, side in sides {
    is_selection_of(side, points[pattern[at].point], pattern[at].bins)
  }

  claim are_sides_of(sides, points, table)
  claim every cell in 0..table.grid.size {
    are_listed(sides, points, table, cell) == table.grid.holds(region, cell)
  }

  prove every at, axis in table.axes {
    every position in 0..axis.bins.size {
      sides[at].bins.has(name_at(points, axis, position)) == region[at].has(position)
    }
  }
}

// The claims above are written in terms of these definitions, which are never compiled.

// Whether a section's score is exact, and its holes list each unmet cell and no met one.
internal spec fn Section.is_true_to(self, plan: Plan, table: Table, hits: [Count]) -> Bool {
  statuses = judged(plan, table, hits)
  @name == table.name
    and @goal == table.goal
    and @score.goals == statuses.count(status => status is not :excluded)
    and @score.met == statuses.count(status => status is :met)
    and (every hole in @holes { hole.is_true_to(plan.points, table, hits, statuses) })
    and every cell, status in statuses {
      status is :excluded
        or (status is :unmet)
          == any hole in @holes { are_listed(hole.sides, plan.points, table, cell) }
    }
}

// Whether a hole's sides are parts of a table's, and its sizes count the goals that they list.
spec fn Hole.is_true_to(
  self,
  points: [Point],
  table: Table,
  hits: [Count],
  statuses: [Status],
) -> Bool {
  goals = range_list(0, table.grid.size).filter(cell => {
    are_listed(@sides, points, table, cell) and statuses.get(cell) is not some(:excluded)
  })

  are_sides_of(@sides, points, table)
    and @size == goals.size
    and @size > 0
    and @untried == goals.count(cell => hits.get(cell) == 0)
}

// Whether each of a cell's bins is named by the side for its axis.
spec fn are_listed(sides: [Selection], points: [Point], table: Table, cell: Int) -> Bool {
  sides.size == table.axes.size and every at, axis in table.axes {
    sides[at].bins.has(name_at(points, axis, position_in(table.grid.lengths, at, cell)))
  }
}

// Whether each side names its axis's point, and only bins that the axis has.
spec fn are_sides_of(sides: [Selection], points: [Point], table: Table) -> Bool {
  sides.size == table.axes.size and every at, axis in table.axes {
    points.get(axis.point)?.name == sides[at].point and every name in sides[at].bins {
      any position in 0..axis.bins.size { name_at(points, axis, position) == name }
    }
  }
}

spec fn is_selection_of(side: Selection, point: Point, bins: [Int]) -> Bool {
  side.point == point.name
    and side.bins.size == bins.size
    and every at, name in side.bins { point.bins.get(bins[at])?.name == name }
}
