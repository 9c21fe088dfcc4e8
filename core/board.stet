// One table of a run, with its cells sorted into sets that a report can search.
import ./cell_set { CellSet }
import ./counts { Count }
import ./grid { Region }
import ./statuses { Status }
import ./tables { Table }

pub type Board {
  pub readonly table: read Table,
  pub readonly hits: [Count],
  pub readonly statuses: [Status],
  pub readonly met: CellSet,
  pub readonly unmet: CellSet,
  excluded: CellSet,

  // The cells that were hit, but not often enough.
  tried: CellSet,
}
  claim @hits.size == @statuses.size == @table.grid.size
  claim identical(@met.grid, @table.grid) and identical(@unmet.grid, @table.grid)
  claim identical(@excluded.grid, @table.grid) and identical(@tried.grid, @table.grid)
  claim every cell, status in @statuses {
    @met.has(cell) == (status is :met) and @unmet.has(cell) == (status is :unmet)
  }
  claim every cell, status in @statuses {
    @excluded.has(cell) == (status is :excluded)
      and @tried.has(cell) == (status is :unmet and @hits[cell] > 0)
  }

pub fn Board.new(table: Table, hits: [Count], statuses: [Status]) -> Board {
  require hits.size == statuses.size == table.grid.size
  claim identical(result.table, table) and result.hits == hits and result.statuses == statuses

  were_tried = List.filled_by(hits.size, cell => statuses[cell] is :unmet and hits[cell] > 0)
  Board {
    table,
    hits,
    statuses,
    met: CellSet.new(table.grid, statuses.map(status => status is :met)),
    unmet: CellSet.new(table.grid, statuses.map(status => status is :unmet)),
    excluded: CellSet.new(table.grid, statuses.map(status => status is :excluded)),
    tried: CellSet.new(table.grid, were_tried),
  }
}

// Returns how many goals a region has, and how many of those weren't hit at all. Broad holes
// overlap a lot, so it would be slow to go through each one's cells. This starts from its size, and
// takes off the cells that don't count.
pub fn Board.goals_in(self, region: Region) -> (Int, Int) {
  proved require @has_none_met(region)
  spec goals = range_list(0, @table.grid.size).filter(cell => @is_gap(region, cell))
  claim result.0 == goals.size and result.1 == goals.count(cell => @hits.get(cell) == 0)

  proof parts_add_up(self, region, @table.grid.size)
  size = @table.grid.size_of(region) - @excluded.count_within(region)
  (size, size - @tried.count_within(region))
}

// Up to any cell, each of a region's cells is excluded or a gap, and each gap was tried or has no
// hits.
proof fn parts_add_up(board: Board, region: Region, end: Int) {
  require board.has_none_met(region), 0 <= end <= board.table.grid.size

  spec grid = board.table.grid
  spec cells = range_list(0, end)
  spec gaps = cells.filter(cell => board.is_gap(region, cell))
  claim cells.count(cell => grid.holds(region, cell))
    == gaps.size + cells.count(
      cell => board.statuses.get(cell) is some(:excluded) and grid.holds(region, cell)
    )
  claim gaps.size
    == gaps.count(cell => board.hits.get(cell) == 0)
      + cells.count(cell => board.is_gap(region, cell) and board.hits.get(cell) != 0)

  if end > 0 { parts_add_up(board, region, end - 1) }
}

// The claims above are written in terms of these definitions, which are never compiled.

// Whether a region is part of the grid, and holds no cell that met its goal.
pub spec fn Board.has_none_met(self, region: Region) -> Bool {
  @table.grid.fits(region) and every cell, status in @statuses {
    if status is :met { not @table.grid.holds(region, cell) }
  }
}

pub spec fn Board.is_gap(self, region: Region, cell: Int) -> Bool {
  @table.grid.holds(region, cell) and @statuses.get(cell) is some(:unmet)
}

pub spec fn Board.has_gap(self, region: Region) -> Bool {
  any cell in 0..@table.grid.size { @is_gap(region, cell) }
}
