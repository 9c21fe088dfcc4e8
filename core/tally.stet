// Counts the goals in a hole. Broad holes overlap a lot, so it would be slow to go through each
// one's cells. This starts from its size, and takes off the cells that don't count.
import ./cell_set { CellSet }
import ./counts { Count }
import ./grid { Grid, Region }
import ./holes { Status, is_clear, is_gap }

pub type Tally {
  pub readonly grid: read Grid,
  pub readonly hits: [Count],
  pub readonly statuses: [Status],
  excluded: CellSet,

  // The cells that were hit, but not often enough.
  tried: CellSet,
}
  claim @hits.size == @statuses.size == @grid.size
  claim identical(@excluded.grid, @grid) and identical(@tried.grid, @grid)
  claim every cell, status in @statuses {
    @excluded.has(cell) == (status is :excluded)
      and @tried.has(cell) == (status is :unmet and @hits[cell] > 0)
  }

pub fn Tally.new(grid: Grid, hits: [Count], statuses: [Status]) -> Tally {
  proved require hits.size == statuses.size == grid.size
  claim identical(result.grid, grid) and result.hits == hits and result.statuses == statuses

  excluded = CellSet.new(grid, statuses.map(status => status is :excluded))
  were_tried = List.filled_by(hits.size, cell => statuses[cell] is :unmet and hits[cell] > 0)
  Tally { grid, hits, statuses, excluded, tried: CellSet.new(grid, were_tried) }
}

// Returns how many goals a region has, and how many of those weren't hit at all.
pub fn Tally.goals_in(self, region: Region) -> (Int, Int) {
  proved require is_clear(@grid, @statuses, region)
  spec goals = range_list(0, @grid.size).filter(cell => is_gap(@grid, @statuses, region, cell))
  claim result.0 == goals.size and result.1 == goals.count(cell => @hits.get(cell) == 0)

  size = @grid.size_of(region) - @excluded.count_within(region)
  (size, size - @tried.count_within(region))
}
