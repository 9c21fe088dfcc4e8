// What a run has counted.
import ./conditions { Scene }
import ./plan { Plan }
import ./tables { Table }

pub type Count = Int where it >= 0

pub data Counts {
  tests: Count,
  observations: Count,
  ignored: Count,

  // For each of the plan's tables, the hits on each of its cells.
  hits: List<List<Count>>,
}

pub fn Counts.zero(plan: Plan) -> Counts {
  claim result.fit(plan)

  Counts {
    tests: 0,
    observations: 0,
    ignored: 0,
    hits: plan.tables.map(table => List<Count>.filled(table.grid.size, 0)),
  }
}

// Whether there's a count for everything in a plan.
pub spec fn Counts.fit(self, plan: Plan) -> Bool { hits_fit(@hits, plan.tables) }

pub spec fn hits_fit(hits: [List<Count>], tables: [Table]) -> Bool {
  hits.size == tables.size and every at, table in tables { hits[at].size == table.grid.size }
}

// Adds one hit to each table that has a cell for this scene.
pub fn add_hits(edit hits: List<List<Count>>, tables: [Table], scene: Scene) {
  proved require hits_fit(hits, tables)
  claim hits_fit(hits, tables)
  claim every at, table in tables { is_one_more(hits[at], (old hits)[at], table.cell_for(scene)) }

  for at, table in tables {
    invariant hits_fit(hits, tables)
    invariant every done in 0..at {
      is_one_more(hits[done], (old hits)[done], tables[done].cell_for(scene))
    }

    invariant every later in at..tables.size { hits[later] == (old hits)[later] }

    if table.cell_for(scene) is some(cell) { hits[at][cell] += 1 }
  }
}

// Whether the cell that was hit, if any, went up by one, and the others stayed as they were.
pub spec fn is_one_more(after: [Count], before: [Count], hit: Int?) -> Bool {
  after.size == before.size and every cell, count in before {
    after[cell] == count + if hit == cell { 1 } else { 0 }
  }
}
