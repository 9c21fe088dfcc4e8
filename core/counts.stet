// What a run has counted.
import json { Json }
import ./conditions { Scene }
import ./history { Place }
import ./plan { Plan }
import ./readings { Reading }
import ./tables { Table }

pub type Count = Int where it >= 0

// No merge or load leaves a count over 2^62, so it would take that many more calls to overflow one.
pub fn one_more(count: Count) -> Positive {
  claim result == count + 1

  count.checked_add(1) else panic("no run makes 2^62 calls")
}

pub data Counts is Json {
  tests: Count,
  observations: Count,
  ignored: Count,

  // For each of the plan's tables, the hits on each of its cells.
  hits: List<List<Count>>,

  // For each of the plan's rules, the observations that met it.
  matches: List<Sightings>,

  // For each of the plan's points, the observations whose value for it was in no bin.
  strays: List<Sightings>,
}

// How often something was seen, and where to look for it.
pub type Sightings = unseen | seen(times: Positive, first: Example)

pub type Positive = Int where it >= 1
pub data Example { test: Text, observation: Text }

pub fn Sightings.count(self) -> Count {
  if self is :seen(times, _) { times } else { 0 }
}

pub fn Counts.zero(plan: Plan) -> Counts {
  claim result.fit(plan) and result.are_zero()

  Counts {
    tests: 0,
    observations: 0,
    ignored: 0,
    hits: plan.tables.map(table => List<Count>.filled(table.grid.size, 0)),
    matches: List.filled(plan.rules.size, Sightings.unseen),
    strays: List.filled(plan.points.size, Sightings.unseen),
  }
}

pub spec fn Counts.are_zero(self) -> Bool {
  @tests == 0
    and @observations == 0
    and @ignored == 0
    and (every hits in @hits {
      every count in hits { count == 0 }
    })
    and (every sightings in @matches { sightings is :unseen })
    and every sightings in @strays { sightings is :unseen }
}

// Whether there's a count for everything in a plan.
pub spec fn Counts.fit(self, plan: Plan) -> Bool {
  hits_fit(@hits, plan.tables)
    and @matches.size == plan.rules.size
    and @strays.size == plan.points.size
}

pub spec fn Counts.has_forbidden(self, plan: Plan) -> Bool {
  any at, rule in plan.rules {
    rule.effect is :forbid(_) and at < @matches.size and @matches[at].count() > 0
  }
}

pub spec fn hits_fit(hits: [List<Count>], tables: [Table]) -> Bool {
  hits.size == tables.size and every at, table in tables { hits[at].size == table.grid.size }
}

// Adds one hit to each table that has a cell for this scene, and to the test's share.
pub fn add_hits(
  edit hits: List<List<Count>>,
  edit share: Map<(Int, Int), Count>,
  tables: [Table],
  scene: Scene,
) {
  proved require hits_fit(hits, tables)
  proved require every table in tables { scene.remembers(table.axes) }
  claim hits_fit(hits, tables)
  claim every at, table in tables {
    is_one_more(hits[at], (old hits)[at], table, scene.earlier.all, scene.places)
  }

  claim hits_rose_alike(share, old share, hits, old hits)

  for at, table in tables {
    cell = table.cell_for(scene) else continue
    hits[at][cell] = one_more(hits[at][cell])
    edit added = share.get_or_insert((at, cell), 0)
    added = one_more(added)
  }
}

// Adds an observation to each of the sightings that it was one of, and to the test's share.
pub fn add_sightings(
  edit all: List<Sightings>,
  edit share: Map<Int, Count>,
  were_seen: [Bool],
  test: Str,
  readings: [Reading],
) {
  proved require all.size == were_seen.size
  claim all.size == were_seen.size
  claim every at, was_seen in were_seen {
    all[at].count() == (old all)[at].count() + if was_seen { 1 } else { 0 }
  }

  claim sightings_rose_alike(share, old share, all, old all)

  for at, was_seen in were_seen {
    if not was_seen { continue }
    all[at] = match all[at] {
      :seen(times, first) => :seen(one_more(times), first)
      :unseen => :seen(1, Example { test, observation: readings.map(each => "{each}").join(", ") })
    }

    edit added = share.get_or_insert(at, 0)
    added = one_more(added)
  }
}

// Whether each cell that an observation hit went up by one, and the others stayed as they were.
pub spec fn is_one_more(
  after: [Count],
  before: [Count],
  table: Table,
  earlier: [List<Place>],
  places: [Place],
) -> Bool {
  after.size == before.size and every cell, count in before {
    after[cell] == count + if table.is_hit(cell, earlier, places) { 1 } else { 0 }
  }
}

// Whether a test's share of each cell rose by just as much as the cell's count did.
pub spec fn hits_rose_alike(
  share: Map<(Int, Int), Count>,
  old_share: Map<(Int, Int), Count>,
  hits: [List<Count>],
  old_hits: [List<Count>],
) -> Bool {
  every table: Int, cell: Int {
    if hits.get(table)?.get(cell) is some(count) {
      old_hits.get(table)?.get(cell) is some(old_count)
        and (share.get((table, cell)) else 0) - (old_share.get((table, cell)) else 0)
          == count - old_count
    } else {
      share.get((table, cell)) == old_share.get((table, cell))
    }
  }
}

pub spec fn sightings_rose_alike(
  share: Map<Int, Count>,
  old_share: Map<Int, Count>,
  all: [Sightings],
  old_all: [Sightings],
) -> Bool {
  all.size == old_all.size and every at: Int {
    if 0 <= at < all.size {
      (share.get(at) else 0) - (old_share.get(at) else 0) == all[at].count() - old_all[at].count()
    } else {
      share.get(at) == old_share.get(at)
    }
  }
}
