// What a run has counted.
import json { Json }
import ./lists { is_rising }
import ./outcomes { Outcome }
import ./plan { Plan }
import ./readings { Reading }
import ./tables { Table }

pub type Count = Int where it >= 0

// No merge or load leaves a count over 2^62, so it would take that many more calls to overflow one.
pub fn one_more(count: Count) -> Positive {
  claim result == count + 1

  count.checked_add(1) else panic("no run makes 2^62 calls")
}

pub data Counts is Json {
  tests: Count,
  observations: Count,
  ignored: Count,

  // For each of the plan's tables, the hits on each of its cells.
  hits: List<List<Count>>,

  // For each of the plan's rules, the observations that met it.
  matches: List<Sightings>,

  // For each of the plan's points, the observations whose value for it was in no bin.
  strays: List<Sightings>,
}

// How often something was seen, and where to look for it.
pub type Sightings = unseen | seen(times: Positive, first: Example)

pub type Positive = Int where it >= 1
pub data Example { test: Text, observation: Text }

pub fn Sightings.count(self) -> Count {
  if self is :seen(times, _) { times } else { 0 }
}

pub fn Counts.zero(plan: Plan) -> Counts {
  claim result.fit(plan) and result.are_zero()

  Counts {
    tests: 0,
    observations: 0,
    ignored: 0,
    hits: plan.tables.map(table => List<Count>.filled(table.grid.size, 0)),
    matches: List.filled(plan.rules.size, Sightings.unseen),
    strays: List.filled(plan.points.size, Sightings.unseen),
  }
}

// Adds an observation. The test's name and the readings are for an example, if it needs one.
pub fn Counts.record(edit self, outcome: Outcome, test: Str, readings: [Reading]) {
  proved require @have_room_for(outcome)
  claim @tests == old @tests and @observations == old @observations + 1
  claim @ignored == old @ignored + if outcome.is_ignored { 1 } else { 0 }
  claim have_one_more_hit(@hits, old @hits, outcome.hits)
  claim have_one_more_sighting(@matches, old @matches, outcome.matches)
  claim have_one_more_sighting(@strays, old @strays, outcome.strays)

  @observations = one_more(@observations)
  if outcome.is_ignored { @ignored = one_more(@ignored) }
  for (table, cell) in outcome.hits { @hits[table][cell] = one_more(@hits[table][cell]) }

  record_sightings(edit @matches, outcome.matches, test, readings)
  record_sightings(edit @strays, outcome.strays, test, readings)
}

fn record_sightings(edit all: List<Sightings>, indexes: [Int], test: Str, readings: [Reading]) {
  proved require is_rising(indexes) and every index in indexes { 0 <= index < all.size }
  claim have_one_more_sighting(all, old all, indexes)

  for index in indexes {
    all[index] = match all[index] {
      :seen(times, first) => :seen(one_more(times), first)
      :unseen => :seen(1, Example { test, observation: readings.map(each => "{each}").join(", ") })
    }
  }
}

// The claims above are written in terms of these definitions, which are never compiled.

pub spec fn Counts.are_zero(self) -> Bool {
  @tests == 0
    and @observations == 0
    and @ignored == 0
    and (every hits in @hits {
      every count in hits { count == 0 }
    })
    and (every sightings in @matches { sightings is :unseen })
    and every sightings in @strays { sightings is :unseen }
}

// Whether there's a count for everything in a plan.
pub spec fn Counts.fit(self, plan: Plan) -> Bool {
  hits_fit(@hits, plan.tables)
    and @matches.size == plan.rules.size
    and @strays.size == plan.points.size
}

pub spec fn Counts.has_forbidden(self, plan: Plan) -> Bool {
  any at, rule in plan.rules {
    rule.effect is :forbid(_) and at < @matches.size and @matches[at].count() > 0
  }
}

pub spec fn hits_fit(hits: [List<Count>], tables: [Table]) -> Bool {
  hits.size == tables.size and every at, table in tables { hits[at].size == table.grid.size }
}

// Whether there's a count for everything that an outcome lists.
spec fn Counts.have_room_for(self, outcome: Outcome) -> Bool {
  (every (table, cell) in outcome.hits { @hits.get(table)?.get(cell) is not none })
    and (every at in outcome.matches { 0 <= at < @matches.size })
    and every at in outcome.strays { 0 <= at < @strays.size }
}

// Whether each of some cells has one more hit than before, and the others are as they were.
spec fn have_one_more_hit(
  after: [List<Count>],
  before: [List<Count>],
  cells: [(Int, Int)],
) -> Bool {
  after.size == before.size and every table, hits in before {
    after[table].size == hits.size and every cell, count in hits {
      after[table][cell] == count + if cells.has((table, cell)) { 1 } else { 0 }
    }
  }
}

spec fn have_one_more_sighting(after: [Sightings], before: [Sightings], indexes: [Int]) -> Bool {
  after.size == before.size and every at, sightings in before {
    after[at].count() == sightings.count() + if indexes.has(at) { 1 } else { 0 }
  }
}
