// What one test has added to a run's counts, which is what discarding it takes back.
import ./counts { Count, Counts, Sightings }

// The maps have only what the test reached, so a short test's share is small in any plan.
pub data Share {
  observations: Count = 0,
  ignored: Count = 0,

  // By the index of a table, and one of its cells.
  hits: Map<(Int, Int), Count> = Map(),

  // By the index of a rule, or of a point. These are never taken back, but a run that has fewer
  // can't hold the test.
  matches: Map<Int, Count> = Map(),
  strays: Map<Int, Count> = Map(),
}

// Whether no count is too low to have this share in it.
pub fn Share.is_within(self, counts: Counts) -> Bool {
  counts.tests >= 1
    and counts.observations >= @observations
    and counts.ignored >= @ignored
    and counts.observations - counts.ignored >= @observations - @ignored
    and @hits.all(((table, cell), times) => {
      counts.hits.get(table)?.get(cell) is some(count) and count >= times
    })
    and are_within(@matches, counts.matches)
    and are_within(@strays, counts.strays)
}

fn are_within(added: Map<Int, Count>, all: [Sightings]) -> Bool {
  added.all((at, times) => all.get(at) is some(sightings) and sightings.count() >= times)
}

// Leaves the matches and the strays, so that a forbidden case still fails the run.
pub fn Share.take_from(self, edit counts: Counts) {
  proved require @is_within(counts)

  counts.tests -= 1
  counts.observations -= @observations
  counts.ignored -= @ignored
  for (table, cell), times in @hits { counts.hits[table][cell] -= times }
}
