// What one test has added to a run's counts, which is what discarding it takes back.
import ./counts { Count, Counts, Sightings, one_more }
import ./outcomes { Outcome }

// The maps have only what the test reached, so a short test's share is small in any plan.
pub type Share {
  observations: Count = 0,
  ignored: Count = 0,

  // By the index of a table, and one of its cells.
  hits: Map<(Int, Int), Count> = Map(),

  // By the index of a rule, or of a point. These are never taken back, but a run that has fewer
  // can't hold the test.
  matches: Map<Int, Count> = Map(),
  strays: Map<Int, Count> = Map(),
}

pub fn Share.new() -> Share {
  claim result.is_empty()

  Share {}
}

pub fn Share.record(edit self, outcome: Outcome) {
  claim @observations == old @observations + 1
  claim @ignored == old @ignored + if outcome.is_ignored { 1 } else { 0 }
  claim are_raised(@hits, old @hits, outcome.hits)
  claim are_raised(@matches, old @matches, outcome.matches)
  claim are_raised(@strays, old @strays, outcome.strays)

  @observations = one_more(@observations)
  if outcome.is_ignored { @ignored = one_more(@ignored) }
  raise_each(edit @hits, outcome.hits)
  raise_each(edit @matches, outcome.matches)
  raise_each(edit @strays, outcome.strays)
}

fn raise_each<K: Key + Plain>(edit counts: Map<K, Count>, keys: [K]) {
  proved require keys.all_distinct(key => key)
  claim are_raised(counts, old counts, keys)

  for at, key in keys {
    invariant are_raised(counts, old counts, keys[..at])

    edit count = counts.get_or_insert(key, 0)
    count = one_more(count)
  }
}

// Whether no count is too low to have this share in it.
pub fn Share.could_be_in(self, counts: Counts) -> Bool {
  counts.tests >= 1
    and counts.observations >= @observations
    and counts.ignored >= @ignored
    and counts.observations - counts.ignored >= @observations - @ignored
    and @hits.all(((table, cell), times) => {
      counts.hits.get(table)?.get(cell) is some(count) and count >= times
    })
    and could_be_among(@matches, counts.matches)
    and could_be_among(@strays, counts.strays)
}

fn could_be_among(added: Map<Int, Count>, all: [Sightings]) -> Bool {
  added.all((at, times) => all.get(at) is some(sightings) and sightings.count() >= times)
}

// Leaves the matches and the strays, so that a forbidden case still fails the run.
pub fn Share.take_from(self, edit counts: Counts) {
  proved require @could_be_in(counts)
  claim @is_difference(old counts, counts)
  claim counts.matches == old counts.matches and counts.strays == old counts.strays

  counts.tests -= 1
  counts.observations -= @observations
  counts.ignored -= @ignored
  for (table, cell), times in @hits {
    invariant counts.hits.size == old counts.hits.size and every at, hits in old counts.hits {
      counts.hits[at].size == hits.size and every index, count in hits {
        count
          == counts.hits[at][index]
            + if _rest.has((at, index)) { 0 } else { @hits.get((at, index)) else 0 }
      }
    }

    counts.hits[table][cell] -= times
  }
}

// The claims above are written in terms of these definitions, which are never compiled.

pub spec fn Share.is_empty(self) -> Bool {
  @observations == 0
    and @ignored == 0
    and @hits.size == 0
    and @matches.size == 0
    and @strays.size == 0
}

// Whether each of some keys has a count of one more than before, and the others are as they were.
spec fn are_raised<K: Key + Plain>(after: Map<K, Count>, before: Map<K, Count>, keys: [K]) -> Bool {
  every key: K {
    if keys.has(key) {
      after.get(key) is some(count) and count == (before.get(key) else 0) + 1
    } else {
      after.get(key) == before.get(key)
    }
  }
}

// Whether this share rose from an earlier one by just what some counts rose by.
pub spec fn Share.rose_with(self, earlier: Share, after: Counts, before: Counts) -> Bool {
  @observations - earlier.observations == after.observations - before.observations
    and @ignored - earlier.ignored == after.ignored - before.ignored
    and hits_rose_alike(@hits, earlier.hits, after.hits, before.hits)
    and sightings_rose_alike(@matches, earlier.matches, after.matches, before.matches)
    and sightings_rose_alike(@strays, earlier.strays, after.strays, before.strays)
}

// Whether a test's share of each cell rose by just as much as the cell's count did.
spec fn hits_rose_alike(
  share: Map<(Int, Int), Count>,
  old_share: Map<(Int, Int), Count>,
  hits: [List<Count>],
  old_hits: [List<Count>],
) -> Bool {
  every table: Int, cell: Int {
    if hits.get(table)?.get(cell) is some(count) {
      old_hits.get(table)?.get(cell) is some(old_count)
        and (share.get((table, cell)) else 0) - (old_share.get((table, cell)) else 0)
          == count - old_count
    } else {
      share.get((table, cell)) == old_share.get((table, cell))
    }
  }
}

spec fn sightings_rose_alike(
  share: Map<Int, Count>,
  old_share: Map<Int, Count>,
  all: [Sightings],
  old_all: [Sightings],
) -> Bool {
  all.size == old_all.size and every at: Int {
    if 0 <= at < all.size {
      (share.get(at) else 0) - (old_share.get(at) else 0) == all[at].count() - old_all[at].count()
    } else {
      share.get(at) == old_share.get(at)
    }
  }
}

// Whether some counts have one more test than others, and more observations and hits by this share.
pub spec fn Share.is_difference(self, more: Counts, fewer: Counts) -> Bool {
  more.tests == fewer.tests + 1
    and more.observations == fewer.observations + @observations
    and more.ignored == fewer.ignored + @ignored
    and more.hits.size == fewer.hits.size
    and every table, hits in more.hits {
      hits.size == fewer.hits[table].size and every cell, count in hits {
        count == fewer.hits[table][cell] + (@hits.get((table, cell)) else 0)
      }
    }
}
