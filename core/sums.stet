// Adds up the counts of two runs.
import ./counts { Count, Counts, Example, Sightings }

// Sums stop well short of an Int's limit, so that a run can go on counting after any merge.
const max_sum = 1 << 62

pub type MergeError = different_plans | count_too_large

pub MergeError is Shown {
  fn text(self) -> Text {
    match self {
      :different_plans => "the runs are of different plans"
      :count_too_large => "a count would be over {max_sum.with_commas()}"
    }
  }
}

pub fn add(first: Counts, second: Counts) -> Counts fails MergeError {
  claim if succeeds { is_sum(result, first, second) }
  claim succeeds == can_add(first, second)
  claim if fails :different_plans { not have_same_shape(first, second) }

  if not have_same_shape(first, second) { fail :different_plans }
  Counts {
    tests: add_count(first.tests, second.tests),
    observations: add_count(first.observations, second.observations),
    ignored: add_count(first.ignored, second.ignored),
    hits: List.filled_by(first.hits.size, at => add_hits(first.hits[at], second.hits[at])),
    matches: add_sightings(first.matches, second.matches),
    strays: add_sightings(first.strays, second.strays),
  }
}

fn have_same_shape(first: Counts, second: Counts) -> Bool {
  first.hits.map(hits => hits.size) == second.hits.map(hits => hits.size)
    and first.matches.size == second.matches.size
    and first.strays.size == second.strays.size
}

fn add_count(first: Count, second: Count) -> Count fails MergeError {
  if first > max_sum - second { fail :count_too_large }
  first + second
}

fn add_hits(first: [Count], second: [Count]) -> List<Count> fails MergeError {
  require first.size == second.size
  claim succeeds == can_add_hits(first, second)
  claim if succeeds { are_sums(result, first, second) } else { fails :count_too_large }

  List.filled_by(first.size, cell => add_count(first[cell], second[cell]))
}

// Where both runs saw something, the first one's example is kept.
fn add_sightings(first: [Sightings], second: [Sightings]) -> List<Sightings> fails MergeError {
  require first.size == second.size
  claim succeeds == can_add_sightings(first, second)
  claim if succeeds { are_sighting_sums(result, first, second) } else { fails :count_too_large }

  List.filled_by(first.size, at => {
    times = add_count(first[at].count(), second[at].count())
    if first[at] is :seen(_, example) { Sightings.seen(times, example) } else { second[at] }
  })
}

// The claims above are written in terms of these definitions, which are never compiled.

pub spec fn is_sum(total: Counts, first: Counts, second: Counts) -> Bool {
  total.tests == first.tests + second.tests
    and total.observations == first.observations + second.observations
    and total.ignored == first.ignored + second.ignored
    and are_sighting_sums(total.matches, first.matches, second.matches)
    and are_sighting_sums(total.strays, first.strays, second.strays)
    and total.hits.size == first.hits.size == second.hits.size
    and every at, hits in total.hits { are_sums(hits, first.hits[at], second.hits[at]) }
}

spec fn are_sums(totals: [Count], first: [Count], second: [Count]) -> Bool {
  totals.size == first.size == second.size
    and every at, total in totals { total == first[at] + second[at] }
}

spec fn are_sighting_sums(totals: [Sightings], first: [Sightings], second: [Sightings]) -> Bool {
  totals.size == first.size == second.size and every at, total in totals {
    total.count() == first[at].count() + second[at].count()
      and example_of(total) == (example_of(first[at]) else example_of(second[at]))
  }
}

spec fn example_of(sightings: Sightings) -> Example? {
  if sightings is :seen(_, first) { first } else { none }
}

// Whether no sum would be over the limit that README.md gives.
pub spec fn can_add(first: Counts, second: Counts) -> Bool {
  is_in_limit(first.tests + second.tests)
    and is_in_limit(first.observations + second.observations)
    and is_in_limit(first.ignored + second.ignored)
    and can_add_sightings(first.matches, second.matches)
    and can_add_sightings(first.strays, second.strays)
    and first.hits.size == second.hits.size
    and every at, hits in first.hits { can_add_hits(hits, second.hits[at]) }
}

pub spec fn are_in_limit(counts: Counts) -> Bool {
  is_in_limit(counts.tests)
    and is_in_limit(counts.observations)
    and is_in_limit(counts.ignored)
    and (every hits in counts.hits {
      every count in hits { is_in_limit(count) }
    })
    and (every sightings in counts.matches { is_in_limit(sightings.count()) })
    and every sightings in counts.strays { is_in_limit(sightings.count()) }
}

spec fn can_add_hits(first: [Count], second: [Count]) -> Bool {
  first.size == second.size and every at, count in first { is_in_limit(count + second[at]) }
}

spec fn can_add_sightings(first: [Sightings], second: [Sightings]) -> Bool {
  first.size == second.size
    and every at, sightings in first { is_in_limit(sightings.count() + second[at].count()) }
}

spec fn is_in_limit(count: Int) -> Bool { count <= 1 << 62 }
