// Counts the observations that tests submit.
import ./advice { Advice, Limit, advice_for }
import ./counts { Count, Counts, one_more }
import ./fingerprints { fingerprint_of }
import ./history { History, Place }
import ./mistake { Mistake }
import ./outcomes { is_ignored, is_match, outcome_of }
import ./plan { Plan }
import ./readings { Reading, are_accepted, are_places_of, places_for }
import ./report { Report, report_for }
import ./saved { LoadError }
import ./shares { Share }
import ./sums { MergeError, are_in_limit, can_add, is_sum }
import ./tables { Table }

pub type Run { internal readonly plan: Plan, fingerprint: Text, internal readonly counts: Counts }
  claim @counts.fit(@plan)
  claim if fingerprint_of(@plan) returns hash { @fingerprint == hash }

  // A run keeps its plan, and nothing takes back a forbidden case.
  claim every pub method {
    identical(@plan, old @plan) and @fingerprint == old @fingerprint
  }
  claim every pub method {
    if (old @counts).has_forbidden(old @plan) { @counts.has_forbidden(@plan) }
  }

// One test of a run. Only a Test remembers earlier observations, so no sequence can span two.
pub unique type Test {
  pub readonly name: Text,
  fingerprint: Text,

  // Goals are looked for in what wasn't ignored. Forbidden sequences are too, and also in all that
  // the test saw.
  internal readonly seen: History,
  internal readonly counted: History,

  // The test keeps this, so that a run doesn't grow as tests go on.
  internal readonly share: Share = Share.new(),
  internal readonly is_discarded: Bool = false,
}

// The fingerprint is only a hash, so the shapes are what the proofs rely on.
internal fn Test.is_for(self, run: Run) -> Bool {
  @fingerprint == run.fingerprint
    and @seen.has_shape(run.plan.points.size, run.plan.depth)
    and @counted.has_shape(run.plan.points.size, run.plan.depth)
}

// The run keeps the plan as it is now, so later declarations don't reach it.
pub fn Run.new(take plan: Plan) -> Run {
  claim identical(result.plan, plan)
  claim result.counts.are_zero()
  claim not result.counts.has_forbidden(result.plan)

  Run { fingerprint: fingerprint_of(plan), counts: Counts.zero(plan), plan }
}

// A test needs no ending, and several can be under way at once.
pub fn Run.start_test(edit self, name: Str) -> Test {
  claim result.is_for(self) and result.seen.is_blank() and result.counted.is_blank()
  claim result.share.is_empty() and not result.is_discarded
  claim identical(self, Run {
    ..old self,
    counts: Counts { ..old @counts, tests: old @counts.tests + 1 },
  })

  @counts.tests = one_more(@counts.tests)
  blank = History.blank(@plan.points.size, @plan.depth)
  Test { name, fingerprint: @fingerprint, seen: blank, counted: blank }
}

// Counts values that were seen together. The points that don't apply can be left out. A forbidden
// case doesn't make this fail: it's recorded, and fails the run's report.
pub fn Run.observe(edit self, edit test: Test, readings: [Reading]) fails Mistake {
  claim if (old test).is_for(old self) { test.is_for(self) }
  claim succeeds
    == ((old test).is_for(old self) and not old test.is_discarded and are_accepted(@plan, readings))
  claim if fails { identical(self, old self) and identical(test, old test) }
  claim if succeeds {
    test.share.rose_with(old test.share, @counts, old @counts) and not test.is_discarded
  }

  claim if succeeds {
    test.seen.all.last() is some(places)
      and are_places_of(@plan, places, readings)
      and test.seen.follows(old test.seen, places)
      and has_matched(@plan, places, old test.seen.all, old test.counted.all, old @counts, @counts)
      and has_tallied(places, old @counts, @counts)
      and if is_ignored(@plan, places, old test.seen.all) {
        @counts.ignored == old @counts.ignored + 1
          and @counts.hits == old @counts.hits
          and identical(test.counted, old test.counted)
      } else {
        @counts.ignored == old @counts.ignored
          and has_hit(@plan, places, old test.counted.all, old @counts, @counts)
          and test.counted.follows(old test.counted, places)
      }
  }

  if not test.is_for(self) { fail Mistake.test_of_another_plan }
  if test.is_discarded { fail Mistake.test_discarded }
  places = places_for(@plan, readings)
  outcome = outcome_of(@plan, places, test.seen, test.counted)
  @counts.record(outcome, test.name, readings)
  test.share.record(outcome)
  if not outcome.is_ignored { test.counted.add(places) }
  test.seen.add(places)
}

// Takes back a test's hits, and ends the test. The forbidden cases and strays that it saw stay in
// the report. The run has to hold all that the test did, but can only tell if its counts are too
// low.
pub fn Run.discard(edit self, edit test: Test) fails Mistake {
  claim succeeds
    == ((old test).is_for(old self)
      and not old test.is_discarded
      and (old test.share).could_be_in(old @counts))
  claim if fails { identical(self, old self) and identical(test, old test) }
  claim if succeeds {
    test.is_discarded
      and (old test.share).is_difference(old @counts, @counts)
      and @counts.matches == old @counts.matches
      and @counts.strays == old @counts.strays
  }

  if not test.is_for(self) { fail Mistake.test_of_another_plan }
  if test.is_discarded { fail Mistake.test_discarded }
  if not test.share.could_be_in(@counts) { fail Mistake.test_not_in_run }
  test.share.take_from(edit @counts)
  test.is_discarded = true
}

// Adds another run's counts to this one's. Both plans need the same declarations, in one order.
pub fn Run.merge(edit self, other: Run) fails MergeError {
  claim if succeeds {
    is_sum(@counts, old @counts, other.counts)
  } else {
    identical(self, old self)
  }

  claim succeeds == (@plan == other.plan and can_add(old @counts, other.counts))
  claim (fails :different_plans) == (@plan != other.plan)
  claim if succeeds and other.counts.has_forbidden(other.plan) { @counts.has_forbidden(@plan) }

  if @plan != other.plan { fail :different_plans }
  @counts = sums.add(@counts, other.counts)
}

// Writes the counts, without the plan, for `from_json` to read in another process.
pub fn Run.to_json(self) -> Text {
  claim saved.is_save_of(result, @fingerprint, @counts)

  saved.encode(@fingerprint, @counts)
}

// Reads what `to_json` wrote for a run of the same plan.
pub fn Run.from_json(take plan: Plan, source: [u8]) -> Run fails LoadError {
  claim if succeeds { identical(result.plan, plan) }
  claim every counts: Counts {
    if saved.is_save_of(source, fingerprint_of(plan), counts) {
      if counts.fit(plan) and are_in_limit(counts) {
        succeeds and result.counts == counts
      } else {
        fails
      }
    }
  }

  var run = Run.new(plan)

  // Adding the counts to zeros checks that they have the plan's shape, and aren't too large.
  run.counts = sums.add(run.counts, saved.decode(run.fingerprint, source)) catch MergeError(e) {
    fail :unreadable(match e {
      :different_plans => "its counts don't fit its plan"
      :count_too_large => "{e}"
    })
  }

  run
}

// Returns the hits on one bin of a point, or on one combination or sequence. Its bins go in the
// order of the declaration's points or steps.
pub fn Run.hits(self, name: Str, bins: [Text]) -> Int fails Mistake {
  claim every index, hits in @counts.hits {
    every cell, count in hits {
      if @plan.is_location(index, cell, name, bins) { succeeds and result == count }
    }
  }

  // A name that wasn't declared is never answered with some other count.
  claim if succeeds {
    any index, hits in @counts.hits {
      any cell in 0..hits.size { @plan.is_location(index, cell, name, bins) }
    }
  }

  (table, cell) = @plan.locate(name, bins)
  @counts.hits[table][cell]
}

// Scores the run so far, and finds its holes.
pub fn Run.report(self) -> Report {
  claim result.is_true_to(@plan, @counts)

  report_for(@plan, @counts)
}

// Suggests the tests to write next, and names the goals that no such test could meet. A limit takes
// that many from the front of the list.
pub fn Run.suggest(self, limit: Limit? = none) -> Advice {
  claim result.is_true_to(@plan, @counts)
  claim if limit is none { result.hits_each_open_goal(@plan, @counts) }

  advice_for(@plan, @counts, limit)
}

// The claims above are written in terms of these definitions, which are never compiled.

// Whether an observation was counted once, and so was each of its values that's in no bin.
spec fn has_tallied(places: [Place], before: Counts, after: Counts) -> Bool {
  after.tests == before.tests
    and after.observations == before.observations + 1
    and after.strays.size == before.strays.size == places.size
    and every at, place in places {
      after.strays[at].count() == before.strays[at].count() + if place is :stray { 1 } else { 0 }
    }
}

// Whether each rule that an observation met was counted once more, and no other was.
spec fn has_matched(
  plan: Plan,
  places: [Place],
  seen: [List<Place>],
  counted: [List<Place>],
  before: Counts,
  after: Counts,
) -> Bool {
  before.fit(plan) and after.fit(plan) and every at, rule in plan.rules {
    added = if is_match(plan, rule, places, seen, counted) { 1 } else { 0 }
    after.matches[at].count() == before.matches[at].count() + added
  }
}

// Whether each cell that an observation is in got one more hit, and no other did.
spec fn has_hit(
  plan: Plan,
  places: [Place],
  earlier: [List<Place>],
  before: Counts,
  after: Counts,
) -> Bool {
  before.fit(plan) and after.fit(plan) and every at, table in plan.tables {
    is_one_more(after.hits[at], before.hits[at], table, earlier, places)
  }
}

spec fn is_one_more(
  after: [Count],
  before: [Count],
  table: Table,
  earlier: [List<Place>],
  places: [Place],
) -> Bool {
  after.size == before.size and every cell, count in before {
    after[cell] == count + if table.is_hit(cell, earlier, places) { 1 } else { 0 }
  }
}
