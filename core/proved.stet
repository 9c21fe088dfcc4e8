// Rules about several calls. Each function makes the calls that a user would, and is only here for
// its claims.
import ./advice { Limit, Observation, Suggestion }
import ./conditions { is_met }
import ./counts { Counts }
import ./history { Place, place_in }
import ./plan { Plan, Selection }
import ./points { Point, Value }
import ./readings { Reading, are_accepted }
import ./report { Report }
import ./run { Run, Test }
import ./scripts { Script, are_seen, is_clear, is_judged_as_observed, is_seen }
import ./shares { Share }
import ./sums { can_add, is_sum }

// A test that observes a forbidden combination is reported, whatever it observes before and after,
// and whatever the plan ignores.
pub fn forbid_and_observe(
  plan: Plan,
  name: Str,
  combination: [Selection],
  script: [List<Reading>],
) -> Report {
  claim if succeeds and any readings in script { has_combination(plan, readings, combination) } {
    any found in result.violations { found.name == name }
  }

  var strict = copy plan
  strict.forbid(name, combination)
  spec rule = plan.rules.size

  var run = Run.new(strict), player = run.start_test("any")
  for at, readings in script {
    invariant if any earlier in script[..at] { has_combination(plan, earlier, combination) } {
      run.counts.matches[rule].count() > 0
    }

    spec before = player.seen.all
    run.observe(edit player, readings)
    prove if has_combination(plan, readings, combination) {
      is_met(run.plan.rules[rule].pattern, before, player.seen.all[before.size])
    }
  }

  run.report()
}

// So is a test that goes through a forbidden sequence, however long that is.
pub fn forbid_sequence_and_observe(
  plan: Plan,
  name: Str,
  index: Int,
  steps: [List<Text>],
  script: [List<Reading>],
) -> Report {
  require 0 <= index < plan.points.size
  spec point = plan.points[index]
  claim if succeeds
      and any end in 0..=script.size { ends_with(point, values_of(point, script[..end]), steps) } {
    any found in result.violations { found.name == name }
  }

  var strict = copy plan
  strict.forbid_sequence(name, plan.points[index].name, steps)
  spec declared = strict
  spec rule = plan.rules.size

  var run = Run.new(strict), player = run.start_test("any")
  for at, readings in script {
    invariant identical(run.plan, declared)
    invariant recalls(player.seen.all, index, point, values_of(point, script[..at]))
    invariant if any end in 0..=at { ends_with(point, values_of(point, script[..end]), steps) } {
      run.counts.matches[rule].count() > 0
    }

    spec before = player.seen.all
    run.observe(edit player, readings)
    prove recalls(player.seen.all, index, point, values_of(point, script[..at + 1]))

    // Either this observation completes the sequence, or it leaves the point out and an earlier one
    // did.
    spec places = player.seen.all[before.size]
    spec values = values_of(point, script[..at + 1])
    prove if places[index] is :absent { values == values_of(point, script[..at]) }
    prove if places[index] is not :absent and ends_with(point, values, steps) {
      is_met(run.plan.rules[rule].pattern, before, places)
    }

    prove if ends_with(point, values_of(point, script[..at + 1]), steps) {
      run.counts.matches[rule].count() > 0
    }
  }

  run.report()
}

// An observation that adds a hit to anything that I forbade fails the run, whatever its test
// observed before.
pub fn observe_and_report(edit run: Run, edit player: Test, readings: [Reading]) -> Report {
  claim if succeeds and has_forbidden_hit(run.plan, run.counts, old run.counts) {
    result.check() fails :forbidden(_)
  }

  run.observe(edit player, readings)
  spec earlier = (old player).counted.all
  spec places = player.seen.all[player.seen.all.size - 1]
  prove every table in run.plan.tables {
    every cell in 0..table.grid.size {
      every rule in run.plan.rules {
        if table.is_hit(cell, earlier, places) and table.lies_within(cell, rule.pattern, 0) {
          is_met(rule.pattern, earlier, places)
        }
      }
    }
  }

  prove if has_forbidden_hit(run.plan, run.counts, old run.counts) {
    run.counts.has_forbidden(run.plan)
  }

  run.report()
}

// Saving a run, loading it and merging it in is as good as merging the run itself.
pub fn merge_through_json(edit total: Run, shard: Run) {
  claim if total.plan == shard.plan and can_add(old total.counts, shard.counts) {
    succeeds and is_sum(total.counts, old total.counts, shard.counts)
  }

  // Whatever the counts are, a forbidden case never gets lost on the way without a failure.
  claim if succeeds and total.plan == shard.plan and shard.counts.has_forbidden(shard.plan) {
    total.counts.has_forbidden(total.plan)
  }

  total.merge(Run.from_json(total.plan, shard.to_json()))
}

// One observation, by the test that will be discarded or by the one that's kept.
pub data Turn { is_kept: Bool, readings: List<Reading> }

// Two tests take turns in a run, and one is discarded. That's never refused, and leaves the counts
// of a second run, which only the other test was in.
pub fn discard_one_of_two(start: Run, turns: [Turn]) -> (Run, Run) {
  claim if is_sound(start.counts)
      and every turn in turns { are_accepted(start.plan, turn.readings) } {
    succeeds
  }

  claim if succeeds { count_alike(result.0.counts, result.1.counts) }

  var run = copy start, failed = run.start_test("failed"), kept = run.start_test("kept")
  var alone = copy start, twin = alone.start_test("kept")
  for turn in turns {
    invariant identical(run.plan, start.plan) and identical(alone.plan, start.plan)
    invariant failed.is_for(run) and not failed.is_discarded and are_twins(run, kept, alone, twin)
    invariant failed.share.is_difference(run.counts, alone.counts)
    invariant if is_sound(start.counts) {
      is_sound(alone.counts) and failed.share.could_be_in(run.counts)
    }

    if turn.is_kept {
      observe_in_both(edit run, edit kept, edit alone, edit twin, turn.readings)
    } else {
      run.observe(edit failed, turn.readings)
    }
  }

  run.discard(edit failed)
  (run, alone)
}

// What a test adds to a run doesn't depend on what other tests have added.
fn observe_in_both(
  edit run: Run,
  edit kept: Test,
  edit alone: Run,
  edit twin: Test,
  readings: [Reading],
) {
  proved require are_twins(run, kept, alone, twin)
  claim succeeds == are_accepted(run.plan, readings)
  claim if succeeds { are_twins(run, kept, alone, twin) }
  claim every share: Share {
    if succeeds and share.is_difference(old run.counts, old alone.counts) {
      share.is_difference(run.counts, alone.counts)
    }
  }

  claim every share: Share {
    if succeeds and share.could_be_in(old run.counts) { share.could_be_in(run.counts) }
  }

  run.observe(edit kept, readings)
  alone.observe(edit twin, readings)
  prove kept.seen.all.last() == twin.seen.all.last()
}

// A test can be discarded in a run that its own was saved, loaded and merged into.
pub fn merge_and_discard(edit total: Run, shard: Run, edit failed: Test) {
  proved require failed.is_for(shard) and not failed.is_discarded
  proved require failed.share.could_be_in(shard.counts)
  claim if total.plan == shard.plan
      and is_sound(old total.counts)
      and can_add(old total.counts, shard.counts) {
    succeeds
  }

  merge_through_json(edit total, shard)
  total.discard(edit failed)
}

// If I submit the suggestions as given, none is refused, and none is ignored, forbidden or a stray.
pub fn follow_advice(edit run: Run, limit: Limit?) {
  claim succeeds and has_no_new_findings(run.counts, old run.counts)

  advice = run.suggest(limit)
  for suggestion in advice.suggestions {
    for _ in 0..suggestion.times { submit(edit run, suggestion) }
  }
}

fn submit(edit run: Run, suggestion: Suggestion) {
  proved require any script: Script {
    suggestion.spells(script, run.plan.points) and is_clear(run.plan, script)
  }

  claim succeeds
    and has_no_new_findings(run.counts, old run.counts)
    and identical(run.plan, old run.plan)

  var player = run.start_test("suggested")
  for step, observation in suggestion.observations {
    invariant player.is_for(run) and not player.is_discarded and player.seen.all.size == step
    invariant every script: Script {
      if suggestion.spells(script, run.plan.points) and is_clear(run.plan, script) {
        are_seen(player.seen.all, script)
      }
    }

    submit_step(edit run, edit player, observation)
  }
}

fn submit_step(edit run: Run, edit player: Test, observation: Observation) {
  proved require player.is_for(run) and not player.is_discarded
  proved require player.counted.all == player.seen.all
  spec earlier = (old player).seen.all
  claim player.is_for(run) and not player.is_discarded and identical(run.plan, old run.plan)
  claim every script: Script {
    if is_next(observation, script, earlier, run.plan) {
      succeeds
        and has_no_new_findings(run.counts, old run.counts)
        and player.seen.all.size == earlier.size + 1
        and are_seen(player.seen.all, script)
        and player.counted.all == player.seen.all
    }
  }

  run.observe(edit player, observation.readings)
  spec places = player.seen.all[earlier.size]
  prove every script: Script {
    if is_next(observation, script, earlier, run.plan) {
      is_seen(places, script[earlier.size])
        and every rule in run.plan.rules { not is_met(rule.pattern, earlier, places) }
    }
  } by {
    if is_next(observation, script, earlier, run.plan) {
      is_judged_as_observed(run.plan, script, earlier, places)
    }
  }
}

// The claims above are written in terms of these definitions, which are never compiled.

// Whether each selection has a reading that's in one of its bins.
spec fn has_combination(plan: Plan, readings: [Reading], combination: [Selection]) -> Bool {
  every selection in combination {
    any reading in readings {
      reading.point == selection.point and any point in plan.points {
        point.name == selection.point and is_in(point, reading.value, selection.bins)
      }
    }
  }
}

// Returns the values that a test gave for one point, oldest first.
spec fn values_of(point: Point, script: [List<Reading>]) -> [Value] {
  newest = script.last() else return []
  older = values_of(point, script[..script.size - 1])
  reading = newest.first_where(each => each.point == point.name) else return older
  older + [reading.value]
}

spec fn ends_with(point: Point, values: [Value], steps: [List<Text>]) -> Bool {
  steps.size <= values.size
    and every at, step in steps { is_in(point, values[values.size - steps.size + at], step) }
}

// Whether looking back through a test's observations finds the bins of these values.
spec fn recalls(observations: [List<Place>], index: Int, point: Point, values: [Value]) -> Bool {
  every at, value in values {
    if point.bin_for(value) is some(bin) {
      place_in(observations, index, values.size - at) == :bin(bin)
    }
  }
}

// Whether a value is in a bin that one of some names stands for.
spec fn is_in(point: Point, value: Value, names: [Text]) -> Bool {
  point.bin_for(value) is some(bin) and any name in names { point.goes_by(bin, name) }
}

// Whether a count rose for a cell that is a forbidden case, or ends with one.
spec fn has_forbidden_hit(plan: Plan, after: Counts, before: Counts) -> Bool {
  after.fit(plan) and before.fit(plan) and any at, table in plan.tables {
    any cell, count in after.hits[at] {
      count > before.hits[at][cell] and any rule in plan.rules {
        rule.effect is :forbid(_) and table.lies_within(cell, rule.pattern, 0)
      }
    }
  }
}

// Whether two tests are under way in runs of one plan, and have observed the same.
spec fn are_twins(run: Run, test: Test, other_run: Run, other: Test) -> Bool {
  identical(run.plan, other_run.plan)
    and test.is_for(run)
    and not test.is_discarded
    and other.is_for(other_run)
    and not other.is_discarded
    and test.seen.all == other.seen.all
    and test.counted.all == other.counted.all
}

// Only a saved run that was altered could have ignored more than it observed.
spec fn is_sound(counts: Counts) -> Bool { counts.ignored <= counts.observations }

// Whether two runs differ at most in the rules that were met and the values that were in no bin.
spec fn count_alike(a: Counts, b: Counts) -> Bool {
  a.hits == b.hits
    and a.tests == b.tests
    and a.observations == b.observations
    and a.ignored == b.ignored
}

// Whether nothing more was ignored, met a rule or was in no bin.
spec fn has_no_new_findings(after: Counts, before: Counts) -> Bool {
  after.ignored == before.ignored
    and after.matches.size == before.matches.size
    and after.strays.size == before.strays.size
    and (every at, sightings in after.matches { sightings.count() == before.matches[at].count() })
    and every at, sightings in after.strays { sightings.count() == before.strays[at].count() }
}

// Whether an observation is the next step of a clear script that a test has followed so far.
spec fn is_next(
  observation: Observation,
  script: Script,
  earlier: [List<Place>],
  plan: Plan,
) -> Bool {
  is_clear(plan, script)
    and earlier.size < script.size
    and are_seen(earlier, script)
    and observation.spells(script[earlier.size], plan.points)
}
