// Follows a run's suggestions on drawn plans, and judges them by the model and by real reports.
import random { Rng }
import situations { Advice, Reading, Run, Suggestion, Value }
import ../fixtures/runs { observations_of, play, submit }
import ./agreement { expect_agreement, real_plan }
import ./draws
import ./model { Declaration, Model, NamedBin, Script }

// A run, and all that the model knows of it.
type Trial { model: Model, run: Run, scripts: List<Script> = [] }

fn drawn_trial(edit rng: Rng, declarations: [Declaration]) -> Trial {
  var trial = Trial { model: Model.of(declarations), run: Run.new(real_plan(declarations)) }
  for _ in 0..rng.below(3) {
    trial.add_test(List.filled_by(rng.below(12), _ => draws.readings(edit rng, trial.model)))
  }

  trial
}

fn Trial.add_test(edit self, observations: [List<Reading>]) {
  _ = play(edit @run, observations)
  @scripts.push(observations.map(readings => @model.sorted_into_bins(readings)))
}

// Lists the unmet goals in the plan's order, each by its declaration's index and its bins.
fn Trial.unmet(self) -> List<(Int, List<Text>)> {
  var unmet = List<(Int, List<Text>)>()
  for at, goals in @model.goals {
    for bins in goals.shape.cells() {
      if @run.hits(goals.name, bins) < goals.goal and @model.has_goal(goals.shape, bins) {
        unmet.push((at, bins))
      }
    }
  }

  unmet
}

fn Trial.follow(edit self, advice: Advice) {
  before = @run.report()
  var unmet = @unmet()
  for suggestion in advice.suggestions {
    expect_sound(suggestion, @model)
    left_before = unmet.size
    for _ in 0..suggestion.times {
      // Even before the last time, there's more for it to meet.
      expect left_before - unmet.size < suggestion.meets
      @add_test(observations_of(suggestion))
      unmet.retain(((at, bins)) => @run.hits(@model.goals[at].name, bins) < @model.goals[at].goal)
    }

    expect left_before - unmet.size == suggestion.meets
  }

  after = @run.report()
  expect after.score == advice.score and after.ignored == before.ignored
  expect after.violations == before.violations and after.strays == before.strays
  expect advice.suggestions.map(suggestion => -suggestion.meets).is_sorted()
  expect advice.blocked.map(goal => (goal.declaration, goal.bins))
    == unmet.map(((at, bins)) => (@model.goals[at].name, bins))
}

fn expect_sound(suggestion: Suggestion, model: Model) {
  lengths =
    model.goals.map(goals => if goals.shape.is_sequence { goals.shape.sides.size } else { 1 })
  expect lengths.any(length => 1 <= suggestion.observations.size <= length)
  expect suggestion.meets >= 1
  expect model.is_clear(suggestion.observations.map(each => model.sorted_into_bins(each.readings)))
  for observation in suggestion.observations {
    expect observation.readings.map(reading => reading.point) == model.points.keys()
    expect model.sorted_into_bins(observation.readings).values()
      == observation.bins.map(bin => some(bin))
    for at, reading in observation.readings {
      expect is_expected(reading.value, observation.bins[at], model.points[reading.point])
    }
  }
}

// Drawn ranges always leave a number free.
fn is_expected(value: Value, name: Text, bins: [NamedBin]) -> Bool {
  bin = bins.first_where(each => each.name == name) else return false
  match bin.members {
    :range(low, high) => value == :number(if low > 0 { low } else if high < 0 { high } else { 0 })
    :texts(texts) => value == :text(texts[0])
    :others => (value is :text(_)) == bins.any(each => each.members is :texts(_))
  }
}

test "suggestions keep their promise, and leave just the blocked goals unmet" (seed: u64) {
  var rng = random.new(seed), trial = drawn_trial(edit rng, draws.declarations(edit rng))
  trial.follow(trial.run.suggest())
}

test "under tangled rules they do too, and no test at all could hit a blocked goal" (seed: u64) {
  var rng = random.new(seed), trial = drawn_trial(edit rng, draws.tangled_declarations(edit rng))
  trial.follow(trial.run.suggest())
  expect_agreement(trial.run, trial.model, trial.scripts)
  for (at, bins) in trial.unmet() {
    expect trial.model.is_blocked(trial.model.goals[at].shape, bins)
  }
}

test "a limit takes the front of the list, and changes only the promise" (seed: u64) {
  var rng = random.new(seed), trial = drawn_trial(edit rng, draws.tangled_declarations(edit rng))
  full = trial.run.suggest()
  limit = rng.between(1, full.suggestions.size + 2)
  front = trial.run.suggest(limit)
  expect front.suggestions == full.suggestions.first_items(limit) and front.blocked == full.blocked
  submit(edit trial.run, front.suggestions)
  expect trial.run.report().score == front.score
}

test "the order of merges, and a trip through JSON, change no answer" (seed: u64) {
  var rng = random.new(seed)
  declarations = draws.tangled_declarations(edit rng)
  var first = drawn_trial(edit rng, declarations).run
  var second = drawn_trial(edit rng, declarations).run
  loaded = Run.from_json(real_plan(declarations), first.to_json())
  first.merge(second)
  second.merge(loaded)
  expect first.suggest() == second.suggest()
}
