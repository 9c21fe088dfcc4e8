// Compares the package with the model on one set of goals, under generated rules and tests. The
// world is small, so that rules, goals and observations often meet, and a failure shrinks well.
import random
import situations { Plan, Reading, Run, Selection, text, when }
import ../fixtures/runs { play }
import ./agreement { expect_agreement, real_plan }
import ./model { Declaration, Model }

// Every point has bins a, b and c.
type PointName = x | y | z
type BinName = a | b | c
type Bins = just(BinName) | but(BinName)
type Seen = absent | stray | a | b | c
type Observation = [Seen; 3]

// A step has to name a bin, a combination a point, and a sequence two steps: the plan refuses less.
type Steps = List<Bins> where 2 <= it.size <= 4
type Combination = [Bins?; 3] where it.any(bins => bins is not none)

type Rule =
  | ignore(Combination)
  | forbid(Combination)
  | ignore_sequence(PointName, Steps)
  | forbid_sequence(PointName, Steps)

type Rules = List<Rule> where it.size <= 4
type Script = List<Observation>
type SmallGoal = Int where 1 <= it <= 2

const all_bins: List<Text> = ["a", "b", "c"]

fn Bins.names(self) -> List<Text> {
  match self {
    :just(bin) => [bin.name]
    :but(bin) => all_bins.filter(name => name != bin.name)
  }
}

fn declarations(rules: Rules, goal: SmallGoal) -> List<Declaration> {
  var all = PointName.all.map(point => Declaration.categories(point.name, all_bins, goal))
  all.push(:combinations("zx", ["z", "x"], goal))
  all.push(:combinations("xyz", ["x", "y", "z"], goal))
  all.push(:all_sequences("xx", "x", 2, goal))
  all.push(:sequences("yyy", "y", [["b", "c"], all_bins, ["a", "c"]], goal))
  for at, rule in rules {
    all.push(match rule {
      :ignore(combination) => :ignore(selections(combination))
      :forbid(combination) => :forbid("rule {at}", selections(combination))
      :ignore_sequence(point, steps) =>
        :ignore_sequence(point.name, steps.map(bins => bins.names()))
      :forbid_sequence(point, steps) =>
        :forbid_sequence("rule {at}", point.name, steps.map(bins => bins.names()))
    })
  }

  all
}

fn selections(combination: Combination) -> List<Selection> {
  PointName.all.filter_map(point => when(point.name, (try combination[Int(point)]).names()))
}

fn readings(observation: Observation) -> List<Reading> {
  given = PointName.all.filter(point => observation[Int(point)] is not :absent)
  given.map(point => text(point.name, observation[Int(point)].name))
}

fn real_run(plan: Plan, scripts: [Script]) -> Run {
  var run = Run.new(plan)
  for script in scripts { _ = play(edit run, script.map(readings)) }

  run
}

fn compare(rules: Rules, goal: SmallGoal, scripts: [Script]) {
  slow = Model.of(declarations(rules, goal))
  run = real_run(real_plan(declarations(rules, goal)), scripts)
  sorted = scripts.map(script => script.map(seen => slow.sorted_into_bins(readings(seen))))
  expect_agreement(run, slow, sorted)
}

test "a report agrees with the model" (rules: Rules, goal: SmallGoal, scripts: List<Script>) {
  compare(rules, goal, scripts)
}

fn random_seen(edit rng: random.Rng) -> Seen { Seen.all[rng.below(Seen.all.size)] }

// Generated scripts are short, and leave most goals unmet.
test "it agrees after long tests too" (rules: Rules, goal: SmallGoal, seed: u64) {
  var rng = random.new(seed)
  scripts = List.filled_by(3, _ => List.filled_by(rng.below(80), _ => {
    [random_seen(edit rng), random_seen(edit rng), random_seen(edit rng)]
  }))

  compare(rules, goal, scripts)
}

test "leaving out the ignored observations changes no section" (
  rules: Rules,
  scripts: List<Script>,
) {
  plan = real_plan(declarations(rules, 1))
  slow = Model.of(declarations(rules, 1))
  counted = scripts.map(script => {
    script.filter(seen => not slow.ignores(slow.sorted_into_bins(readings(seen))))
  })

  whole = real_run(plan, scripts).report()
  without = real_run(plan, counted).report()
  expect whole.score == without.score and whole.sections == without.sections
}

test "shards that are saved and merged report as one run does" (
  rules: Rules,
  shards: List<List<Script>>,
) {
  plan = real_plan(declarations(rules, 2))
  var merged = Run.new(plan)
  for shard in shards {
    merged.merge(Run.from_json(plan, real_run(plan, shard).to_json()))
  }

  expect "{merged.report()}" == "{real_run(plan, shards.flatten()).report()}"
  expect merged.to_json() == real_run(plan, shards.flatten()).to_json()
}
