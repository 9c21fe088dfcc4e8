// Compares the package with a slow model that keeps every observation, and reads the rules straight
// from NOTES.md. The model calls nothing of the package's.
import random
import situations { Plan, Report, Run, Section, Selection, text, when }

// A small world, so that rules, goals and observations often meet. Every point has bins a, b and c.
type PointName = x | y | z
type BinName = a | b | c
type Bins = just(BinName) | but(BinName)
type Seen = absent | stray | a | b | c
type Observation = [Seen; 3]

// A step has to name a bin, a combination a point, and a sequence two steps: the plan refuses less.
type Steps = List<Bins> where 2 <= it.size <= 4
type Combination = [Bins?; 3] where it.any(bins => bins is not none)

type Rule =
  | ignore(Combination)
  | forbid(Combination)
  | ignore_sequence(PointName, Steps)
  | forbid_sequence(PointName, Steps)

type Rules = List<Rule> where it.size <= 4
type Script = List<Observation>
type SmallGoal = Int where 1 <= it <= 2

// A declaration that has goals. Each axis is a point of a combination or a step of a sequence.
data Declared { name: Text, is_sequence: Bool = false, axes: List<(PointName, List<Text>)> }

const all_bins: List<Text> = ["a", "b", "c"]

fn Bins.names(self) -> List<Text> {
  match self {
    :just(bin) => [bin.name]
    :but(bin) => all_bins.filter(name => name != bin.name)
  }
}

fn declarations() -> List<Declared> {
  x = (PointName.x, all_bins)
  y = (PointName.y, all_bins)
  z = (PointName.z, all_bins)
  [
    Declared { name: "x", axes: [x] },
    Declared { name: "y", axes: [y] },
    Declared { name: "z", axes: [z] },
    Declared { name: "zx", axes: [z, x] },
    Declared { name: "xyz", axes: [x, y, z] },
    Declared { name: "xx", is_sequence: true, axes: [x, x] },
    Declared { name: "yyy", is_sequence: true, axes: [(:y, ["b", "c"]), y, (:y, ["a", "c"])] },
  ]
}

fn real_plan(rules: Rules, goal: SmallGoal) -> Plan {
  var plan = Plan.new()
  for point in PointName.all { plan.categories(point.name, all_bins, goal) }
  plan.combinations("zx", ["z", "x"], goal)
  plan.combinations("xyz", ["x", "y", "z"], goal)
  plan.all_sequences("xx", "x", 2, goal)
  plan.sequences("yyy", "y", [["b", "c"], all_bins, ["a", "c"]], goal)
  for at, rule in rules {
    match rule {
      :ignore(combination) => plan.ignore(selections(combination))
      :forbid(combination) => plan.forbid("rule {at}", selections(combination))
      :ignore_sequence(point, steps) =>
        plan.ignore_sequence(point.name, steps.map(bins => bins.names()))
      :forbid_sequence(point, steps) =>
        plan.forbid_sequence("rule {at}", point.name, steps.map(bins => bins.names()))
    }
  }

  plan
}

fn selections(combination: Combination) -> List<Selection> {
  PointName.all.filter_map(point => when(point.name, (try combination[Int(point)]).names()))
}

fn real_run(plan: Plan, scripts: [Script]) -> Run {
  var run = Run.new(plan)
  for script in scripts {
    var player = run.start_test("script")
    for observation in script {
      given = PointName.all.filter(point => observation[Int(point)] is not :absent)
      run.observe(edit player, given.map(point => text(point.name, observation[Int(point)].name)))
    }
  }

  run
}

fn holds(observation: Observation, combination: Combination) -> Bool {
  [0, 1, 2].all(at => combination[at].map(bins => bins.names().has(observation[at].name)) else true)
}

fn without_ignored(script: Script, rules: Rules) -> Script {
  script.filter(seen => not rules.any(rule => rule is :ignore(ignored) and holds(seen, ignored)))
}

fn values_at(script: Script, point: PointName) -> List<Text> {
  script.map(seen => seen[Int(point)]).filter(seen => seen is not :absent).map(seen => seen.name)
}

fn occurrences(values: [Text], steps: [List<Text>]) -> Int {
  var found = 0
  for start in 0..=values.size - steps.size {
    if List.filled_by(steps.size, at => at).all(at => steps[at].has(values[start + at])) {
      found += 1
    }
  }

  found
}

fn times_matched(rule: Rule, script: Script) -> Int {
  match rule {
    :ignore(combination) | :forbid(combination) => script.count(seen => holds(seen, combination))
    :ignore_sequence(point, steps) | :forbid_sequence(point, steps) =>
      occurrences(values_at(script, point), steps.map(bins => bins.names()))
  }
}

fn Declared.cells(self) -> List<List<Text>> {
  var cells: List<List<Text>> = [[]]
  for (_, bins) in @axes {
    cells = cells.flat_map(cell => bins.map(bin => cell + [bin]))
  }

  cells
}

fn Declared.hits(self, cell: [Text], script: Script) -> Int {
  if @is_sequence {
    return occurrences(values_at(script, @axes[0].0), cell.map(bin => [bin]))
  }

  axes = List.filled_by(cell.size, at => at)
  script.count(seen => axes.all(at => seen[Int(@axes[at].0)].name == cell[at]))
}

// A cell has a goal if the least that a test could do to hit it meets no rule.
fn Declared.has_goal(self, cell: [Text], rules: Rules) -> Bool {
  var least = Script()
  for at, bin in cell {
    if at == 0 or @is_sequence { least.push([:absent; 3]) }
    least[least.size - 1][Int(@axes[at].0)] = Seen.from_name(bin) else panic("it's a bin")
  }

  rules.all(rule => times_matched(rule, least) == 0)
}

fn expect_section(run: Run, section: Section, declared: Declared, rules: Rules, counted: [Script]) {
  var met = 0, goals = 0
  var sizes = section.holes.map(_ => 0), untried = section.holes.map(_ => 0)
  for cell in declared.cells() {
    hits = counted.sum(script => declared.hits(cell, script))
    expect run.hits(declared.name, cell) == hits
    if not declared.has_goal(cell, rules) { continue }

    var is_in_hole = false
    for index, hole in section.holes {
      if List.filled_by(cell.size, at => at).all(at => hole.sides[at].bins.has(cell[at])) {
        is_in_hole = true
        sizes[index] += 1
        if hits == 0 { untried[index] += 1 }
      }
    }

    expect is_in_hole == (hits < section.goal)
    goals += 1
    if hits >= section.goal { met += 1 }
  }

  expect (section.name, section.score.met, section.score.goals) == (declared.name, met, goals)
  expect section.holes.map(hole => hole.size) == sizes and not sizes.has(0)
  expect section.holes.map(hole => hole.untried) == untried
  points: List<Text> = declared.axes.map(axis => axis.0.name)
  expect section.holes.all(hole => hole.sides.map(side => side.point) == points)
}

fn expect_violations(report: Report, rules: Rules, scripts: [Script]) {
  var expected = List<(Text, Int)>()
  for at, rule in rules {
    times = scripts.sum(script => times_matched(rule, script))
    if times > 0 and rule is :forbid(_) | :forbid_sequence(_, _) {
      expected.push(("rule {at}", times))
    }
  }

  expect report.violations.map(found => (found.name, found.count)) == expected
  if expected.is_empty() {
    expect report.check() succeeds
  } else {
    expect report.check() fails :forbidden(_)
  }
}

fn expect_agreement(rules: Rules, goal: SmallGoal, scripts: [Script]) {
  run = real_run(real_plan(rules, goal), scripts)
  report = run.report()
  counted = scripts.map(script => without_ignored(script, rules))
  expect report.tests == scripts.size and report.observations == scripts.flatten().size
  expect report.ignored == report.observations - counted.flatten().size
  expect report.sections.map(section => section.goal) == declarations().map(_ => goal)
  for at, declared in declarations() {
    expect_section(run, report.sections[at], declared, rules, counted)
  }

  expect_violations(report, rules, scripts)

  strays = PointName.all.map(
    point => (point.name, values_at(scripts.flatten(), point).count(value => value == "stray"))
  )
  expect report.strays.map(found => (found.name[..], found.count))
    == strays.filter(stray => stray.1 > 0)
}

test "a report agrees with the model" (rules: Rules, goal: SmallGoal, scripts: List<Script>) {
  expect_agreement(rules, goal, scripts)
}

fn random_seen(edit rng: random.Rng) -> Seen { Seen.all[rng.below(Seen.all.size)] }

// Generated scripts are short, and leave most goals unmet.
test "it agrees after long tests too" (rules: Rules, goal: SmallGoal, seed: u64) {
  var rng = random.new(seed)
  scripts = List.filled_by(3, _ => List.filled_by(rng.below(80), _ => {
    [random_seen(edit rng), random_seen(edit rng), random_seen(edit rng)]
  }))

  expect_agreement(rules, goal, scripts)
}

test "leaving out the ignored observations changes no section" (
  rules: Rules,
  scripts: List<Script>,
) {
  plan = real_plan(rules, 1)
  whole = real_run(plan, scripts).report()
  without = real_run(plan, scripts.map(script => without_ignored(script, rules))).report()
  expect whole.score == without.score and whole.sections == without.sections
}

test "shards that are saved and merged report as one run does" (
  rules: Rules,
  shards: List<List<Script>>,
) {
  plan = real_plan(rules, 2)
  var merged = Run.new(plan)
  for shard in shards {
    merged.merge(Run.from_json(plan, real_run(plan, shard).to_json()))
  }

  expect "{merged.report()}" == "{real_run(plan, shards.flatten()).report()}"
  expect merged.to_json() == real_run(plan, shards.flatten()).to_json()
}
