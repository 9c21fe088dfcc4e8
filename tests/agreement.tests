// Compares the package with the model.
import situations { Bin, Plan, Report, Run, Section }
import ./model { Declaration, Goals, Model, NamedBin, Script, indexes }

pub fn real_plan(declarations: [Declaration]) -> Plan {
  var plan = Plan.new()
  for declaration in declarations { declare(edit plan, declaration) }

  plan
}

pub fn declare(edit plan: Plan, declaration: Declaration) {
  match declaration {
    :point(name, bins, goal) => plan.point(name, bins.map(real_bin), goal)
    :categories(name, texts, goal) => plan.categories(name, texts, goal)
    :group(name, point, bins) => plan.group(name, point, bins)
    :combinations(name, points, goal) => plan.combinations(name, points, goal)
    :sequences(name, point, steps, goal) => plan.sequences(name, point, steps, goal)
    :all_sequences(name, point, length, goal) => plan.all_sequences(name, point, length, goal)
    :ignore(combination) => plan.ignore(combination)
    :forbid(name, combination) => plan.forbid(name, combination)
    :ignore_sequence(point, steps) => plan.ignore_sequence(point, steps)
    :forbid_sequence(name, point, steps) => plan.forbid_sequence(name, point, steps)
  }
}

fn real_bin(bin: NamedBin) -> Bin {
  match bin.members {
    :range(low, high) => Bin.between(bin.name, low, high)
    :texts(texts) => Bin.one_of(bin.name, texts)
    :others => Bin.otherwise(bin.name)
  }
}

// Expects a run to report what the model makes of the same tests.
pub fn expect_agreement(run: Run, model: Model, scripts: [Script]) {
  report = run.report()
  counted = scripts.map(script => script.filter(observation => not model.ignores(observation)))
  expect report.tests == scripts.size and report.observations == scripts.flatten().size
  expect report.ignored == report.observations - counted.flatten().size
  expect report.sections.map(section => (section.name, section.goal))
    == model.goals.map(goals => (goals.name, goals.goal))
  for at, goals in model.goals {
    expect_section(run, report.sections[at], model, goals, counted)
  }

  expect report.score.met == report.sections.sum(section => section.score.met)
  expect report.score.goals == report.sections.sum(section => section.score.goals)
  expect_violations(report, model, scripts)

  observations = scripts.flatten()
  strays = model.points.keys()
    .map(point => (point, observations.count(observation => observation.get(point) is some(none))))
  expect report.strays.map(found => (found.name, found.count))
    == strays.filter(stray => stray.1 > 0)
}

fn expect_section(run: Run, section: Section, model: Model, declared: Goals, counted: [Script]) {
  var met = 0, goals = 0
  var sizes = section.holes.map(_ => 0), untried = section.holes.map(_ => 0)
  for cell in declared.shape.cells() {
    only_cell = declared.shape.narrowed_to(cell)
    hits = counted.sum(script => only_cell.times_in(script))
    expect run.hits(declared.name, cell) == hits
    if not model.has_goal(declared.shape, cell) { continue }

    var is_in_hole = false
    for index, hole in section.holes {
      if indexes(cell.size).all(at => hole.sides[at].bins.has(cell[at])) {
        is_in_hole = true
        sizes[index] += 1
        if hits == 0 { untried[index] += 1 }
      }
    }

    expect is_in_hole == (hits < declared.goal)
    goals += 1
    if hits >= declared.goal { met += 1 }
  }

  expect (section.score.met, section.score.goals) == (met, goals)
  expect section.holes.map(hole => hole.size) == sizes and not sizes.has(0)
  expect section.holes.map(hole => hole.untried) == untried
  points = declared.shape.sides.map(side => side.point)
  expect section.holes.all(hole => hole.sides.map(side => side.point) == points)
}

fn expect_violations(report: Report, model: Model, scripts: [Script]) {
  var expected = List<(Text, Int)>()
  for rule in model.rules {
    times = scripts.sum(script => rule.shape.times_in(script))
    if times > 0 and rule.forbidden_as is some(name) { expected.push((name, times)) }
  }

  expect report.violations.map(found => (found.name, found.count)) == expected
  if expected.is_empty() {
    expect report.check() succeeds
  } else {
    expect report.check() fails :forbidden(_)
  }
}
