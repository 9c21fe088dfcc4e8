// Compares the package with the model.
import situations { Bin, Hole, Plan, Report, Run, Section }
import ./model { Declaration, Goals, Model, NamedBin, Script, Shape, indexes }
import ./reader

pub fn real_plan(declarations: [Declaration]) -> Plan {
  var plan = Plan.new()
  for declaration in declarations { declare(edit plan, declaration) }

  plan
}

pub fn declare(edit plan: Plan, declaration: Declaration) {
  match declaration {
    :point(name, bins, goal) => plan.point(name, bins.map(real_bin), goal)
    :categories(name, texts, goal) => plan.categories(name, texts, goal)
    :group(name, point, bins) => plan.group(name, point, bins)
    :combinations(name, points, goal) => plan.combinations(name, points, goal)
    :sequences(name, point, steps, goal) => plan.sequences(name, point, steps, goal)
    :all_sequences(name, point, length, goal) => plan.all_sequences(name, point, length, goal)
    :ignore(combination) => plan.ignore(combination)
    :forbid(name, combination) => plan.forbid(name, combination)
    :ignore_sequence(point, steps) => plan.ignore_sequence(point, steps)
    :forbid_sequence(name, point, steps) => plan.forbid_sequence(name, point, steps)
  }
}

fn real_bin(bin: NamedBin) -> Bin {
  match bin.members {
    :range(low, high) => Bin.between(bin.name, low, high)
    :texts(texts) => Bin.one_of(bin.name, texts)
    :others => Bin.otherwise(bin.name)
  }
}

// Expects a run to report what the model makes of the same tests. Those that were discarded
// leave only their forbidden cases and their strays.
pub fn expect_agreement(run: Run, model: Model, scripts: [Script], discarded: [Script] = []) {
  report = run.report()
  counted = scripts.map(script => script.filter(observation => not model.ignores(observation)))
  expect report.tests == scripts.size and report.observations == scripts.flatten().size
  expect report.ignored == report.observations - counted.flatten().size
  expect report.sections.map(section => (section.name, section.goal))
    == model.goals.map(goals => (goals.name, goals.goal))
  for at, goals in model.goals {
    expect_section(run, report.sections[at], model, goals, counted)
  }

  expect report.score.met == report.sections.sum(section => section.score.met)
  expect report.score.goals == report.sections.sum(section => section.score.goals)
  expect_violations(report, model, scripts + discarded)

  observations = (scripts + discarded).flatten()
  strays = model.points.keys()
    .map(point => (point, observations.count(observation => observation.get(point) is some(none))))
  expect report.strays.map(found => (found.name, found.count))
    == strays.filter(stray => stray.1 > 0)
}

// A bin, combination or sequence that has a goal.
data Cell { bins: List<Text>, hits: Int }

fn Cell.is_in(self, hole: Hole) -> Bool {
  indexes(@bins.size).all(at => hole.sides[at].bins.has(@bins[at]))
}

fn expect_section(run: Run, section: Section, model: Model, declared: Goals, counted: [Script]) {
  var cells = List<Cell>()
  for bins in declared.shape.cells() {
    only_cell = declared.shape.narrowed_to(bins)
    hits = counted.sum(script => only_cell.times_in(script))
    expect run.hits(declared.name, bins) == hits
    if model.has_goal(declared.shape, bins) { cells.push(Cell { bins, hits }) }
  }

  expect section.score.goals == cells.size
  expect section.score.met == cells.count(cell => cell.hits >= declared.goal)
  for cell in cells {
    expect section.holes.any(hole => cell.is_in(hole)) == (cell.hits < declared.goal)
  }

  expect_no_needless_split(section.holes, cells.filter(cell => cell.hits >= declared.goal))
  expect section.holes.map(hole => -hole.size).is_sorted()
  lines = "{section}".strip_prefix(declared.name)?.lines() else panic("its name comes first")
  expect lines.size == 1 + section.holes.size
  for at, hole in section.holes {
    expect_hole(hole, declared.shape, cells.filter(cell => cell.is_in(hole)))
    expect_words(hole, declared.shape, model)
    expect lines[1 + at] == line_for(hole, declared.goal)
  }
}

// Two holes are apart only because one with the bins of both would have a cell that met its goal.
fn expect_no_needless_split(holes: [Hole], met: [Cell]) {
  for at, hole in holes {
    for earlier in holes[..at] {
      both = indexes(hole.sides.size).map(side => earlier.sides[side].bins + hole.sides[side].bins)
      expect met.any(cell => indexes(both.size).all(side => both[side].has(cell.bins[side])))
    }
  }
}

fn expect_hole(hole: Hole, shape: Shape, inside: [Cell]) {
  expect hole.size == inside.size and hole.size > 0
  expect hole.untried == inside.count(cell => cell.hits == 0)
  expect hole.sides.map(side => side.point) == shape.sides.map(side => side.point)

  // A side lists a bin once, in declared order, and only for the sake of a goal.
  for at, side in shape.sides {
    expect hole.sides[at].bins == side.bins.filter(bin => inside.any(cell => cell.bins[at] == bin))
  }
}

fn expect_words(hole: Hole, shape: Shape, model: Model) {
  if shape.is_sequence {
    expect reader.sequence_in(hole.description, model) == hole.sides
  } else {
    expect reader.combination_in(hole.description, model).sorted_by(side => side.point[..])
      == hole.sides.sorted_by(side => side.point[..])
  }
}

fn line_for(hole: Hole, goal: Int) -> Text {
  size = hole.size.with_noun("goal")
  if hole.untried == hole.size { return "  never tried: {hole.description} ({size})" }
  "  under {goal} hits: {hole.description} ({size}, {hole.untried.with_commas()} never tried)"
}

fn expect_violations(report: Report, model: Model, scripts: [Script]) {
  var expected = List<(Text, Int)>()
  for rule in model.rules {
    times = scripts.sum(script => model.times_met(rule, script))
    if times > 0 and rule.forbidden_as is some(name) { expected.push((name, times)) }
  }

  expect report.violations.map(found => (found.name, found.count)) == expected
  if expected.is_empty() {
    expect report.check() succeeds
  } else {
    expect report.check() fails :forbidden(_)
  }
}
