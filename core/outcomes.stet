// Works out what one observation counts as. The run and the test then each record that.
import ./conditions { Scene, is_met }
import ./history { History, Place }
import ./lists { is_rising }
import ./plan { Plan }
import ./rules { Rule, is_ignored_by }
import ./tables { Table }

pub type Outcome {
  pub readonly is_ignored: Bool,

  // The cells that it hit, each after the index of its table.
  pub readonly hits: List<(Int, Int)>,

  // The indexes of the rules that it met, and of the points whose value was in no bin.
  pub readonly matches: List<Int>,
  pub readonly strays: List<Int>,
}
  // Nothing is listed twice, so nothing is counted twice.
  claim @hits.all_distinct(hit => hit.0) and is_rising(@matches) and is_rising(@strays)

// The histories are of all that the test observed earlier, and of the part that wasn't ignored.
pub fn outcome_of(plan: Plan, places: [Place], seen: History, counted: History) -> Outcome {
  proved require places.size == plan.points.size
  proved require seen.has_shape(plan.points.size, plan.depth)
  proved require counted.has_shape(plan.points.size, plan.depth)
  claim result.fits(plan)
  claim result.is_ignored == is_ignored(plan, places, seen.all)
  claim every at, place in places { result.strays.has(at) == (place is :stray) }
  claim every at, rule in plan.rules {
    result.matches.has(at) == is_match(plan, rule, places, seen.all, counted.all)
  }

  claim every at, table in plan.tables {
    every cell in 0..table.grid.size {
      result.hits.has((at, cell))
        == (not result.is_ignored and table.is_hit(cell, counted.all, places))
    }
  }

  among_all = Scene { places, earlier: seen }
  among_counted = Scene { places, earlier: counted }
  ignored = is_ignored_by(plan.rules, among_all)
  var matches = List<Int>()
  for at, rule in plan.rules {
    if is_met_either_way(rule, among_all, among_counted, ignored) { matches.push(at) }
  }

  hits = if ignored { [] } else { cells_hit(plan.tables, among_counted) }
  Outcome { is_ignored: ignored, hits, matches, strays: strays_in(places) }
}

// Every rule is looked for among all that a test observed. A forbidden sequence is also looked for
// among just the observations that count, so that an ignored one can't hide it, whether as a step
// or by coming between two.
fn is_met_either_way(rule: Rule, among_all: Scene, among_counted: Scene, ignored: Bool) -> Bool {
  among_all.meets(rule.pattern)
    or (rule.effect is :forbid(_) and not ignored and among_counted.meets(rule.pattern))
}

fn cells_hit(tables: [Table], scene: Scene) -> List<(Int, Int)> {
  proved require every table in tables { scene.remembers(table.axes) }
  claim result.all_distinct(hit => hit.0) and are_cells(result, tables)
  claim every at, table in tables {
    every cell in 0..table.grid.size {
      result.has((at, cell)) == table.is_hit(cell, scene.earlier.all, scene.places)
    }
  }

  var hits = List<(Int, Int)>()
  hits.reserve(tables.size)
  for at, table in tables {
    if table.cell_for(scene) is some(cell) { hits.push((at, cell)) }
  }

  hits
}

fn strays_in(places: [Place]) -> List<Int> {
  var strays = List<Int>()
  for at, place in places {
    if place is :stray { strays.push(at) }
  }

  strays
}

// The claims above are written in terms of these definitions, which are never compiled.

// Whether an outcome lists only cells, rules and points that a plan has.
pub spec fn Outcome.fits(self, plan: Plan) -> Bool {
  are_cells(@hits, plan.tables)
    and (every at in @matches { 0 <= at < plan.rules.size })
    and every at in @strays { 0 <= at < plan.points.size }
}

spec fn are_cells(hits: [(Int, Int)], tables: [Table]) -> Bool {
  every (at, cell) in hits {
    tables.get(at) is some(table) and 0 <= cell < table.grid.size
  }
}

pub spec fn is_ignored(plan: Plan, places: [Place], earlier: [List<Place>]) -> Bool {
  any rule in plan.rules {
    rule.effect is :ignore and is_met(rule.pattern, earlier, places)
  }
}

// Whether an observation meets a rule after all that its test saw, or one that forbids after just
// what wasn't ignored.
pub spec fn is_match(
  plan: Plan,
  rule: Rule,
  places: [Place],
  seen: [List<Place>],
  counted: [List<Place>],
) -> Bool {
  is_met(rule.pattern, seen, places)
    or (rule.effect is :forbid(_)
      and not is_ignored(plan, places, seen)
      and is_met(rule.pattern, counted, places))
}
