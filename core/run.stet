// Counts the observations that tests submit.
import ./conditions { Scene }
import ./counts { Counts, add_hits, add_sightings, is_one_more }
import ./mistake { Mistake }
import ./plan { Plan, Reading }
import ./report { Report, report_for }

pub type Run { internal readonly plan: Plan, internal readonly counts: Counts }
  claim @counts.fit(@plan)

  // Nothing takes back a forbidden case.
  claim every pub method {
    if (old @counts).has_forbidden(old @plan) { @counts.has_forbidden(@plan) }
  }

// One test of a run.
pub unique type Test { pub readonly name: Text }

// The run keeps the plan as it is now, so later declarations don't reach it.
pub fn Run.new(take plan: Plan) -> Run { Run { counts: Counts.zero(plan), plan } }

pub fn Run.start_test(edit self, name: Str) -> Test {
  @counts.tests += 1
  Test { name }
}

// Counts values that were seen together. The points that don't apply can be left out. A forbidden
// case doesn't make this fail: it's recorded, and fails the run's report.
pub fn Run.observe(edit self, edit test: Test, readings: [Reading]) fails Mistake {
  claim if fails { identical(self, old self) }
  claim identical(@plan, old @plan)
  claim if @plan.places_for(readings) returns places {
    succeeds and has_counted(@plan, Scene.new(places), old @counts, @counts)
  }

  claim if @plan.places_for(readings) returns places {
    every at, rule in @plan.rules {
      @counts.matches[at].count()
        == (old @counts).matches[at].count()
          + if Scene.new(places).meets(rule.pattern) { 1 } else { 0 }
    }
  }

  scene = Scene.new(@plan.places_for(readings))
  @counts.observations += 1
  strays = scene.places.map(place => place is :stray)
  add_sightings(edit @counts.strays, strays, test.name, readings)

  // This comes before the test for an ignored observation, which mustn't hide a forbidden one.
  matches = @plan.rules.map(rule => scene.meets(rule.pattern))
  add_sightings(edit @counts.matches, matches, test.name, readings)

  if @plan.ignores(scene) {
    @counts.ignored += 1
  } else {
    add_hits(edit @counts.hits, @plan.tables, scene)
  }
}

// Returns the hits on one bin of a point, or on one combination, whose bins go in declared order.
pub fn Run.hits(self, name: Str, bins: [Text]) -> Int fails Mistake {
  (table, cell) = @plan.locate(name, bins)
  @counts.hits[table][cell]
}

// Scores the run so far, and finds its holes.
pub fn Run.report(self) -> Report {
  claim result.is_true_to(@plan, @counts)

  report_for(@plan, @counts)
}

// Whether an ignored scene changed no hits, and any other added one to each cell that it's in.
spec fn has_counted(plan: Plan, scene: Scene, before: Counts, after: Counts) -> Bool {
  if any rule in plan.rules { rule.effect is :ignore and scene.meets(rule.pattern) } {
    return after.hits == before.hits
  }

  before.fit(plan) and after.fit(plan) and every at, table in plan.tables {
    is_one_more(after.hits[at], before.hits[at], table.cell_for(scene))
  }
}
