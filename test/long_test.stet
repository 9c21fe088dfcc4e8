// Runs one long test through a real build, in a plan of 100,000 combinations, which it hits
// sparsely, densely, and then a million times. Each run is saved, read back and merged on the way.
import random
import situations { Run }
import ../fixtures/plans { names, plan_of }
import ../fixtures/runs { readings_of }
import ./helpers { check_answer }

fn try_run(observations: Int) {
  var plan = plan_of(5, 10)
  plan.combinations("all", names(5))
  plan.all_sequences("triples", "0", 3)

  var run = Run.new(plan), long_test = run.start_test("long")
  var rng = random.new(1), tried = Set<List<Int>>()
  for _ in 0..observations {
    bins = List.filled_by(5, _ => rng.below(10))
    run.observe(edit long_test, readings_of(bins))
    tried.add(bins)
  }

  run.merge(Run.from_json(plan, run.to_json()))
  report = run.report()
  all = report.sections[5]
  is_right = report.observations == 2 * observations
    and all.score.met == tried.size
    and all.holes.sum(hole => hole.size) >= 100_000 - tried.size

  what = "{observations} observations: {all.score}, with {all.holes.size} holes"
  check_answer(what, is_right)
  Console.print(what)
}

fn main() {
  for observations in [300, 70_000, 1_000_000] { try_run(observations) }
}
