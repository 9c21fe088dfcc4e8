// Runs a large plan through a real build: 100,000 combinations, hit sparsely and densely, and
// then a million observations in one test. Each run is saved, read back and merged on the way.
import random
import situations { Plan, Run, text }

const points: List<Text> = ["a", "b", "c", "d", "e"]
const digits: List<Text> = ["0", "1", "2", "3", "4", "5", "6", "7", "8", "9"]

data WrongReport { observations: Int }

fn try_run(observations: Int) {
  var plan = Plan.new()
  for point in points { plan.categories(point, digits) }
  plan.combinations("all", points)
  plan.all_sequences("triples", "a", 3)

  var run = Run.new(plan), long_test = run.start_test("long")
  var rng = random.new(1), tried = Set<List<Text>>()
  for _ in 0..observations {
    values = points.map(_ => digits[rng.below(10)])
    run.observe(edit long_test, List.filled_by(points.size, at => text(points[at], values[at])))
    tried.add(values)
  }

  run.merge(Run.from_json(plan, run.to_json()))
  report = run.report()
  all = report.sections[points.size]
  is_right = report.observations == 2 * observations
    and all.score.met == tried.size
    and all.holes.sum(hole => hole.size) >= 100_000 - tried.size

  if not is_right { fail WrongReport { observations } }
  Console.print("{observations} observations: {all.score}, with {all.holes.size} holes")
}

fn main() {
  for observations in [300, 70_000, 1_000_000] { try_run(observations) }
}
