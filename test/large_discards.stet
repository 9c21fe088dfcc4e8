// Discards tests in a real build, in a plan of a million combinations: 100,000 short ones in turn,
// and then one of a million observations.
import random
import situations { Plan, Run, Score, text }

const points: List<Text> = ["a", "b", "c", "d", "e", "f"]
const digits: List<Text> = ["0", "1", "2", "3", "4", "5", "6", "7", "8", "9"]

data NotEmpty { score: Score, observations: Int, tests: Int }
data TooSlow { took: Duration }

fn try_and_discard(plan: Plan, tests: Int, length: Int) {
  var run = Run.new(plan), rng = random.new(1)
  start = Clock.monotonic()
  for _ in 0..tests {
    var failed = run.start_test("failed")
    for _ in 0..length {
      run.observe(edit failed, points.map(point => text(point, digits[rng.below(10)])))
    }

    run.discard(edit failed)
  }

  took = Clock.monotonic() - start
  if took > 10s { fail TooSlow { took } }

  report = run.report()
  is_empty = report.score == Score { met: 0, goals: 1_000_060 }
    and report.observations == 0
    and report.tests == 0
    and run.to_json() == Run.new(plan).to_json()

  if not is_empty {
    fail NotEmpty { score: report.score, observations: report.observations, tests: report.tests }
  }

  Console.print("{tests.with_noun("test")} of {length.with_noun("observation")}: {took}")
}

fn main() {
  var plan = Plan.new()
  for point in points { plan.categories(point, digits) }
  plan.combinations("all", points)

  try_and_discard(plan, 100_000, 1)
  try_and_discard(plan, 1, 1_000_000)
}
