// Discards tests in a real build, in a plan of a million combinations: 100,000 short ones in turn,
// and then one of a million observations.
import random
import situations { Plan, Run, Score }
import ../fixtures/plans { names, plan_of }
import ../fixtures/runs { readings_of }
import ./helpers { check_answer, check_time }

fn try_and_discard(plan: Plan, tests: Int, length: Int) {
  what = "{tests.with_noun("test")} of {length.with_noun("observation")}"
  var run = Run.new(plan), rng = random.new(1)
  start = Clock.monotonic()
  for _ in 0..tests {
    var failed = run.start_test("failed")
    for _ in 0..length {
      run.observe(edit failed, readings_of(List.filled_by(6, _ => rng.below(10))))
    }

    run.discard(edit failed)
  }

  check_time(what, start, 10s)

  report = run.report()
  is_empty = report.score == Score { met: 0, goals: 1_000_060 }
    and report.observations == 0
    and report.tests == 0
    and run.to_json() == Run.new(plan).to_json()

  check_answer(what, is_empty)
}

fn main() {
  var plan = plan_of(6, 10)
  plan.combinations("all", names(6))

  try_and_discard(plan, 100_000, 1)
  try_and_discard(plan, 1, 1_000_000)
}
