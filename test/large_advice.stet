// Asks a real build what to test next in two large plans, and then does as it says.
import situations { Plan, Run, Score }
import /fixtures/plans { pairs_of_twenty }
import /fixtures/runs { submit }

const digits: List<Text> = ["0", "1", "2", "3", "4", "5", "6", "7", "8", "9"]

data WrongAdvice { suggestions: Int, promised: Score, reached: Score }
data TooSlow { took: Duration }

// Returns how long the answer took to come.
fn follow_advice(plan: Plan, most: Int, expected: Score) -> Duration {
  var run = Run.new(plan)
  start = Clock.monotonic()
  advice = run.suggest()
  took = Clock.monotonic() - start
  submit(edit run, advice.suggestions)

  report = run.report()
  report.check()
  is_right = advice.suggestions.size <= most
    and advice.score == report.score == expected
    and advice.blocked.size == expected.goals - expected.met
    and report.ignored == 0

  if not is_right {
    fail WrongAdvice {
      suggestions: advice.suggestions.size,
      promised: advice.score,
      reached: report.score,
    }
  }

  Console.print("{advice.score}, by {advice.suggestions.size} suggestions, in {took}")
  took
}

fn all_of_five() -> Plan {
  points: List<Text> = ["a", "b", "c", "d", "e"]
  var plan = Plan.new()
  for point in points { plan.categories(point, digits) }
  plan.combinations("all", points, goal: 2)
  plan.all_sequences("triples", "a", 3)
  plan
}

fn main() {
  took = follow_advice(pairs_of_twenty(), 280, Score { met: 19_008, goals: 19_181 })
  if took > 10s { fail TooSlow { took } }

  // Three of the 100,000 combinations fit in a test, and at worst each triple needs one more.
  _ = follow_advice(all_of_five(), 33_334 + 1000, Score { met: 101_050, goals: 101_050 })
}
