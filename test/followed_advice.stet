// Asks a real build what to test next in two large plans, and then does as it says.
import situations { Advice, Run, Score }
import ../fixtures/plans { names, pairs_of_twenty, plan_of }
import ../fixtures/runs { submit }
import ./helpers { check_answer, check_time }

fn follow(edit run: Run, advice: Advice, most: Int, expected: Score) {
  submit(edit run, advice.suggestions)
  report = run.report()
  report.check()
  is_right = advice.suggestions.size <= most
    and advice.score == report.score == expected
    and advice.blocked.size == expected.goals - expected.met
    and report.ignored == 0

  what = "{advice.suggestions.size} suggestions promised {advice.score}, and gave {report.score}"
  check_answer(what, is_right)
  Console.print(what)
}

fn every_pair_of_twenty() {
  var run = Run.new(pairs_of_twenty())
  start = Clock.monotonic()
  advice = run.suggest()
  check_time("every pair of 20 points", start, 10s)
  follow(edit run, advice, 280, Score { met: 19_008, goals: 19_181 })
}

fn all_of_five() {
  var plan = plan_of(5, 10)
  plan.combinations("all", names(5), goal: 2)
  plan.all_sequences("triples", "0", 3)
  var run = Run.new(plan)
  advice = run.suggest()

  // Three of the 100,000 combinations fit in a test, and at worst each triple needs one more.
  follow(edit run, advice, 33_334 + 1000, Score { met: 101_050, goals: 101_050 })
}

fn main() {
  every_pair_of_twenty()
  all_of_five()
}
