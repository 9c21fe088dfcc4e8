// Times a real build as it declares plans that have a great many names.
import situations { Mistake, Plan, Run, Score }
import ./helpers { check_answer, check_time, plan_of }

fn combine(edit plan: Plan, indexes: [Int]) {
  points = indexes.map(index => "{index}")
  plan.combinations(points.join(" "), points)
}

fn every_pair() {
  what = "every pair of 700 switches"
  start = Clock.monotonic()
  var plan = plan_of(700, 2)
  for second in 0..700 {
    for first in 0..second { combine(edit plan, [first, second]) }
  }

  check_time(what, start, 10s)

  before = copy plan
  var refusal: Mistake? = none
  plan.combinations("0 1", ["2", "3"]) catch e { refusal = e }
  check_answer(what, refusal == :name_taken("0 1") and plan == before)
  check_answer(what, Run.new(plan).report().score == Score { met: 0, goals: 980_000 })
}

fn every_triple() {
  what = "every triple of 100 switches"
  start = Clock.monotonic()
  var plan = plan_of(100, 2)
  for third in 0..100 {
    for second in 0..third {
      for first in 0..second { combine(edit plan, [first, second, third]) }
    }
  }

  check_time(what, start, 10s)
  check_answer(what, Run.new(plan).report().score == Score { met: 0, goals: 1_293_800 })
}

fn main() {
  every_pair()
  every_triple()
}
