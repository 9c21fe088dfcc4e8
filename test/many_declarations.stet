// Times a real build as it declares plans that have a great many names.
import random { Rng }
import situations { Mistake, Plan, Run, Score, when }
import ../fixtures/plans { plan_of }
import ./helpers { check_answer, check_time }

fn combine(edit plan: Plan, indexes: [Int]) {
  points = indexes.map(index => "{index}")
  plan.combinations(points.join(" "), points)
}

fn every_pair() {
  what = "every pair of 700 switches"
  start = Clock.monotonic()
  var plan = plan_of(700, 2)
  for second in 0..700 {
    for first in 0..second { combine(edit plan, [first, second]) }
  }

  check_time(what, start, 10s)

  before = copy plan
  var refusal: Mistake? = none
  plan.combinations("0 1", ["2", "3"]) catch e { refusal = e }
  check_answer(what, refusal == :name_taken("0 1") and plan == before)
  check_answer(what, Run.new(plan).report().score == Score { met: 0, goals: 980_000 })
}

fn every_triple() {
  what = "every triple of 100 switches"
  start = Clock.monotonic()
  var plan = plan_of(100, 2)
  for third in 0..100 {
    for second in 0..third {
      for first in 0..second { combine(edit plan, [first, second, third]) }
    }
  }

  check_time(what, start, 10s)
  check_answer(what, Run.new(plan).report().score == Score { met: 0, goals: 1_293_800 })
}

type Call = categories | group | combinations | all_sequences | ignore | forbid | forbid_sequence

// Makes many calls of one kind, about drawn points of a plan that has many.
fn many_calls(edit rng: Rng, call: Call) {
  point_count = 100_000
  start = Clock.monotonic()
  var plan = plan_of(point_count, 2)
  for at in 0..200_000 {
    name = "name {at}"
    point = "{rng.between(1, point_count - 1)}"
    match call {
      :categories => plan.categories(name, ["0", "1"])
      :group => plan.group(name, point, ["0"])
      :combinations => plan.combinations(name, ["0", point])
      :all_sequences => plan.all_sequences(name, point, 2)
      :ignore => plan.ignore([when(point, ["1"])])
      :forbid => plan.forbid(name, [when(point, ["1"])])
      :forbid_sequence => plan.forbid_sequence(name, point, [["0"], ["1"]])
    }
  }

  check_time("200,000 calls of {call}", start, 10s)
}

fn main() {
  var rng = random.new(1)
  for call in Call.all { many_calls(edit rng, call) }

  every_pair()
  every_triple()
}
