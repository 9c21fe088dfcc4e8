// Times a real build's reports on plans whose rules allow few of many pairs.
import random { Rng }
import situations { Plan, Report, Run, Score, when }
import ../fixtures/plans { names, plan_of }
import ../fixtures/runs { play, readings_of, steps }
import ./helpers { check_answer, check_time, is_in_a_hole }

// A path is one test's values of a single point, or else one observation of several.
type Form = sequence | combination

// Declares every path of some length, and a rule for each bin that leaves it just its successors.
fn plan_for(form: Form, length: Size, successors: [List<Int>]) -> Plan {
  var plan = plan_of(if form is :sequence { 1 } else { length }, successors.size)
  match form {
    :sequence => plan.all_sequences("paths", "0", length)
    :combination => plan.combinations("paths", names(length))
  }

  bins = List.filled_by(successors.size, bin => bin)
  for bin, allowed in successors {
    rest = bins.filter(next => not allowed.has(next)).map(next => "{next}")
    match form {
      :sequence => plan.forbid_sequence("after {bin}", "0", [["{bin}"], rest])
      :combination => for at in 1..length {
        plan.ignore([when("{at - 1}", ["{bin}"]), when("{at}", rest)])
      }
    }
  }

  plan
}

fn timed_report(what: Str, form: Form, plan: Plan, paths: [List<Int>]) -> Report {
  var run = Run.new(plan)
  for path in paths {
    observations = match form {
      :sequence => steps("0", path.map(bin => "{bin}"))
      :combination => [readings_of(path)]
    }

    _ = play(edit run, observations)
  }

  start = Clock.monotonic()
  report = run.report()
  check_time(what, start, 10s)
  report.check()
  report
}

fn thousand_states(form: Form, score: Score) {
  successors = List.filled_by(1000, bin => [1, 7, 31, 101].map(factor => (bin * factor + 1) % 1000))
  var paths = List<List<Int>>()
  for bin, allowed in successors { paths.extend(allowed[..2].map(next => [bin, next].list())) }

  what = "1,000 states, as a {form}"
  report = timed_report(what, form, plan_for(form, 2, successors), paths)
  check_answer(what, report.score == score and report.sections.sum(each => each.holes.size) <= 63)
}

// Draws each bin's successors, and tries some share of the paths that they allow.
fn drawn_states(edit rng: Rng, form: Form, length: Size, states: Size, share: F64) {
  bins = List.filled_by(states, bin => bin)
  most = rng.between(2, states / 10 + 2)
  successors = bins.map(_ => rng.sample(bins, rng.between(1, most)))
  var paths = bins.map(bin => [bin].list())
  for at in 1..length {
    paths = paths.flat_map(path => successors[path[at - 1]].map(next => path + [next]))
  }

  tried = Set.of(paths.filter(_ => rng.chance(share)))
  what = "{tried.size} of {paths.size} paths through {states} states, as a {form}"
  report = timed_report(what, form, plan_for(form, length, successors), tried.keys())
  section = report.sections[report.sections.size - 1]
  check_answer(what, section.score == Score { met: tried.size, goals: paths.size })
  for _ in 0..200 {
    path = paths[rng.below(paths.size)]
    check_answer(what, is_in_a_hole(section, path) != tried.has(path))
  }
}

fn main() {
  var rng = random.new(1)
  for (length, states) in [(2, 700), (3, 80), (4, 25)] {
    for share in [0.02, 0.3, 0.9] {
      for form in Form.all { drawn_states(edit rng, form, length, states, share) }
    }
  }

  thousand_states(:sequence, Score { met: 2998, goals: 4882 })
  thousand_states(:combination, Score { met: 3998, goals: 5882 })
}
