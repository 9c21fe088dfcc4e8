// Times a real build's reports on plans whose rules allow few of many pairs.
import situations { Plan, Report, Run, Score, text, when }
import ./helpers { check_answer, check_time, hit, names, plan_of }

// A path is one test's values of a single point, or else one observation of several.
type Form = sequence | combination

// Declares every path of some length, and a rule for each bin that leaves it just its successors.
fn plan_for(form: Form, length: Size, successors: [List<Int>]) -> Plan {
  var plan = plan_of(if form is :sequence { 1 } else { length }, successors.size)
  match form {
    :sequence => plan.all_sequences("paths", "0", length)
    :combination => plan.combinations("paths", names(length))
  }

  bins = List.filled_by(successors.size, bin => bin)
  for bin, allowed in successors {
    rest = bins.filter(next => not allowed.has(next)).map(next => "{next}")
    match form {
      :sequence => plan.forbid_sequence("after {bin}", "0", [["{bin}"], rest])
      :combination => for at in 1..length {
        plan.ignore([when("{at - 1}", ["{bin}"]), when("{at}", rest)])
      }
    }
  }

  plan
}

fn timed_report(what: Str, form: Form, plan: Plan, paths: [List<Int>]) -> Report {
  var run = Run.new(plan)
  for path in paths {
    match form {
      :sequence => {
        var player = run.start_test("path")
        for bin in path { run.observe(edit player, [text("0", "{bin}")]) }
      }
      :combination => hit(edit run, path)
    }
  }

  start = Clock.monotonic()
  report = run.report()
  check_time(what, start, 10s)
  report.check()
  report
}

fn thousand_states(form: Form, score: Score) {
  successors = List.filled_by(1000, bin => [1, 7, 31, 101].map(factor => (bin * factor + 1) % 1000))
  var paths = List<List<Int>>()
  for bin, allowed in successors { paths.extend(allowed[..2].map(next => [bin, next].list())) }

  what = "1,000 states, as a {form}"
  report = timed_report(what, form, plan_for(form, 2, successors), paths)
  check_answer(what, report.score == score and report.sections.sum(each => each.holes.size) <= 63)
}

fn main() {
  thousand_states(:sequence, Score { met: 2998, goals: 4882 })
  thousand_states(:combination, Score { met: 3998, goals: 5882 })
}
