// Times a real build's suggestions for a large set of combinations, and then with more beside it.
import situations { Advice, Plan, Run, Score }
import ./helpers { check_answer, check_time, names, plan_of }

// What's added about doubles the work, so it mustn't take many times as long.
fn timed_advice(what: Str, one_set: Plan, with_more: Plan) -> Advice {
  start = Clock.monotonic()
  check_answer(what, Run.new(one_set).suggest().score.percent() == 100)

  halfway = Clock.monotonic()
  advice = Run.new(with_more).suggest()
  check_time(what, halfway, (halfway - start) * 15 + 2s)
  advice
}

// A suggestion can serve both sets, so it takes no more of them than the first set does.
fn two_sets(points: Size, bins: Size, first: [Text], second: [Text]) {
  var one_set = plan_of(points, bins)
  one_set.combinations("first", first)
  var both = copy one_set
  both.combinations("second", second)

  what = "{first.join(" ")} and {second.join(" ")}, of {bins} bins"
  advice = timed_advice(what, one_set, both)
  goals = points * bins + bins.pow(first.size) + bins.pow(second.size)
  is_right = advice.score == Score { met: goals, goals }
    and advice.blocked.is_empty()
    and advice.suggestions.size == bins.pow(first.size)

  check_answer(what, is_right)
}

fn main() {
  two_sets(34, 2, names(17), names(34)[17..])
  two_sets(11, 10, names(6), names(1) + names(11)[6..])
}
