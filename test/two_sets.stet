// Times a real build's suggestions for a large set of combinations, and then with more beside it.
import random { Rng }
import situations { Advice, Plan, Run, Score }
import ../fixtures/plans { names, plan_of }
import ./helpers { check_answer, check_time }

// What's added about doubles the work, so it mustn't take many times as long.
fn timed_advice(what: Str, one_set: Plan, with_more: Plan) -> Advice {
  start = Clock.monotonic()
  check_answer(what, Run.new(one_set).suggest().score.percent() == 100)

  halfway = Clock.monotonic()
  advice = Run.new(with_more).suggest()
  check_time(what, halfway, (halfway - start) * 15 + 2s)
  advice
}

// A suggestion can serve both sets, so it takes no more of them than the first set does.
fn two_sets(points: Size, bins: Size, first: [Text], second: [Text]) {
  var one_set = plan_of(points, bins)
  one_set.combinations("first", first)
  var both = copy one_set
  both.combinations("second", second)

  what = "{first.join(" ")} and {second.join(" ")}, of {bins} bins"
  advice = timed_advice(what, one_set, both)
  goals = points * bins + bins.pow(first.size) + bins.pow(second.size)
  is_right = advice.score == Score { met: goals, goals }
    and advice.blocked.is_empty()
    and advice.suggestions.size == bins.pow(first.size)

  check_answer(what, is_right)
}

// Each set lists its points in a drawn order, and a drawn few are in both.
fn drawn_sets(edit rng: Rng, size: Size, bins: Size) {
  points = 2 * size - rng.below(3)
  order = rng.sample(names(points), points)
  two_sets(points, bins, rng.sample(order[..size], size), rng.sample(order[points - size..], size))
}

// One drawn point has to go through its bins in turn, so a test's second step can't take just any
// goal of the set.
fn drawn_cycle(edit rng: Rng, size: Size, bins: Size) {
  var one_set = plan_of(size, bins)
  one_set.combinations("all", rng.sample(names(size), size))
  var strict = copy one_set
  point = "{rng.below(size)}"
  strict.all_sequences("pairs", point, 2)
  for bin in 0..bins {
    rest = names(bins).filter(next => next != "{(bin + 1) % bins}")
    strict.forbid_sequence("after {bin}", point, [["{bin}"], rest])
  }

  what = "{size} points of {bins} bins, with a cycle on {point}"
  check_answer(what, timed_advice(what, one_set, strict).score.percent() == 100)
}

fn main() {
  var rng = random.new(1)
  for (size, bins) in [(16, 2), (10, 3), (5, 10), (3, 45)] {
    for _ in 0..2 { drawn_sets(edit rng, size, bins) }

    drawn_cycle(edit rng, size, bins)
  }

  two_sets(34, 2, names(17), names(34)[17..])
  two_sets(11, 10, names(6), names(1) + names(11)[6..])
}
