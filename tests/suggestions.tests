// Examples of what a run suggests.
import situations { Advice, Bin, Plan, Run, Score, Value, number, text, when }
import ../fixtures/plans { all_pairs, pairs_of_twenty }
import ../fixtures/runs { submit }
import ../fixtures/shop { readme_plan, readme_run }

// Returns the bins of each suggestion, as in "pay live, refund trial".
fn outline(advice: Advice) -> List<Text> {
  advice.suggestions.map(each => each.observations.map(step => step.bins.join(" ")).join(", "))
}

fn blocked(advice: Advice) -> List<Text> {
  advice.blocked.map(goal => "{goal.declaration}: {goal.bins.join(" ")}")
}

test "the shop's report is as README.md shows it" {
  expect "{readme_run(["USD", "EUR", "JPY"]).report()}" == """
    10 of 13 goals met (76%), by 4 observations in 3 tests

    action: 2 of 2 goals met (100%)
    currency: 3 of 3 goals met (100%)
    cart: 1 of 2 goals met (50%)
      never tried: cart is empty (1 goal)
    payments: 4 of 6 goals met (66%)
      never tried: action is refund, and currency is any foreign (2 goals)
    """
}

test "three tests finish the shop, and a limit takes the first of them" {
  var run = readme_run(["USD", "EUR", "JPY"])
  advice = run.suggest()
  expect outline(advice) == ["refund EUR filled", "refund JPY filled", "pay USD empty"]
  expect advice.suggestions.all(each => each.times == 1 and each.meets == 1)
  expect advice.suggestions.map(each => each.observations[0].readings[2])
    == [1, 1, 0].map(items => number("cart", items))
  expect advice.score == Score { met: 13, goals: 13 } and advice.blocked.is_empty()

  expect run.suggest(limit: 2).suggestions == advice.suggestions[..2]
  expect run.suggest(limit: 2).score == Score { met: 12, goals: 13 }
  expect run.suggest(limit: Int.max_value()) == advice

  submit(edit run, advice.suggestions)
  expect run.report().check(min_percent: 100) succeeds
  expect run.suggest().suggestions.is_empty() and run.suggest().score == advice.score
}

test "saving and merging change no answer, and a forbidden case doesn't stop one" {
  var run = readme_run(["JPY"])
  run.merge(Run.from_json(readme_plan(), readme_run(["USD", "EUR"]).to_json()))
  expect run.suggest() == readme_run(["USD", "EUR", "JPY"]).suggest()

  var player = run.start_test("mistake")
  run.observe(edit player, [text("action", "refund"), text("currency", "USD"), number("cart", 0)])
  expect run.report().score == Score { met: 11, goals: 13 }

  advice = run.suggest()
  expect outline(advice) == ["refund EUR filled", "refund JPY filled"]
  expect advice.score == Score { met: 13, goals: 13 }
  expect run.report().check() fails :forbidden(_)
  submit(edit run, advice.suggestions)
  expect run.report().check() fails :forbidden(_)
}

test "a bin that two rules block together is named, and stays in the score" {
  var plan = Plan.new()
  plan.categories("a", ["x", "y"])
  plan.categories("b", ["u", "v"])
  plan.combinations("both", ["a", "b"])
  plan.ignore([when("a", ["y"]), when("b", ["u"])])
  plan.forbid("y and v", [when("a", ["y"]), when("b", ["v"])])

  run = Run.new(plan)
  advice = run.suggest()
  expect outline(advice) == ["x u", "x v"] and advice.suggestions.map(each => each.meets) == [3, 2]
  expect advice.score == Score { met: 5, goals: 6 } and blocked(advice) == ["a: y"]
  expect run.report().score == Score { met: 0, goals: 6 }
}

test "a sequence takes the other bins that its steps allow, unless those can't follow each other" {
  var plan = Plan.new()
  plan.categories("action", ["pay", "refund"])
  plan.categories("mode", ["live", "trial"])
  plan.sequences("undo", "action", [["pay"], ["refund"]])
  plan.forbid("trial payment", [when("action", ["pay"]), when("mode", ["trial"])])
  plan.ignore([when("action", ["refund"]), when("mode", ["live"])])
  advice = Run.new(plan).suggest()
  expect outline(advice) == ["pay live, refund trial"]
    and advice.score == Score { met: 5, goals: 5 }

  plan.forbid_sequence("back to trial", "mode", [["live"], ["trial"]])
  stricter = Run.new(plan).suggest()
  expect stricter.score == Score { met: 4, goals: 5 } and blocked(stricter) == ["undo: pay refund"]
}

test "a high goal repeats a suggestion, and doesn't lengthen the list" {
  goal = each(1_000_000, Int.max_value())
  var plan = Plan.new()
  plan.categories("side", ["heads", "tails"], goal)
  var run = Run.new(plan), player = run.start_test("tosses")
  for _ in 0..3 { run.observe(edit player, [text("side", "heads")]) }

  advice = run.suggest()
  expect outline(advice) == ["heads", "tails"]
  expect advice.suggestions.map(each => (each.times, each.meets)) == [(goal - 3, 1), (goal, 1)]
}

fn values_for(bins: [Bin]) -> List<Value> {
  var plan = Plan.new()
  plan.point("p", bins + [Bin.otherwise("rest")])
  Run.new(plan).suggest().suggestions.map(each => each.observations[0].readings[0].value)
}

test "each kind of bin is given a value that's in it" {
  ranges = [Bin.at_most("low", -2), Bin.between("middle", -1, 5), Bin.at_least("high", 10)]
  expect values_for(ranges) == [:number(-2), :number(0), :number(10), :number(6)]
  expect values_for([Bin.one_of("euro", ["euro", "EUR"])]) == [:text("euro"), :text("other")]
}

test "a plan with no points has nothing to suggest" {
  advice = Run.new(Plan.new()).suggest()
  expect advice.suggestions.is_empty()
    and advice.blocked.is_empty()
    and advice.score.percent() == 100
}

test "every pair of six points takes few tests" {
  var run = Run.new(all_pairs([3, 5, 3, 4, 3, 3]))
  advice = run.suggest()
  expect advice.suggestions.size <= 26 and advice.score == Score { met: 203, goals: 203 }
  submit(edit run, advice.suggestions)
  expect run.report().score == advice.score
}

test "every pair of twenty points takes few tests, though one bin is blocked from far away" {
  var run = Run.new(pairs_of_twenty())
  advice = run.suggest()
  expect advice.suggestions.size <= 280 and advice.score == Score { met: 19_008, goals: 19_181 }
  expect advice.blocked.size == 173 and blocked(advice)[0] == "p1: 0"
  expect advice.blocked[1..].all(
    goal => goal.declaration.starts_with("p1 ") and goal.bins[0] == "0"
  )
  submit(edit run, advice.suggestions)
  expect run.report().score == advice.score and run.report().ignored == 0
  expect run.report().check() succeeds
}

test "printed advice has the promise first, and then each test" {
  expect "{readme_run(["USD", "EUR", "JPY"]).suggest()}" == """
    13 of 13 goals met (100%), after 3 suggestions

    Run 1 time, to meet 1 goal:
      action is refund, and currency is EUR, and cart is filled (1)
    Run 1 time, to meet 1 goal:
      action is refund, and currency is JPY, and cart is filled (1)
    Run 1 time, to meet 1 goal:
      action is pay, and currency is USD, and cart is empty (0)
    """

  expect "{Run.new(Plan.new()).suggest()}" == "0 of 0 goals met (100%), after 0 suggestions"
}

test "printed advice names each blocked goal, and quotes a name that could be misread" {
  var plan = Plan.new()
  plan.point("paid by", [Bin.one_of("cash or card", ["visa"]), Bin.otherwise("")], goal: 2000)
  plan.categories("is new", ["yes"])
  plan.categories("tip", ["none"])
  plan.combinations("who and how", ["is new", "paid by"])
  plan.sequences("pairs", "paid by", [["cash or card"], ["cash or card", ""]])
  plan.ignore([when("paid by", [""]), when("tip", ["none"])])
  expect "{Run.new(plan).suggest()}" == """
    5 of 8 goals met (62%), after 1 suggestion

    Run 1,000 times, to meet 5 goals:
      paid by is "cash or card" ("visa"), and "is new" is yes, and tip is none
      then paid by is "cash or card" ("visa"), and "is new" is yes, and tip is none

    Blocked by what's ignored or forbidden:
      paid by: paid by is ""
      "who and how": "is new" is yes, and paid by is ""
      pairs: paid by is "cash or card", then ""
    """
}

test "a bin that's hard to rule out isn't ruled out again for each of its thousands of goals" {
  var plan = all_pairs([5, 5, 5, 5, 5, 5, 200, 200])

  // Six points can't each have their own one of five bins, so no observation is clear.
  for later in 1..=6 {
    for earlier in 1..later {
      for bin in 0..5 {
        plan.ignore([when("p{earlier}", ["{bin}"]), when("p{later}", ["{bin}"])])
      }
    }
  }

  advice = Run.new(plan).suggest()
  expect advice.suggestions.is_empty() and advice.blocked.size == advice.score.goals > 40_000
}
