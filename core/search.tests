import random { Rng }
import situations { when }
import ../fixtures/plans { names, plan_of }

// Ignores any two of these points being in the same bin.
fn keep_apart(edit plan: Plan, points: [Text], bin_count: Size) {
  for at, point in points {
    for earlier in points[..at] {
      for bin in names(bin_count) { plan.ignore([when(earlier, [bin]), when(point, [bin])]) }
    }
  }
}

fn completed(plan: Plan, sketch: Sketch) -> Script? {
  Search.new(plan, sketch.size).complete(sketch, [])
}

test "a script has the sketch's bins, and the hint's where it can" {
  var plan = plan_of(3, 3)
  plan.ignore([when("0", ["2"]), when("2", ["1"])])
  expect Search.new(plan, 2).complete([[none, none, 1]], [[2, 2, 2], [1, 1, 1]]) == [[0, 2, 1]]
}

test "rules that each leave a way can leave none together" {
  var plan = plan_of(2, 2)
  plan.ignore([when("0", ["1"]), when("1", ["0"])])
  expect completed(plan, [[1, none]]) == [[1, 1]]
  plan.forbid("both", [when("0", ["1"]), when("1", ["1"])])
  expect completed(plan, [[1, none]]) is none
}

test "a dead end doesn't make it try other bins for slots that had no part in it" {
  var plan = plan_of(40, 4)
  for at in 1..35 { keep_apart(edit plan, ["{at - 1}", "{at}"], 4) }

  keep_apart(edit plan, ["35", "36", "37", "38", "39"], 4)
  expect completed(plan, blank_sketch(1, plan)) is none
}

test "it doesn't try every path through a long sequence that has no way out" {
  var plan = plan_of(1, 3)
  plan.forbid_sequence("from 0", "0", [["0"], ["2"]])
  plan.forbid_sequence("from 1", "0", [["1"], ["2"]])

  var sketch = blank_sketch(100, plan)
  sketch[99][0] = 2
  expect completed(plan, sketch) == List.filled(100, [2])
  sketch[0][0] = 0
  expect completed(plan, sketch) is none
}

test "it's still right when it has too many dead ends to remember" {
  var plan = plan_of(8, 7)
  keep_apart(edit plan, names(7), 7)
  for at in 0..7 {
    for bin in names(7) {
      if (at, bin) != (0, "6") { plan.ignore([when("{at}", [bin]), when("7", [bin])]) }
    }
  }

  // The first and last points have to share the last bin, and the rest can come in any order.
  expect completed(plan, blank_sketch(1, plan)) is some([bins])
    and bins[0] == bins[7] == 6
    and bins[1..7].sorted() == [0, 1, 2, 3, 4, 5]
}

fn some_bins(edit rng: Rng) -> List<Text> { rng.sample(names(3), rng.between(1, 2)) }

fn is_wanted(plan: Plan, sketch: Sketch, script: Script) -> Bool {
  for end, bins in script {
    for point, bin in bins {
      if sketch[end][point] is some(given) and given != bin { return false }
    }

    for rule in plan.rules {
      is_met = rule.pattern.all(
        each => each.age <= end and each.bins.has(script[end - each.age][each.point])
      )
      if is_met { return false }
    }
  }

  true
}

test "it finds a script just when trying them all would" (seed: u64) {
  var rng = random.new(seed), plan = plan_of(3, 3)
  for _ in 0..rng.below(9) {
    points = rng.sample(names(3), rng.between(2, 3))
    plan.ignore(points.map(point => when(point, some_bins(edit rng))))
    if rng.chance(0.5) {
      plan.ignore_sequence(points[0], [some_bins(edit rng), some_bins(edit rng)])
    }
  }

  var sketch = blank_sketch(2, plan)
  for _ in 0..rng.below(4) { sketch[rng.below(2)][rng.below(3)] = rng.below(3) }

  hint = List.filled_by(rng.below(4), _ => List.filled_by(3, _ => rng.below(3)))
  rows = List.filled_by(27, row => List.filled_by(3, point => row / 3.pow(point) % 3))
  if Search.new(plan, 3).complete(sketch, hint) is some(script) {
    expect script.size == 2 and script.all(row => rows.has(row)) and is_wanted(plan, sketch, script)
  } else {
    expect not rows.any(first => rows.any(second => is_wanted(plan, sketch, [first, second])))
  }
}
