// Its one point has three bins, and the sequence of the first and then the second is a goal too.
fn plan_with(goal: Int) -> Plan {
  var plan = Plan.new()
  plan.categories("p", ["a", "b", "c"], goal)
  plan.sequences("pair", "p", [["a"], ["b"]])
  plan
}

test "the script that does most comes first, and one that's left with nothing to do is dropped" {
  scripts: List<Script> = [[[0]], [[2]], [[0], [1]]]
  expect ranked(plan_with(1), [[0, 0, 0], [0]], [[true, true, true], [true]], scripts)
    == [Pick { script: [[0], [1]], times: 1, meets: 3 }, Pick { script: [[2]], times: 1, meets: 1 }]
}

test "a script is run just often enough for the goal that it's slowest to meet" {
  open: List<List<Bool>> = [[true, false, true], [false]]
  script: Script = [[0], [0], [2]]
  expect ranked(plan_with(10), [[1, 10, 8], [1]], open, [script])
    == [Pick { script, times: 5, meets: 2 }]
  expect ranked(plan_with(10), [[1, 10, 4], [1]], open, [script])
    == [Pick { script, times: 6, meets: 2 }]
}

test "a pick keeps all of a sequence, and loses the steps at its ends that do nothing" {
  open: List<List<Bool>> = [[false, false, false], [true]]
  expect ranked(plan_with(1), [[1, 1, 1], [0]], open, [[[2], [0], [1], [2]]])
    == [Pick { script: [[0], [1]], times: 1, meets: 1 }]
}
