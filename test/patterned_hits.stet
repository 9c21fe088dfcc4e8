// Times a real build's reports on hits that follow a pattern, and so leave many broad holes.
import random { Rng }
import situations { Report, Run, Score }
import ../fixtures/plans { names, plan_of }
import ../fixtures/runs { play, readings_of }
import ./helpers { check_answer, check_time, is_in_a_hole }

// Combines all of some points, and hits each combination that passes a test.
fn timed_report(what: Str, points: Size, bins: Size, is_hit: fn([Int]) -> Bool) -> Report {
  var plan = plan_of(points, bins)
  plan.combinations("all", names(points))
  var run = Run.new(plan)
  for cell in 0..bins.pow(points) {
    setting = List.filled_by(points, at => cell / bins.pow(at) % bins)
    if is_hit(setting) { _ = play(edit run, [readings_of(setting)]) }
  }

  start = Clock.monotonic()
  report = run.report()
  check_time(what, start, 15s)
  report
}

fn at_most_three_on(switches: Size, score: Score, hole_count: Int) {
  what = "{switches} switches"
  report = timed_report(what, switches, 2, setting => setting.sum() <= 3)
  holes = report.sections[switches].holes
  is_right = report.score == score
    and holes.size == hole_count
    and Set.of(holes.map(hole => hole.description)).size == hole_count
    and holes.all(hole => hole.size == 1 << (switches - 4))
    and holes.all(hole => hole.sides.count(side => side.bins == ["1"]) == 4)

  check_answer(what, is_right)
}

fn sums_under_twenty() {
  report = timed_report("six points", 6, 10, setting => setting.sum() < 20)
  is_right = report.score == Score { met: 147_130, goals: 1_000_060 }
    and report.sections[6].holes.size <= 35_127

  check_answer("six points", is_right)
}

// Puts each point's bins at drawn distances from its default, and hits each setting that's no
// further in all than the nearest of a few drawn ones.
fn near_drawn_defaults(edit rng: Rng, points: Size, bins: Size) {
  distances = List.filled_by(points, _ => rng.sample(List.filled_by(bins, bin => bin), bins))
  samples = List.filled_by(200, _ => List.filled_by(points, _ => rng.below(bins)))
  few = samples[..rng.between(2, 40)].map(setting => distance(distances, setting))
  radius = few.min() else panic("there are at least two")

  what = "{points} points of {bins} bins, within {radius} of their defaults"
  report = timed_report(what, points, bins, setting => distance(distances, setting) <= radius)
  for setting in samples {
    is_listed = is_in_a_hole(report.sections[points], setting)
    check_answer(what, is_listed == (distance(distances, setting) > radius))
  }
}

fn distance(distances: [List<Int>], setting: [Int]) -> Int {
  List.filled_by(setting.size, at => distances[at][setting[at]]).sum()
}

fn main() {
  var rng = random.new(1)
  for (points, bins) in [(18, 2), (11, 3), (9, 4), (6, 8), (3, 64), (2, 512)] {
    for _ in 0..2 { near_drawn_defaults(edit rng, points, bins) }
  }

  at_most_three_on(16, Score { met: 729, goals: 65_568 }, 1820)
  at_most_three_on(20, Score { met: 1391, goals: 1_048_616 }, 4845)
  sums_under_twenty()
}
