// Counts goals, for a report and for the score that suggestions promise.
import ./statuses { Status }

// How many bins, combinations and sequences have a goal, and how many of those met it.
pub data Score { met: Int, goals: Int }

// This rounds down, so it's 100 only if every goal was met.
pub fn Score.percent(self) -> Int {
  claim if 0 <= @met <= @goals { 0 <= result <= 100 and (result == 100) == (@met == @goals) }
  claim if @met >= 0 and @goals > 0 { result * @goals <= 100 * @met < (result + 1) * @goals }

  if @goals == 0 { return 100 }
  Int.of(i128(@met) * 100 / @goals) else panic("no more goals are met than there are")
}

pub Score is Shown {
  fn text(self) -> Text {
    "{@met.with_commas()} of {@goals.with_noun("goal")} met ({@percent()}%)"
  }
}

pub fn score_of(statuses: [Status]) -> Score {
  Score {
    met: statuses.count(status => status is :met),
    goals: statuses.count(status => status is not :excluded),
  }
}

pub fn total_of(scores: [Score]) -> Score {
  claim result.met == scores.sum(score => score.met)
  claim result.goals == scores.sum(score => score.goals)

  Score {
    met: sum_of(scores.map(score => score.met)),
    goals: sum_of(scores.map(score => score.goals)),
  }
}

// Returns what a score would be, once each of some tests had met that many more of its goals.
pub fn score_after(score: Score, newly_met: [Int]) -> Score {
  Score { ..score, met: sum_of([score.met] + newly_met) }
}

fn sum_of(goals: [Int]) -> Int {
  claim result == goals.sum()

  var sum = 0
  for each in goals {
    sum = sum.checked_add(each) else panic("every goal has a count in memory")
  }

  sum
}
