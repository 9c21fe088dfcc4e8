// What a run covered and what it missed.
import ./counts { Counts }
import ./plan { Plan }
import ./sections { Score, Section, section_for }

pub type Report {
  pub readonly tests: Int,
  pub readonly observations: Int,

  // How many of the observations were ignored.
  pub readonly ignored: Int,

  // Every goal has the same weight.
  pub readonly score: Score,

  // One for each declaration, in the plan's order.
  pub readonly sections: List<Section>,
}

pub fn report_for(plan: Plan, counts: Counts) -> Report {
  proved require counts.fit(plan)
  claim result.is_true_to(plan, counts)

  parts =
    List.filled_by(plan.tables.size, at => section_for(plan, plan.tables[at], counts.hits[at]))
  score = Score {
    met: parts.sum(part => part.score.met),
    goals: parts.sum(part => part.score.goals),
  }

  Report {
    tests: counts.tests,
    observations: counts.observations,
    ignored: counts.ignored,
    score,
    sections: parts,
  }
}

// Whether each section is right, and the score is their total.
internal spec fn Report.is_true_to(self, plan: Plan, counts: Counts) -> Bool {
  counts.fit(plan)
    and @sections.size == plan.tables.size
    and @score.met == @sections.sum(section => section.score.met)
    and @score.goals == @sections.sum(section => section.score.goals)
    and every at, section in @sections {
      section.is_true_to(plan, plan.tables[at], counts.hits[at])
    }
}
