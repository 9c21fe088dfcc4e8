// What a run covered and what it missed.
import json
import ./counts { Counts, Example }
import ./plan { Plan }
import ./scores { Score, total_of }
import ./sections { Section, section_for }

pub type Report {
  pub readonly tests: Int,
  pub readonly observations: Int,

  // How many of the observations were ignored.
  pub readonly ignored: Int,

  // Every goal has the same weight.
  pub readonly score: Score,

  // One for each declaration, in the plan's order.
  pub readonly sections: List<Section>,

  // The forbidden cases that were seen.
  pub readonly violations: List<Finding>,

  // The points that had values outside all of their bins. These don't fail a run.
  pub readonly strays: List<Finding>,
}

pub Report is Shown {
  fn text(self) -> Text {
    var summary =
      "{@score}, by {@observations.with_noun("observation")} in {@tests.with_noun("test")}"
    if @ignored > 0 { summary.add(" ({@ignored.with_commas()} ignored)") }

    var paragraphs: List<Text> = [summary]
    if not @violations.is_empty() {
      paragraphs.push(listed("FAILED, for what's forbidden", @violations))
    }

    if not @strays.is_empty() {
      paragraphs.push(listed("Values that are in no bin", @strays))
    }

    if not @sections.is_empty() {
      paragraphs.push(@sections.map(section => "{section}").join("\n"))
    }

    paragraphs.join("\n\n")
  }
}

fn listed(heading: Str, findings: [Finding]) -> Text {
  "{heading}:{findings.map(each => "\n  {each}").join("")}"
}

// Something that was seen, by the name of its rule or its point, and where it was first seen.
pub data Finding { name: Text, count: Int, test: Text, observation: Text }

pub type Percent = Int where 0 <= it <= 100
pub type Failure = forbidden(List<Finding>) | too_low(percent: Int, minimum: Int)

pub Failure is Shown {
  fn text(self) -> Text {
    match self {
      :forbidden(violations) => "forbidden: {violations.map(each => "{each}").join("; ")}"
      :too_low(percent, minimum) => "the score is {percent}%, and has to be at least {minimum}%"
    }
  }
}

pub Finding is Shown {
  fn text(self) -> Text {
    "{@name}: {@count.with_noun("time")}, first in {json.quote(@test)}, with {@observation}"
  }
}

// Fails if a forbidden case was seen, or if the score is under a minimum.
pub fn Report.check(self, min_percent: Percent = 0) fails Failure {
  claim fails == (@violations.size > 0 or @score.percent() < min_percent)
  claim (fails :forbidden(_)) == (@violations.size > 0)

  if not @violations.is_empty() { fail Failure.forbidden(@violations) }
  if @score.percent() < min_percent { fail Failure.too_low(@score.percent(), min_percent) }
}

pub fn report_for(plan: Plan, counts: Counts) -> Report {
  proved require counts.fit(plan)
  claim result.is_true_to(plan, counts)

  parts =
    List.filled_by(plan.tables.size, at => section_for(plan, plan.tables[at], counts.hits[at]))
  Report {
    tests: counts.tests,
    observations: counts.observations,
    ignored: counts.ignored,
    score: total_of(parts.map(part => part.score)),
    sections: parts,
    violations: violations(plan, counts),
    strays: strays(plan, counts),
  }
}

fn violations(plan: Plan, counts: Counts) -> List<Finding> {
  proved require counts.fit(plan)
  claim (result.size > 0) == counts.has_forbidden(plan)
  claim are_violations(result, plan, counts)

  var found = List<Finding>()
  for at, rule in plan.rules {
    if rule.effect is :forbid(name) and counts.matches[at] is :seen(times, first) {
      found.push(finding(name, times, first))
    }
  }

  found
}

fn strays(plan: Plan, counts: Counts) -> List<Finding> {
  proved require counts.fit(plan)
  claim are_strays(result, plan, counts)

  var found = List<Finding>()
  for at, point in plan.points {
    if counts.strays[at] is :seen(times, first) { found.push(finding(point.name, times, first)) }
  }

  found
}

fn finding(name: Str, count: Int, first: Example) -> Finding {
  Finding { name, count, test: first.test, observation: first.observation }
}

// The claims above are written in terms of these definitions, which are never compiled.

// Whether each section is right, the score is their total, and nothing that was seen is hidden.
internal spec fn Report.is_true_to(self, plan: Plan, counts: Counts) -> Bool {
  counts.fit(plan)
    and (@violations.size > 0) == counts.has_forbidden(plan)
    and are_violations(@violations, plan, counts)
    and are_strays(@strays, plan, counts)
    and @tests == counts.tests
    and @observations == counts.observations
    and @ignored == counts.ignored
    and @sections.size == plan.tables.size
    and @score.met == @sections.sum(section => section.score.met)
    and @score.goals == @sections.sum(section => section.score.goals)
    and every at, section in @sections {
      section.is_true_to(plan, plan.tables[at], counts.hits[at])
    }
}

// Whether these are the forbidden cases that were seen, each with its own name and count.
spec fn are_violations(found: [Finding], plan: Plan, counts: Counts) -> Bool {
  counts.fit(plan)
    and (every at, rule in plan.rules {
      if rule.effect is :forbid(name) and counts.matches[at] is :seen(times, _) {
        any each in found { each.name == name and each.count == times }
      }
    })
    and every each in found {
      any at, rule in plan.rules {
        rule.effect == :forbid(each.name) and counts.matches[at].count() == each.count > 0
      }
    }
}

// Whether these are the points that had a value in no bin, each with its own name and count.
spec fn are_strays(found: [Finding], plan: Plan, counts: Counts) -> Bool {
  counts.fit(plan)
    and (every at, point in plan.points {
      if counts.strays[at] is :seen(times, _) {
        any each in found { each.name == point.name and each.count == times }
      }
    })
    and every each in found {
      any at, point in plan.points {
        point.name == each.name and counts.strays[at].count() == each.count > 0
      }
    }
}
