// The tests to write next, and the goals that no such test could meet.
import ./counts { Counts }
import ./names { has_names }
import ./open_goals { open_goals_in }
import ./plan { Plan }
import ./points { Point, Value }
import ./ranking { Pick, ranked }
import ./readings { Reading }
import ./scores { Score, score_after, score_of, total_of }
import ./scripts {
  Script, bin_on, can_be_hit, hits_somewhere, is_clear, is_script, is_table, most_steps,
}
import ./search { Search }
import ./statuses { Status, status_of, statuses_for }
import ./tables { Table }
import ./words { describe_goal, describe_observation, spelled }
import ./packing

// The most suggestions to give.
pub type Limit = Int where it >= 1

pub type Advice {
  // None meets more goals than the one before it.
  pub readonly suggestions: List<Suggestion>,

  // What the run's score would be after all of these suggestions.
  pub readonly score: Score,

  // In the plan's order.
  pub readonly blocked: List<BlockedGoal>,
}

pub Advice is Shown {
  fn text(self) -> Text {
    var paragraphs: List<Text> = ["{@score}, after {@suggestions.size.with_noun("suggestion")}"]
    if not @suggestions.is_empty() {
      paragraphs.push(@suggestions.map(suggestion => "{suggestion}").join("\n"))
    }

    if not @blocked.is_empty() {
      lines = @blocked.map(goal => "\n  {goal}").join("")
      paragraphs.push("Blocked by what's ignored or forbidden:{lines}")
    }

    paragraphs.join("\n\n")
  }
}

// One test to write.
pub type Suggestion {
  pub readonly observations: List<Observation>,

  // How many times to run it, each as a separate test.
  pub readonly times: Int,

  // How many goals that newly meets, after the run's hits and the suggestions before this one.
  pub readonly meets: Int,
}

pub Suggestion is Shown {
  fn text(self) -> Text {
    steps = @observations.map(observation => "{observation}").join("\n  then ")
    "Run {@times.with_noun("time")}, to meet {@meets.with_noun("goal")}:\n  {steps}"
  }
}

// A bin for each of the plan's points, in declared order, and a reading that's in that bin.
pub type Observation { pub readonly bins: List<Text>, pub readonly readings: List<Reading> }
  claim @bins.size == @readings.size

pub Observation is Shown {
  fn text(self) -> Text { describe_observation(@bins, @readings) }
}

// An unmet goal that no test could hit, if it gave every point a bin and kept clear of every rule.
pub type BlockedGoal {
  // These name it as they would for `Run.hits`.
  pub readonly declaration: Text,
  pub readonly bins: List<Text>,

  // Such as "action is pay, then refund".
  pub readonly description: Text,
}

pub BlockedGoal is Shown {
  fn text(self) -> Text { "{spelled(@declaration)}: {@description}" }
}

pub fn advice_for(plan: Plan, counts: Counts, limit: Limit?) -> Advice {
  proved require counts.fit(plan)
  claim result.is_true_to(plan, counts)
  claim if limit is none { result.hits_each_open_goal(plan, counts) }

  search = Search.new(plan, most_steps(plan))
  tables = plan.tables
  statuses = List.filled_by(tables.size, at => statuses_for(plan, tables[at], counts.hits[at]))
  open = List.filled_by(tables.size, at => open_goals_in(search, tables[at], statuses[at]))
  blocked = blocked_goals(plan, statuses, open, proof_only(counts))
  spec was_open = open

  // A limit only cuts the list, since a script that's packed late may be ranked early.
  var picks = ranked(plan, counts.hits, open, packing.scripts_for(search, open))
  prove every at, table in plan.tables {
    every cell, count in counts.hits[at] {
      if is_open(plan, table, cell, count) {
        was_open[at][cell] and any pick in picks { hits_somewhere(pick.script, table, cell) }
      }
    }
  }

  if limit is some(most) and most < picks.size { picks.truncate(most) }

  values = plan.points.map(point => List.filled_by(point.bins.size, bin => point.value_in(bin)))
  suggestions = picks.map(pick => suggestion_for(plan, values, pick))
  prove every at, pick in picks { suggestions[at].spells(pick.script, plan.points) }

  score = score_after(total_of(statuses.map(score_of)), picks.map(pick => pick.meets))
  Advice { suggestions, score, blocked }
}

fn suggestion_for(plan: Plan, values: [List<Value>], pick: Pick) -> Suggestion {
  proved require is_script(plan, pick.script) and are_values(values, plan.points)
  claim result.spells(pick.script, plan.points) and result.times >= 1 and result.meets >= 1

  points = plan.points
  observations = pick.script.map(bins => Observation {
    bins: List.filled_by(points.size, at => points[at].bins[bins[at]].name),
    readings: List.filled_by(points.size, at => Reading {
      point: points[at].name,
      value: values[at][bins[at]],
    }),
  })

  Suggestion { observations, times: pick.times, meets: pick.meets }
}

fn blocked_goals(
  plan: Plan,
  statuses: [List<Status>],
  open: [List<Bool>],
  counts: ProofOnly<Counts>,
) -> List<BlockedGoal> {
  proved require counts.fit(plan)
    and statuses.size == open.size == plan.tables.size
    and every at, table in plan.tables {
      statuses[at].size == open[at].size == table.grid.size and every cell, status in statuses[at] {
        (status is :unmet and not open[at][cell])
          == is_blocked(plan, table, cell, counts.hits[at][cell])
      }
    }

  claim are_blocked(result, plan, counts)

  var blocked = List<BlockedGoal>()
  for at, table in plan.tables {
    for cell, status in statuses[at] {
      if status is :unmet and not open[at][cell] { blocked.push(blocked_goal(plan, table, cell)) }
    }
  }

  blocked
}

fn blocked_goal(plan: Plan, table: Table, cell: Int) -> BlockedGoal {
  proved require is_table(plan, table) and 0 <= cell < table.grid.size
  claim result.names(plan, table, cell)

  points = plan.points
  bins = List.filled_by(
    table.axes.size,
    at => points[table.axes[at].point].bins[bin_on(table, at, cell)].name,
  )

  BlockedGoal {
    declaration: table.name,
    bins,
    description: describe_goal(points, table.axes, bins),
  }
}

// The claims above are written in terms of these definitions, which are never compiled.

// Whether each suggestion is a clear script in words, and just the goals that are blocked are
// listed.
internal spec fn Advice.is_true_to(self, plan: Plan, counts: Counts) -> Bool {
  are_blocked(@blocked, plan, counts) and every suggestion in @suggestions {
    suggestion.times >= 1 and suggestion.meets >= 1 and any script: Script {
      suggestion.spells(script, plan.points) and is_clear(plan, script) and is_short(script, plan)
    }
  }
}

// Whether each unmet goal that isn't blocked is hit by a suggestion.
internal spec fn Advice.hits_each_open_goal(self, plan: Plan, counts: Counts) -> Bool {
  counts.fit(plan) and every at, table in plan.tables {
    every cell, count in counts.hits[at] {
      if is_open(plan, table, cell, count) {
        any suggestion in @suggestions {
          any script: Script {
            suggestion.spells(script, plan.points) and hits_somewhere(script, table, cell)
          }
        }
      }
    }
  }
}

spec fn is_open(plan: Plan, table: Table, cell: Int, count: Int) -> Bool {
  status_of(plan.rules, table, cell, count) is :unmet and can_be_hit(plan, table, cell)
}

spec fn is_blocked(plan: Plan, table: Table, cell: Int, count: Int) -> Bool {
  status_of(plan.rules, table, cell, count) is :unmet and not can_be_hit(plan, table, cell)
}

// Whether a script has one step, or else no more than some sequence that's a goal.
spec fn is_short(script: Script, plan: Plan) -> Bool {
  script.size == 1 or any table in plan.tables {
    any axis in table.axes { 1 <= script.size <= axis.age + 1 }
  }
}

// Whether a suggestion names a script's bins, and has a reading in each, for every point in order.
internal spec fn Suggestion.spells(self, script: Script, points: [Point]) -> Bool {
  @observations.size == script.size
    and every step, observation in @observations { observation.spells(script[step], points) }
}

internal spec fn Observation.spells(self, bins: [Int], points: [Point]) -> Bool {
  @bins.size == @readings.size == bins.size == points.size and every at, point in points {
    point.bins.get(bins[at])?.name == @bins[at]
      and @readings[at].point == point.name
      and point.bin_for(@readings[at].value) == bins[at]
  }
}

spec fn are_values(values: [List<Value>], points: [Point]) -> Bool {
  values.size == points.size and every at, point in points {
    values[at].size == point.bins.size
      and every bin, value in values[at] { point.bin_for(value) == bin }
  }
}

// Whether these are all the unmet goals that no clear script could hit, and no others.
spec fn are_blocked(goals: [BlockedGoal], plan: Plan, counts: Counts) -> Bool {
  counts.fit(plan)
    and (every at, table in plan.tables {
      every cell, count in counts.hits[at] {
        if is_blocked(plan, table, cell, count) {
          any goal in goals { goal.names(plan, table, cell) }
        }
      }
    })
    and every goal in goals {
      any at, table in plan.tables {
        any cell, count in counts.hits[at] {
          goal.names(plan, table, cell) and is_blocked(plan, table, cell, count)
        }
      }
    }
}

spec fn BlockedGoal.names(self, plan: Plan, table: Table, cell: Int) -> Bool {
  @declaration == table.name and has_names(plan.points, table, cell, @bins)
}
