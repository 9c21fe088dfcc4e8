// Judges one table's hits against its goal.
import ./conditions { Condition }
import ./counts { Count }
import ./grid { Region }
import ./holes { Status }
import ./lists
import ./plan { Plan, Rule, Selection }
import ./tables { Table }
import ./words

// How many bins, combinations and sequences have a goal, and how many of those met it.
pub data Score { met: Int, goals: Int }

// This rounds down, so it's 100 only if every goal was met.
pub fn Score.percent(self) -> Int {
  claim if 0 <= @met <= @goals { 0 <= result <= 100 and (result == 100) == (@met == @goals) }

  if @goals == 0 { 100 } else { @met * 100 / @goals }
}

pub Score is Shown {
  fn text(self) -> Text {
    "{@met.with_commas()} of {@goals.with_noun("goal")} met ({@percent()}%)"
  }
}

// The part of a report that's about one declaration.
pub type Section {
  pub readonly name: Text,
  pub readonly goal: Int,
  pub readonly score: Score,

  // The broadest comes first. They may overlap.
  pub readonly holes: List<Hole>,
}

pub Section is Shown {
  fn text(self) -> Text {
    var lines: List<Text> = ["{@name}: {@score}"]
    for hole in @holes {
      size = hole.size.with_noun("goal")
      untried = hole.untried.with_commas()
      line = if hole.untried == hole.size {
        "never tried: {hole.description} ({size})"
      } else {
        "under {@goal} hits: {hole.description} ({size}, {untried} never tried)"
      }

      lines.push("  {line}")
    }

    lines.join("\n")
  }
}

// A gap, made of every combination that takes one bin from each side.
pub type Hole {
  pub readonly sides: List<Selection>,

  // Such as "action is refund, and currency is any foreign".
  pub readonly description: Text,

  // How many of those combinations have a goal. None of them met it.
  pub readonly size: Int,

  // How many of those that have a goal weren't hit at all.
  pub readonly untried: Int,

  internal readonly region: Region,
}

pub fn section_for(plan: Plan, table: Table, hits: [Count]) -> Section {
  proved require hits.size == table.grid.size
  claim result.is_true_to(plan, table, hits)

  statuses = statuses_for(plan, table, hits)
  met = statuses.count(status => status is :met)
  score = Score { met, goals: statuses.count(status => status is not :excluded) }

  regions = holes.find(table.grid, statuses)
  found = regions.map(region => hole_for(plan, table, hits, statuses, region))
  Section { name: table.name, goal: table.goal, score, holes: found.sorted_by(hole => -hole.size) }
}

fn statuses_for(plan: Plan, table: Table, hits: [Count]) -> List<Status> {
  proved require hits.size == table.grid.size
  claim result == judged(plan, table, hits)

  var statuses = hits.map(count => if count >= table.goal { Status.met } else { :unmet })
  for at, rule in plan.rules {
    invariant every cell, status in statuses {
      status == status_of(plan.rules[..at], table, cell, hits[cell])
    }

    lists.set_all(edit statuses, table.cells_ruled_by(rule.pattern), :excluded)
  }

  statuses
}

fn hole_for(plan: Plan, table: Table, hits: [Count], statuses: [Status], region: Region) -> Hole {
  proved require statuses.size == table.grid.size and table.grid.fits(region)
  claim result.region == region

  pattern = List.filled_by(table.axes.size, at => {
    axis = table.axes[at]
    Condition { ..axis, bins: region[at].map(position => axis.bins[position]) }
  })

  sides = pattern.map(side => {
    point = plan.points[side.point]
    Selection { point: point.name, bins: side.bins.map(bin => point.bins[bin].name) }
  })

  unmet = holes.unmet_cells(table.grid, statuses, region)
  Hole {
    sides,
    description: words.describe(plan.points, pattern),
    size: unmet.size,
    untried: unmet.count(cell => hits[cell] == 0),
    region,
  }
}

// Whether a section's score is exact, and its holes hold each unmet cell and no met one.
internal spec fn Section.is_true_to(self, plan: Plan, table: Table, hits: [Count]) -> Bool {
  statuses = judged(plan, table, hits)
  @score.goals == statuses.count(status => status is not :excluded)
    and @score.met == statuses.count(status => status is :met)
    and every cell, status in statuses {
      status is :excluded
        or (status is :unmet) == any hole in @holes { table.grid.holds(hole.region, cell) }
    }
}

spec fn judged(plan: Plan, table: Table, hits: [Count]) -> List<Status> {
  range_list(0, hits.size).map(cell => status_of(plan.rules, table, cell, hits.get(cell) else 0))
}

spec fn status_of(rules: [Rule], table: Table, cell: Int, hits: Int) -> Status {
  if any rule in rules { table.is_ruled_by(cell, rule.pattern) } { return :excluded }
  if hits >= table.goal { :met } else { :unmet }
}
