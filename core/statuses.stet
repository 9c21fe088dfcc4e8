// Says how each of a table's cells stands against its goal. Scores, holes and suggestions all start
// from this.
import ./counts { Count }
import ./lists
import ./plan { Plan }
import ./rules { Rule }
import ./tables { Table }

// An excluded cell is ignored or forbidden, so it has no goal.
pub type Status = met | unmet | excluded

pub fn statuses_for(plan: Plan, table: Table, hits: [Count]) -> List<Status> {
  proved require hits.size == table.grid.size
  claim result == judged(plan, table, hits)

  var statuses = hits.map(count => if count >= table.goal { Status.met } else { :unmet })
  for at, rule in plan.rules {
    invariant every cell, status in statuses {
      status == status_of(plan.rules[..at], table, cell, hits[cell])
    }

    lists.set_all(edit statuses, table.cells_ruled_by(rule.pattern), :excluded)
  }

  statuses
}

// The claims above are written in terms of these definitions, which are never compiled.

pub spec fn judged(plan: Plan, table: Table, hits: [Count]) -> List<Status> {
  range_list(0, hits.size).map(cell => status_of(plan.rules, table, cell, hits.get(cell) else 0))
}

pub spec fn status_of(rules: [Rule], table: Table, cell: Int, hits: Int) -> Status {
  if any rule in rules { table.is_ruled_by(cell, rule.pattern) } { return :excluded }
  if hits >= table.goal { :met } else { :unmet }
}
