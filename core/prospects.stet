// Sorts a table's unmet goals into those that a test could hit, and those that are blocked.
import ./conditions { is_within }
import ./counts { Count }
import ./plan { Plan }
import ./scripts { Script, can_be_hit, cut_to_a_hit, is_script, is_table, sketch_for, steps_for }
import ./search { Search }
import ./statuses { status_of, statuses_for }
import ./tables { Table }

// An open goal is unmet, and could be hit by a script that keeps clear of every rule.
pub type Prospect = no_goal | met | open | blocked

pub fn prospects_for(search: Search, table: Table, hits: [Count]) -> List<Prospect> {
  proved require is_table(search.plan, table) and is_within(table.axes, search.steps - 1)
  proved require hits.size == table.grid.size
  claim result.size == hits.size
  claim every cell, prospect in result {
    prospect == prospect_of(search.plan, table, cell, hits[cell])
  }

  // Neighboring cells are much alike, so each search starts from the last script that was found.
  var prospects = List<Prospect>(), hint = Script()
  for cell, status in statuses_for(search.plan, table, hits) {
    invariant prospects.size == cell and is_script(search.plan, hint)

    if status is not :unmet {
      prospects.push(if status is :met { :met } else { :no_goal })
    } else if shortest_script(search, table, cell, hint) is some(script) {
      prospects.push(:open)
      hint = script
    } else {
      prospects.push(:blocked)
    }
  }

  prospects
}

fn shortest_script(search: Search, table: Table, cell: Size, hint: Script) -> Script? {
  proved require is_table(search.plan, table) and is_within(table.axes, search.steps - 1)
  proved require is_script(search.plan, hint)
  claim (result is not none) == can_be_hit(search.plan, table, cell)
  claim if result is some(script) { is_script(search.plan, script) }

  // If any script hits the cell, then so does one of this length, since its other steps can be cut.
  steps = steps_for(table)
  proof cut_to_a_hit(search.plan, table, cell, steps)
  search.complete(sketch_for(search.plan, table, cell, steps, steps - 1), hint)
}

// The claims above are written in terms of this definition, which is never compiled.

pub spec fn prospect_of(plan: Plan, table: Table, cell: Int, hits: Int) -> Prospect {
  match status_of(plan.rules, table, cell, hits) {
    :excluded => :no_goal
    :met => :met
    :unmet => if can_be_hit(plan, table, cell) { :open } else { :blocked }
  }
}
