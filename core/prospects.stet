// Sorts a table's unmet goals into those that a test could hit, and those that are blocked.
import ./counts { Count }
import ./scripts { Script, sketch_for, steps_for }
import ./search { Search }
import ./sections { statuses_for }
import ./tables { Table }

// An open goal is unmet, and could be hit by a script that keeps clear of every rule.
pub type Prospect = no_goal | met | open | blocked

pub fn prospects_for(search: Search, table: Table, hits: [Count]) -> List<Prospect> {
  // If any script hits a cell, then so does one of this length, since its other steps can be cut.
  steps = steps_for(table)

  // Neighboring cells are much alike, so each search starts from the last script that was found.
  var prospects = List<Prospect>(), hint = Script()
  for cell, status in statuses_for(search.plan, table, hits) {
    if status is not :unmet {
      prospects.push(if status is :met { :met } else { :no_goal })
    } else if search.complete(sketch_for(search.plan, table, cell, steps, steps - 1), hint)
        is some(script) {
      prospects.push(:open)
      hint = script
    } else {
      prospects.push(:blocked)
    }
  }

  prospects
}
