// Sorts a table's unmet goals into those that a test could hit, and those that are blocked.
import ./conditions { fits_depth }
import ./scripts { Script, can_be_hit, cut_to_a_hit, is_script, is_table, sketch_for, steps_for }
import ./search { Search }
import ./statuses { Status }
import ./tables { Table }

// Marks the goals that are open, which are unmet and could be hit by a script that keeps clear of
// every rule. The other unmet goals are blocked.
pub fn open_goals_in(search: Search, table: Table, statuses: [Status]) -> List<Bool> {
  proved require is_table(search.plan, table) and fits_depth(table.axes, search.steps - 1)
  proved require statuses.size == table.grid.size
  claim result.size == statuses.size
  claim every cell, status in statuses {
    result[cell] == (status is :unmet and can_be_hit(search.plan, table, cell))
  }

  // Neighboring cells are much alike, so each search starts from the last script that was found.
  var open = List<Bool>(), hint = Script()
  for cell, status in statuses {
    invariant open.size == cell and is_script(search.plan, hint)

    if status is :unmet and shortest_script(search, table, cell, hint) is some(script) {
      open.push(true)
      hint = script
    } else {
      open.push(false)
    }
  }

  open
}

fn shortest_script(search: Search, table: Table, cell: Size, hint: Script) -> Script? {
  proved require is_table(search.plan, table) and fits_depth(table.axes, search.steps - 1)
  proved require is_script(search.plan, hint)
  claim (result is not none) == can_be_hit(search.plan, table, cell)
  claim if result is some(script) { is_script(search.plan, script) }

  // If any script hits the cell, then so does one of this length, since its other steps can be cut.
  steps = steps_for(table)
  proof cut_to_a_hit(search.plan, table, cell, steps)
  search.complete(sketch_for(search.plan, table, cell, steps, steps - 1), hint)
}
