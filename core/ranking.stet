// Puts scripts in order, and works out what each one does after those before it.
import ./counts { Count }
import ./scripts { Script, cell_hit }
import ./tables { Table }

// A script, how many times to run it, and how many goals that newly meets.
pub data Pick { script: Script, times: Int, meets: Int }

// A step of a script that hits an open goal.
data Hit { step: Int, table: Int, cell: Int }

// Picks the script that meets the most open goals, again and again, until none meets any. A pick
// is run often enough to meet every open goal that it hits, so none leaves a goal partly done.
pub fn ranked(
  tables: [Table],
  counts: [List<Count>],
  take open: List<List<Bool>>,
  scripts: [Script],
) -> List<Pick> {
  // A script only does less as others are picked, so what it did when last seen is a bound.
  var bounds = scripts.map(script => hits_by(script, tables, open).size), picks = List<Pick>()
  for best in reverse 1..(bounds.max() else 0) + 1 {
    for at, script in scripts {
      if bounds[at] < best { continue }
      hits = hits_by(script, tables, open)
      goals = tallied(hits)
      bounds[at] = goals.size
      if goals.size < best { continue }

      // The steps before its first hit and after its last would only make work for the reader.
      start = hits.map(hit => hit.step - tables[hit.table].axes[0].age).min() else 0
      end = hits[hits.size - 1].step + 1

      var times = 1
      for (table, cell), each_time in goals {
        times = max(times, (tables[table].goal - counts[table][cell]).ceil_div(each_time))
        open[table][cell] = false
      }

      picks.push(Pick { script: copy script[start..end], times, meets: goals.size })
      bounds[at] = 0
    }
  }

  picks
}

fn hits_by(script: Script, tables: [Table], open: [List<Bool>]) -> List<Hit> {
  var hits = List<Hit>()
  for step in 0..script.size {
    for at, table in tables {
      if cell_hit(table, script, step) is some(cell) and open[at][cell] {
        hits.push(Hit { step, table: at, cell })
      }
    }
  }

  hits
}

// Counts the hits on each goal, which is given by its table and its cell.
fn tallied(hits: [Hit]) -> Map<(Int, Int), Int> {
  var goals = Map<(Int, Int), Int>()
  for hit in hits { goals.increment((hit.table, hit.cell)) }

  goals
}
