// Puts scripts in order, and works out what each one does after those before it.
import ./conditions { fits_depth }
import ./counts { Count, Positive, hits_fit, one_more }
import ./plan { Plan }
import ./scripts { Script, cell_hit, cut_is_clear, hits_at, hits_somewhere, is_clear, steps_for }
import ./tables { Table }

// A script, how many times to run it, and how many goals that newly meets.
pub data Pick { script: Script, times: Positive, meets: Positive }

// What one run of a script does for the open goals.
data Gain {
  // The hits on each goal, which is given by its table and its cell.
  hits: Map<(Int, Int), Positive> = Map(),

  // The steps that those take, from the first to just after the last.
  start: Size,
  end: Size = 0,
}

// Picks the script that meets the most open goals, again and again, until none meets any. A pick
// is run often enough to meet every open goal that it hits, so none leaves a goal partly done.
pub fn ranked(
  plan: Plan,
  counts: [List<Count>],
  take open: List<List<Bool>>,
  scripts: [Script],
) -> List<Pick> {
  proved require hits_fit(counts, plan.tables) and marks_fit(open, plan)
  proved require every script in scripts { is_clear(plan, script) }
  claim every pick in result { pick.is_cut_from(scripts, plan) }
  claim every at, table in plan.tables {
    every cell, is_open in (old open)[at] {
      if is_open and any script in scripts { hits_somewhere(script, table, cell) } {
        any pick in result { hits_somewhere(pick.script, table, cell) }
      }
    }
  }

  // A script only does less as others are picked, so what it did when last seen is a bound.
  var bounds = scripts.map(script => gain_of(script, plan, open).hits.size), picks = List<Pick>()
  for best in reverse 1..(bounds.max() else 0) + 1 {
    invariant every bound in bounds { bound < best }

    for at, script in scripts {
      invariant marks_fit(open, plan) and bounds.size == scripts.size
      invariant every pick in picks { pick.is_cut_from(scripts, plan) }
      invariant every bound in bounds[..at] { bound < best }
      invariant every index, bound in bounds { bound > 0 or is_spent(scripts[index], plan, open) }
      invariant closed_only_hits(open, old open, picks, plan)

      if bounds[at] < best { continue }
      gain = gain_of(script, plan, open)
      bounds[at] = gain.hits.size
      if gain.hits.size < best { continue }

      spec before = open
      var times: Positive = 1
      for (table, cell), each_time in gain.hits {
        invariant marks_fit(open, plan) and every index, marks in open {
          every each, is_open in marks {
            is_open
              == (before[index][each]
                and (_rest.has((index, each)) or not gain.hits.has((index, each))))
          }
        }

        times = max(times, (plan.tables[table].goal - counts[table][cell]).ceil_div(each_time))
        open[table][cell] = false
      }

      // The steps before its first hit and after its last would only make work for the reader.
      proof cut_is_clear(plan, script, gain.start, gain.end)
      picks.push(Pick { script: copy script[gain.start..gain.end], times, meets: gain.hits.size })
      prove every goal, _ in gain.hits {
        hits_somewhere(script[gain.start..gain.end], plan.tables[goal.0], goal.1)
      } by {
        cut_keeps_hit(script, gain.start, gain.end, plan.tables[goal.0], goal.1)
      }

      bounds[at] = 0
    }
  }

  picks
}

fn gain_of(script: Script, plan: Plan, open: [List<Bool>]) -> Gain {
  proved require marks_fit(open, plan)
  claim result.fits(script, plan)
  claim every at, table in plan.tables {
    every cell, is_open in open[at] {
      if is_open and hits_somewhere(script, table, cell) { result.hits.has((at, cell)) }
    }
  }

  var gain = Gain { start: script.size }
  for step in 0..script.size {
    invariant gain.fits(script, plan) and gain.end <= step
    invariant every index, each in plan.tables {
      every cell, is_open in open[index] {
        every end in 0..step {
          if is_open and hits_at(script, end, each, cell) { gain.hits.has((index, cell)) }
        }
      }
    }

    for at, table in plan.tables {
      invariant gain.fits(script, plan) and gain.end <= step + 1
      invariant every index, each in plan.tables {
        every cell, is_open in open[index] {
          every end in 0..=step {
            if is_open and (end < step or index < at) and hits_at(script, end, each, cell) {
              gain.hits.has((index, cell))
            }
          }
        }
      }

      cell = cell_hit(table, script, step) else continue
      if not open[at][cell] { continue }
      gain.hits[(at, cell)] = one_more(gain.hits.get((at, cell)) else 0)
      gain.start = min(gain.start, step + 1 - steps_for(table))
      gain.end = step + 1
    }
  }

  gain
}

proof fn cut_keeps_hit(script: Script, start: Int, end: Int, table: Table, cell: Int) {
  require 0 <= start <= end <= script.size, hits_between(script, start, end, table, cell)
  claim hits_somewhere(script[start..end], table, cell)

  prove every step in start..end {
    if hits_at(script, step, table, cell) and fits_depth(table.axes, step - start) {
      hits_at(script[start..end], step - start, table, cell)
    }
  }
}

// The claims above are written in terms of these definitions, which are never compiled.

// Whether there's a mark for each cell of each of a plan's tables.
spec fn marks_fit(marks: [List<Bool>], plan: Plan) -> Bool {
  marks.size == plan.tables.size
    and every at, table in plan.tables { marks[at].size == table.grid.size }
}

spec fn Gain.fits(self, script: Script, plan: Plan) -> Bool {
  (@hits.size == 0 or @start < @end <= script.size) and every goal, _ in @hits {
    plan.tables.get(goal.0) is some(table)
      and 0 <= goal.1 < table.grid.size
      and hits_between(script, @start, @end, table, goal.1)
  }
}

// Whether a pick is clear, has a step, and is no longer than one of some scripts.
pub spec fn Pick.is_cut_from(self, scripts: [Script], plan: Plan) -> Bool {
  is_clear(plan, @script) and any whole in scripts { 1 <= @script.size <= whole.size }
}

// Whether a script hits a cell, with only the steps from one to just before another.
spec fn hits_between(script: Script, start: Int, end: Int, table: Table, cell: Int) -> Bool {
  any step in start..end {
    hits_at(script, step, table, cell) and fits_depth(table.axes, step - start)
  }
}

// Whether a script hits no open goal.
spec fn is_spent(script: Script, plan: Plan, open: [List<Bool>]) -> Bool {
  open.size == plan.tables.size and every at, table in plan.tables {
    every cell, is_open in open[at] { not (is_open and hits_somewhere(script, table, cell)) }
  }
}

// Whether each goal that's no longer open is hit by a pick.
spec fn closed_only_hits(
  open: [List<Bool>],
  before: [List<Bool>],
  picks: [Pick],
  plan: Plan,
) -> Bool {
  marks_fit(open, plan) and marks_fit(before, plan) and every at, table in plan.tables {
    every cell, was_open in before[at] {
      if was_open and not open[at][cell] {
        any pick in picks { hits_somewhere(pick.script, table, cell) }
      }
    }
  }
}
