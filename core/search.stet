// Completes a sketch so that it keeps clear of all of a plan's rules, or finds that nothing could.
//
// The search gives each slot a bin in turn. When all of a slot's bins are banned, it learns a new
// ban from the earlier bins that are to blame, and goes straight back to the last of those. So it
// never tries other bins for slots that had no part in a dead end.
import ./conditions { depth_of }
import ./lists { has_rising }
import ./plan { Plan }
import ./scripts { Script, Sketch, blank_sketch }

// One point at one step of a script. Slots are filled a step at a time, in the points' order.
data Slot { step: Int, point: Int }

fn Slot.is_before(self, other: Slot) -> Bool {
  @step < other.step or (@step == other.step and @point < other.point)
}

// Holds if each of these slots has one of the bins that are listed for it.
type Terms = Map<Slot, List<Int>>

// Some bins that a slot can't have if the terms on earlier slots hold.
data Ban { earlier: Terms, bins: List<Int> }

// For each step and each point, the bans on that slot.
type Bans = List<List<List<Ban>>>

type Choice = bin(Int) | dead_end(blame: Terms)

// Past this many learned bans, a slot forgets those that don't apply just now. That can repeat
// work, but it bounds the memory, and never changes whether a script is found.
const bans_to_remember = 256

pub type Search { pub readonly plan: read Plan, bans: Bans }

// Prepares to search for scripts of up to some number of steps.
pub fn Search.new(plan: Plan, steps: Size) -> Search {
  var bans = no_bans(steps, plan.points.size)
  for rule in plan.rules {
    for end in depth_of(rule.pattern)..steps {
      var terms = Terms()
      for condition in rule.pattern {
        narrow(
          edit terms,
          Slot { step: end - condition.age, point: condition.point },
          condition.bins,
        )
      }

      (slot, ban) = ban_on(terms) else panic("a rule has a condition")
      bans[slot.step][slot.point].push(ban)
    }
  }

  var search = Search { plan, bans }
  search.ban_unusable_bins()
  search
}

// Bans outright each bin that no observation could have. It can take long to find that out, so it's
// done once here, and not again in every search that tries the bin.
fn Search.ban_unusable_bins(edit self) {
  var hint = Script()
  for point in 0..@plan.points.size {
    var unusable = List<Int>()
    for bin in 0..@plan.points[point].bins.size {
      var sketch = blank_sketch(1, @plan.points.size)
      sketch[0][point] = bin
      if @complete(sketch, hint) is some(script) { hint = script } else { unusable.push(bin) }
    }

    // It goes first, since it blames no other slot.
    for edit step in @bans {
      step[point].insert(0, Ban { earlier: Terms(), bins: unusable })
    }
  }
}

// Returns a script that has a sketch's bins and meets no rule, or none if there's no such script.
// Where it can, it keeps the bins of a hint, which may be of any size.
pub fn Search.complete(self, sketch: Sketch, hint: Script) -> Script? {
  point_count = @plan.points.size
  var script =
    List.filled_by(sketch.size, step => { hint.get(step) else List.filled(point_count, 0) })

  var learned = no_bans(sketch.size, point_count), slot = Slot { step: 0, point: 0 }
  while slot.step < sketch.size {
    if slot.point == point_count {
      slot = Slot { step: slot.step + 1, point: 0 }
      continue
    }

    match take @choose(
      slot,
      sketch[slot.step][slot.point],
      learned[slot.step][slot.point],
      script,
    ) {
      :bin(bin) => {
        script[slot.step][slot.point] = bin
        slot = Slot { ..slot, point: slot.point + 1 }
      }
      :dead_end(blame) => {
        // If no earlier slot is to blame, then no change to one could help.
        (last, ban) = try ban_on(blame)
        edit known = learned[last.step][last.point]
        if known.size >= bans_to_remember { known.retain(each => hold(each.earlier, script)) }
        known.push(ban)
        slot = last
      }
    }
  }

  script
}

// Finds a bin that no ban rules out, after those that the earlier slots have.
fn Search.choose(self, slot: Slot, given: Int?, learned: [Ban], script: Script) -> Choice {
  bans = @bans[slot.step][slot.point]
  preferred = given else script[slot.step][slot.point]
  ban = bans.first_where(each => each.rules_out(preferred, script))
    else learned.first_where(each => each.rules_out(preferred, script))
    else return :bin(preferred)
  if given is not none { return :dead_end(ban.earlier) }

  var is_free = List.filled(@plan.points[slot.point].bins.size, true), blame = Terms()
  strike_out(edit is_free, edit blame, bans, script)
  strike_out(edit is_free, edit blame, learned, script)
  if is_free.find(true) is some(bin) { :bin(bin) } else { :dead_end(blame) }
}

// Marks the bins that some bans rule out, and blames the terms of each ban that was needed.
fn strike_out(edit is_free: List<Bool>, edit blame: Terms, bans: [Ban], script: Script) {
  for ban in bans {
    if hold(ban.earlier, script) and ban.bins.any(bin => is_free[bin]) {
      lists.set_all(edit is_free, ban.bins, false)
      for slot, bins in ban.earlier { narrow(edit blame, slot, bins) }
    }
  }
}

fn Ban.rules_out(self, bin: Int, script: Script) -> Bool {
  has_rising(@bins, bin) and hold(@earlier, script)
}

fn hold(terms: Terms, script: Script) -> Bool {
  terms.all(
    (slot, bins) => script.get(slot.step)?.get(slot.point) is some(bin) and has_rising(bins, bin)
  )
}

// Adds one more term.
fn narrow(edit terms: Terms, slot: Slot, bins: [Int]) {
  terms[slot] = if terms.get(slot) is some(before) {
    before.filter(bin => has_rising(bins, bin))
  } else {
    copy bins
  }
}

// Turns terms that mustn't all hold into a ban on the last of their slots, if they have any.
fn ban_on(take terms: Terms) -> (Slot, Ban)? {
  var last: Slot? = none
  for slot, _ in terms {
    if last is not some(known) or known.is_before(slot) { last = slot }
  }

  slot = try last
  bins = try terms.swap_remove(slot)
  (slot, Ban { earlier: terms, bins })
}

fn no_bans(steps: Size, point_count: Size) -> Bans {
  List.filled(steps, List.filled(point_count, List<Ban>()))
}
