// Completes a sketch so that it keeps clear of all of a plan's rules, or finds that nothing could.
//
// The search gives each slot a bin in turn. When all of a slot's bins are banned, it learns a new
// ban from the earlier bins that are to blame, and goes straight back to the last of those. So it
// never tries other bins for slots that had no part in a dead end. It has to end, since each new
// ban leaves its slot one bin fewer for as long as the earlier slots stay as they are.
import ./bans {
  Ban, Bans, Slot, Terms, add_ban, all_hold, are_bans, are_before, are_terms, ban_on, bans_for,
  is_banned, narrow_all, no_bans,
}
import ./lists { has_rising, is_rising }
import ./plan { Plan }
import ./scripts {
  Script, Sketch, Steps, bin_at, blank_sketch, completes, cut_is_clear, is_clear, is_script,
  is_sketch,
}

type Choice = bin(Int) | dead_end(blame: Terms)

// Past this many learned bans, a slot forgets those that don't apply just now. That can repeat
// work, but it bounds the memory, and never changes whether a script is found.
const bans_to_remember = 256

pub type Search { pub readonly plan: read Plan, pub readonly steps: Steps, bans: Bans }
  claim @bans.size == @steps and are_bans(@plan, @bans)

  // The bans say just what the rules do.
  claim every script: Script {
    if is_script(@plan, script) and script.size <= @steps {
      is_clear(@plan, script) == not is_banned(script, @bans)
    }
  }

// Prepares to search for scripts of up to some number of steps.
pub fn Search.new(plan: Plan, steps: Steps) -> Search {
  claim identical(result.plan, plan) and result.steps == steps

  var search = Search { plan, steps, bans: bans_for(plan, steps) }

  // It can take long to find that no observation could have a bin. So that's done once here, and
  // not again in every search that tries the bin.
  var hint = Script()
  for point in 0..plan.points.size {
    unusable = search.unusable_bins(point, edit hint)
    for step in 0..steps { search.ban_outright(Slot { step, point }, unusable) }
  }

  search
}

// Each search starts from the last script that was found, which is kept in the hint.
fn Search.unusable_bins(self, point: Size, edit hint: Script) -> List<Int> {
  proved require point < @plan.points.size and is_script(@plan, hint)
  claim is_script(@plan, hint) and is_rising(result)
  claim every bin in result { is_unusable(@plan, point, bin) }

  var unusable = List<Int>()
  for bin in 0..@plan.points[point].bins.size {
    invariant every done in unusable { done < bin and is_unusable(@plan, point, done) }

    var sketch = blank_sketch(1, @plan)
    sketch[0][point] = bin
    if @complete(sketch, hint) is some(script) {
      hint = script
    } else {
      prove every script: Script {
        every step, row in script {
          if is_clear(@plan, script) { row[point] != bin }
        }
      } by {
        if is_clear(@plan, script) { cut_is_clear(@plan, script, step, step + 1) }
      }

      unusable.push(bin)
    }
  }

  unusable
}

fn Search.ban_outright(edit self, slot: Slot, bins: [Int]) {
  proved require slot.step < @steps and slot.point < @plan.points.size and is_rising(bins)
  proved require every bin in bins { is_unusable(@plan, slot.point, bin) }
  claim identical(@plan, old @plan) and @steps == old @steps

  add_ban(edit @bans, slot, Ban { earlier: Terms(), bins: copy bins }, proof_only(@plan))
}

// Returns a script that has a sketch's bins and meets no rule, or none if there's no such script.
// Where it can, it keeps the bins of a hint, which may be of any size.
pub fn Search.complete(self, sketch: Sketch, hint: Script) -> Script? {
  proved require 1 <= sketch.size <= @steps and is_sketch(@plan, sketch) and is_script(@plan, hint)
  claim if result is some(found) { is_clear(@plan, found) and completes(found, sketch) }
  claim if result is none {
    every other: Script { not (is_clear(@plan, other) and completes(other, sketch)) }
  }

  point_count = @plan.points.size
  var script = List.filled_by(sketch.size, step => hint.get(step) else List.filled(point_count, 0))
  var learned = no_bans(sketch.size, @plan), slot = Slot { step: 0, point: 0 }
  while slot.step < sketch.size {
    invariant slot.point <= point_count and script.size == sketch.size and is_script(@plan, script)
    invariant is_settled_before(slot, script, sketch, @bans)
    invariant learned.size == sketch.size and are_bans(@plan, learned)

    // Nothing that's learned rules out an answer.
    invariant every other: Script {
      if is_clear(@plan, other) and completes(other, sketch) { not is_banned(other, learned) }
    }

    Slot { step, point } = slot
    if point == point_count {
      slot = Slot { step: step + 1, point: 0 }
      continue
    }

    match take @choose(slot, sketch[step][point], learned[step][point], script) {
      :bin(bin) => {
        script[step][point] = bin
        slot = Slot { step, point: point + 1 }
      }
      :dead_end(blame) => {
        // If no earlier slot is to blame, then no change to one could help.
        (last, ban) = try ban_on(blame)
        forget_if_full(edit learned, last, script, proof_only(@plan))
        add_ban(edit learned, last, ban, proof_only(@plan))
        slot = last
      }
    }
  }

  script
}

fn forget_if_full(edit learned: Bans, slot: Slot, script: Script, plan: ProofOnly<Plan>) {
  proved require are_bans(plan, learned)
    and slot.step < learned.size
    and slot.point < plan.points.size
  claim learned.size == old learned.size and are_bans(plan, learned)
  claim every other: Script {
    if is_banned(other, learned) { is_banned(other, old learned) }
  }

  edit known = learned[slot.step][slot.point]
  if known.size >= bans_to_remember { known.retain(ban => ban.applies_to(script)) }
}

// Finds a bin that no ban rules out, after those that the earlier slots have.
fn Search.choose(self, slot: Slot, given: Int?, learned: [Ban], script: Script) -> Choice {
  proved require slot.step < script.size <= @steps and slot.point < @plan.points.size
  proved require is_script(@plan, script) and every ban in learned { ban.suits(@plan, slot) }
  proved require if given is some(bin) { 0 <= bin < @plan.points[slot.point].bins.size }
  claim if result is :bin(bin) {
    0 <= bin < @plan.points[slot.point].bins.size
      and (given is none or given == bin)
      and not is_ruled_out(bin, @bans[slot.step][slot.point], script)
  }

  claim if result is :dead_end(blame) {
    are_terms(@plan, blame) and are_before(blame, slot) and every other: Script {
      if is_script(@plan, other)
          and all_hold(blame, other)
          and bin_at(other, slot.step, slot.point) is some(bin)
          and (given is none or given == bin) {
        is_ruled_out(bin, @bans[slot.step][slot.point], other) or is_ruled_out(bin, learned, other)
      }
    }
  }

  bans = @bans[slot.step][slot.point]
  preferred = given else script[slot.step][slot.point]
  ban = bans.first_where(each => has_rising(each.bins, preferred) and each.applies_to(script))
    else learned.first_where(each => has_rising(each.bins, preferred) and each.applies_to(script))
    else return :bin(preferred)
  if given is not none { return :dead_end(ban.earlier) }

  var is_free = List.filled(@plan.points[slot.point].bins.size, true), blame = Terms()
  strike_out(edit is_free, edit blame, bans, script, proof_only(@plan), proof_only(slot))
  strike_out(edit is_free, edit blame, learned, script, proof_only(@plan), proof_only(slot))
  if is_free.find(true) is some(bin) { :bin(bin) } else { :dead_end(blame) }
}

// Marks the bins that some bans rule out, and blames the terms of each ban that was needed.
fn strike_out(
  edit is_free: List<Bool>,
  edit blame: Terms,
  bans: [Ban],
  script: Script,
  plan: ProofOnly<Plan>,
  slot: ProofOnly<Slot>,
) {
  proved require plan.points.get(slot.point)?.bins.size == is_free.size
  proved require are_terms(plan, blame) and are_before(blame, slot)
  proved require every ban in bans { ban.suits(plan, slot) }
  claim is_free.size == old is_free.size and are_terms(plan, blame) and are_before(blame, slot)
  claim every bin, is_left in is_free {
    if is_left { (old is_free)[bin] and not is_ruled_out(bin, bans, script) }
  }

  claim every other: Script {
    if all_hold(blame, other) {
      all_hold(old blame, other) and every bin, is_left in is_free {
        is_left or not (old is_free)[bin] or is_ruled_out(bin, bans, other)
      }
    }
  }

  for ban in bans {
    if ban.applies_to(script) and ban.bins.any(bin => is_free[bin]) {
      lists.set_all(edit is_free, ban.bins, false)
      narrow_all(edit blame, ban.earlier, plan, slot)
    }
  }
}

// The claims above are written in terms of these definitions, which are never compiled.

spec fn is_ruled_out(bin: Int, bans: [Ban], script: Script) -> Bool {
  any ban in bans { ban.bins.has(bin) and all_hold(ban.earlier, script) }
}

// Whether one of a point's bins is in no clear script.
spec fn is_unusable(plan: Plan, point: Int, bin: Int) -> Bool {
  0 <= point < plan.points.size
    and 0 <= bin < plan.points[point].bins.size
    and every script: Script {
      if is_clear(plan, script) {
        every row in script { row.get(point) != bin }
      }
    }
}

// Whether each slot before some end has the sketch's bin, if it has one, and isn't banned.
spec fn is_settled_before(end: Slot, script: Script, sketch: Sketch, bans: Bans) -> Bool {
  every step, row in script {
    every point, bin in row {
      if (Slot { step, point }).is_before(end) {
        sketch.get(step)?.get(point) is some(chosen)
          and (chosen is none or chosen == bin)
          and bans.get(step)?.get(point) is some(known)
          and not is_ruled_out(bin, known, script)
      }
    }
  }
}
