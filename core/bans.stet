// A ban is a rule that's been placed at one step of a script, so that a search can test it as soon
// as its last bin is chosen.
import ./conditions { Pattern, depth_of, is_proper, fits_depth }
import ./lists { has_rising, is_rising }
import ./plan { Plan, fits }
import ./scripts { Script, Steps, bin_at, meets_at }

// One point at one step of a script. Slots are filled a step at a time, in the points' order.
pub data Slot { step: Size, point: Size }

pub fn Slot.is_before(self, other: Slot) -> Bool {
  @step < other.step or (@step == other.step and @point < other.point)
}

// Holds if each of these slots has one of the bins that are listed for it.
pub type Terms = Map<Slot, List<Int>>

// Some bins that a slot can't have if the terms on earlier slots hold.
pub data Ban { earlier: Terms, bins: List<Int> }

// For each step and each point, the bans on that slot.
pub type Bans = List<List<List<Ban>>>

pub fn no_bans(steps: Steps, plan: Plan) -> Bans {
  claim result.size == steps and are_bans(plan, result)
  claim every script: Script { not is_banned(script, result) }

  List.filled(steps, List.filled(plan.points.size, List<Ban>()))
}

// Returns bans that say just what a plan's rules do, of scripts of up to some number of steps.
pub fn bans_for(plan: Plan, steps: Steps) -> Bans {
  claim result.size == steps and are_bans(plan, result)
  claim every script: Script {
    is_banned(script, result)
      == any rule in plan.rules { meets_before(script, steps, rule.pattern) }
  }

  var bans = no_bans(steps, plan)
  for rule in plan.rules { ban_pattern(edit bans, rule.pattern, proof_only(plan)) }

  bans
}

// Bans a pattern at each step where a script could complete it.
fn ban_pattern(edit bans: Bans, pattern: Pattern, plan: ProofOnly<Plan>) {
  proved require are_bans(plan, bans) and fits(pattern, plan.points) and is_proper(pattern)
  claim bans.size == old bans.size and are_bans(plan, bans)
  claim every script: Script {
    is_banned(script, bans)
      == (is_banned(script, old bans) or meets_before(script, bans.size, pattern))
  }

  depth = depth_of(pattern)
  for end in 0..bans.size {
    invariant every script: Script {
      is_banned(script, bans) == (is_banned(script, old bans) or meets_before(script, end, pattern))
    }

    if end < depth { continue }
    (slot, ban) = ban_on(terms_for(pattern, end, plan)) else never
    add_ban(edit bans, slot, ban, plan)
  }
}

fn terms_for(pattern: Pattern, end: Size, plan: ProofOnly<Plan>) -> Terms {
  proved require fits(pattern, plan.points) and fits_depth(pattern, end)
  claim result.size > 0 and are_terms(plan, result) and every slot, _ in result { slot.step <= end }
  claim every script: Script { all_hold(result, script) == meets_at(script, end, pattern) }

  var terms = Terms()
  for at, condition in pattern {
    invariant (at == 0 or terms.size > 0)
      and are_terms(plan, terms)
      and every slot, _ in terms { slot.step <= end }

    narrow(edit terms, Slot { step: end - condition.age, point: condition.point }, condition.bins)
  }

  terms
}

pub fn add_ban(edit bans: Bans, slot: Slot, take ban: Ban, plan: ProofOnly<Plan>) {
  proved require are_bans(plan, bans) and slot.step < bans.size and ban.suits(plan, slot)
  claim bans.size == old bans.size and are_bans(plan, bans)
  claim every script: Script {
    is_banned(script, bans) == (is_banned(script, old bans) or ban.catches(script, slot))
  }

  // One that blames no other slot goes first, since it lets a search go back furthest.
  edit known = bans[slot.step][slot.point]
  if ban.earlier.is_empty() { known.insert(0, ban) } else { known.push(ban) }
}

// Turns terms that mustn't all hold into a ban on the last of their slots, if they have any.
pub fn ban_on(take terms: Terms) -> (Slot, Ban)? {
  claim (result is none) == (terms.size == 0)
  claim if result is some((slot, ban)) {
    terms.get(slot) == ban.bins
      and (every earlier, bins in ban.earlier {
        earlier.is_before(slot) and terms.get(earlier) == bins
      })
      and every script: Script { ban.catches(script, slot) == all_hold(terms, script) }
  }

  var last: Slot? = none
  for slot, _ in terms {
    invariant if last is some(known) { terms.has(known) }
    invariant every done, _ in terms {
      _rest.has(done) or (last is some(known) and not known.is_before(done))
    }

    if last is not some(known) or known.is_before(slot) { last = slot }
  }

  slot = try last
  bins = try terms.swap_remove(slot)
  (slot, Ban { earlier: terms, bins })
}

// Adds some more terms, all of which are on slots before some end.
pub fn narrow_all(edit terms: Terms, more: Terms, plan: ProofOnly<Plan>, end: ProofOnly<Slot>) {
  proved require are_terms(plan, terms) and are_before(terms, end)
  proved require are_terms(plan, more) and are_before(more, end)
  claim are_terms(plan, terms) and are_before(terms, end)
  claim every script: Script {
    if all_hold(terms, script) { all_hold(old terms, script) and all_hold(more, script) }
  }

  for slot, bins in more {
    invariant are_terms(plan, terms) and are_before(terms, end)

    narrow(edit terms, slot, bins)
  }
}

// Adds one more term.
fn narrow(edit terms: Terms, slot: Slot, bins: [Int]) {
  proved require is_rising(bins) and every _, listed in terms { is_rising(listed) }
  claim terms.get(slot) is some(left) and is_rising(left) and every bin in left { bins.has(bin) }
  claim every other: Slot { other == slot or terms.get(other) == (old terms).get(other) }
  claim every script: Script {
    all_hold(terms, script) == (all_hold(old terms, script) and is_in(script, slot, bins))
  }

  terms[slot] = if terms.get(slot) is some(before) {
    lists.in_both(before, bins)
  } else {
    copy bins
  }
}

// Whether a script's earlier slots put a ban in force.
pub fn Ban.applies_to(self, script: Script) -> Bool {
  proved require every _, bins in @earlier { is_rising(bins) }
  claim result == all_hold(@earlier, script)

  @earlier.all((slot, bins) => {
    script.get(slot.step)?.get(slot.point) is some(bin) and has_rising(bins, bin)
  })
}

// The claims above are written in terms of these definitions, which are never compiled.

pub spec fn is_in(script: Script, slot: Slot, bins: [Int]) -> Bool {
  bin_at(script, slot.step, slot.point) is some(bin) and bins.has(bin)
}

pub spec fn all_hold(terms: Terms, script: Script) -> Bool {
  every slot, bins in terms { is_in(script, slot, bins) }
}

pub spec fn Ban.catches(self, script: Script, slot: Slot) -> Bool {
  is_in(script, slot, @bins) and all_hold(@earlier, script)
}

pub spec fn is_caught(script: Script, slot: Slot, bans: [Ban]) -> Bool {
  any ban in bans { ban.catches(script, slot) }
}

pub spec fn is_banned(script: Script, bans: Bans) -> Bool {
  any step, row in bans {
    any point, known in row { is_caught(script, Slot { step, point }, known) }
  }
}

pub spec fn meets_before(script: Script, steps: Int, pattern: Pattern) -> Bool {
  any end in 0..steps { meets_at(script, end, pattern) }
}

// Whether these are some of a slot's bins, in order.
pub spec fn are_bins_of(plan: Plan, slot: Slot, bins: [Int]) -> Bool {
  slot.point < plan.points.size
    and is_rising(bins)
    and every bin in bins { 0 <= bin < plan.points[slot.point].bins.size }
}

pub spec fn are_terms(plan: Plan, terms: Terms) -> Bool {
  every slot, bins in terms { are_bins_of(plan, slot, bins) }
}

pub spec fn are_before(terms: Terms, slot: Slot) -> Bool {
  every earlier, _ in terms { earlier.is_before(slot) }
}

pub spec fn Ban.suits(self, plan: Plan, slot: Slot) -> Bool {
  are_bins_of(plan, slot, @bins) and are_terms(plan, @earlier) and are_before(@earlier, slot)
}

pub spec fn are_bans(plan: Plan, bans: Bans) -> Bool {
  every step, row in bans {
    row.size == plan.points.size and every point, known in row {
      every ban in known { ban.suits(plan, Slot { step, point }) }
    }
  }
}
