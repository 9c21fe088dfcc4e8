// Draws whole plans, and observations for them. Generated values would seldom name what an earlier
// declaration declared, so these draw from a seed.
import random { Rng }
import situations { Reading, Selection, Value }
import ./model { Declaration, Members, Model, NamedBin }

// Every point's bins take their names from one list, so that a mix-up of points doesn't just fail.
const point_names: List<Text> = ["p", "q", "r", "s"]
const bin_names: List<Text> = ["a", "b", "c", "d", "e", "f"]
const texts: List<Text> = ["a", "A", "b", "c", "", "1", "é", "\"quoted\"\n", "d", "e", "f", "g"]

// Other names are made of these, so that they look like parts of a description.
const name_words: List<Text> = [
  "x", "x,", "or", "and", "is", "any", "anything", "but", "then", "for", "", "\"x\"", "\\", "\n",
]

// Returns a plain name, or sometimes an awkward one that isn't taken.
fn name_like(edit rng: Rng, plain: Text, taken: [Text]) -> Text {
  words = List.filled_by(rng.between(1, 3), _ => name_words[rng.below(name_words.size)])
  awkward = words.join(" ")
  if rng.chance(0.3) and not taken.has(awkward) { awkward } else { plain }
}

// Declarations come in any order, so a rule or a group may come before a point or a goal.
pub fn declarations(edit rng: Rng) -> List<Declaration> {
  var all = List<Declaration>(), so_far = Model {}
  for at in 0..rng.between(1, 14) {
    is_point = at == 0 or (so_far.points.size < point_names.size and rng.chance(0.3))
    next = if is_point {
      name = name_like(edit rng, point_names[so_far.points.size], so_far.points.keys())
      point(edit rng, name, bin_names.size)
    } else {
      about_points(edit rng, so_far, "n{at}")
    }

    so_far.declare(next)
    all.push(next)
  }

  all
}

// Draws a plan that's small enough to try every test of, and whose rules often block a goal.
pub fn tangled_declarations(edit rng: Rng) -> List<Declaration> {
  var all = point_names[..rng.between(2, 3)].map(name => point(edit rng, name, 3))
  points_only = Model.of(all)
  for at in 0..rng.between(1, 4) { all.push(about_points(edit rng, points_only, "n{at}")) }

  for at in 0..rng.between(1, 8) {
    sides = rng.sample(points_only.points.keys(), 2).map(point => {
      Selection { point, bins: rng.sample(points_only.bin_names(point), 1) }
    })

    point = sides[0].point
    pair = [sides[0].bins, some_bins(edit rng, points_only, point)]
    all.push(match rng.below(7) {
      0 | 1 => :ignore(sides)
      2 => :forbid("r{at}", sides)
      3 => :ignore_sequence(point, pair)
      4 => :forbid_sequence("r{at}", point, pair.reversed())
      else => :all_sequences("r{at}", point, rng.between(2, 3), rng.between(1, 3))
    })
  }

  all
}

fn point(edit rng: Rng, name: Text, most_bins: Int) -> Declaration {
  var names = List<Text>()
  for plain in rng.sample(bin_names, rng.between(1, most_bins)) {
    names.push(name_like(edit rng, plain, names))
  }

  goal = rng.between(1, 3)
  if rng.chance(0.2) { return :categories(name, names, goal) }

  // No two bins overlap, since each takes numbers or texts that are still free.
  var members = List<Members>(), free_texts = rng.sample(texts, texts.size), free_from = -2
  if rng.chance(0.4) { members.push(:others) }
  if rng.chance(0.3) { members.push(:range(Int.min_value(), -3)) }
  if rng.chance(0.3) { members.push(:range(20, Int.max_value())) }
  while members.size < names.size {
    if rng.chance(0.5) {
      members.push(:texts(free_texts.split_off(free_texts.size - rng.between(1, 2))))
    } else {
      low = free_from + rng.below(2)
      free_from = low + rng.between(1, 2)
      members.push(:range(low, free_from - 1))
    }
  }

  rng.shuffle(edit members)
  bins = List.filled_by(names.size, at => NamedBin { name: names[at], members: members[at] })
  :point(name, bins, goal)
}

fn about_points(edit rng: Rng, model: Model, name: Text) -> Declaration {
  points = rng.sample(model.points.keys(), rng.between(1, min(model.points.size, 3)))
  first = points[0]
  goal = rng.between(1, 3)
  match rng.below(12) {
    0..=2 => {
      group = name_like(edit rng, name, bins_and_groups(model, first))
      :group(group, first, some_bins(edit rng, model, first))
    }
    3..=5 => :combinations(name, points, goal)
    6 => :sequences(name, first, steps(edit rng, model, first, 4), goal)
    7 => :all_sequences(name, first, rng.between(2, 3), goal)
    8 => :ignore(combination(edit rng, model, points))
    9 => :forbid(name, combination(edit rng, model, points))
    10 => :ignore_sequence(first, steps(edit rng, model, first, 3))
    else => :forbid_sequence(name, first, steps(edit rng, model, first, 6))
  }
}

fn bins_and_groups(model: Model, point: Text) -> List<Text> {
  model.bin_names(point) + model.groups.keys().filter(key => key.0 == point).map(key => key.1)
}

// Names some of a point's bins and groups, in any order and perhaps twice.
fn some_bins(edit rng: Rng, model: Model, point: Text) -> List<Text> {
  names = bins_and_groups(model, point)
  List.filled_by(rng.between(1, 4), _ => names[rng.below(names.size)])
}

fn steps(edit rng: Rng, model: Model, point: Text, most: Int) -> List<List<Text>> {
  List.filled_by(rng.between(2, most), _ => some_bins(edit rng, model, point))
}

fn combination(edit rng: Rng, model: Model, points: [Text]) -> List<Selection> {
  points.map(point => Selection { point, bins: some_bins(edit rng, model, point) })
}

// Draws values for some of the points, in any order.
pub fn readings(edit rng: Rng, model: Model) -> List<Reading> {
  var points = model.points.keys().filter(_ => rng.chance(0.8))
  rng.shuffle(edit points)
  points.map(point => Reading { point, value: value(edit rng, model.points[point]) })
}

// Draws readings that are good, apart from one whose point is unknown or is given twice.
pub fn bad_readings(edit rng: Rng, model: Model) -> List<Reading> {
  var all = readings(edit rng, model)
  point = rng.choice(all.map(reading => reading.point) + ["typo"]) else panic("there's a choice")
  all.insert(rng.between(0, all.size), Reading { point, value: :text("a") })
  all
}

// Draws a declaration that's refused only once most of it has been accepted.
pub fn bad_declaration(edit rng: Rng, model: Model) -> Declaration {
  first = model.points.keys()[rng.below(model.points.size)]
  bins = some_bins(edit rng, model, first)
  taken = model.goals[rng.below(model.goals.size)].name
  match rng.below(9) {
    0 => :categories(taken, ["a"], 1)
    1 => :group("bad", first, bins + ["typo"])
    2 => :combinations(taken, [first], 1)
    3 => :sequences("bad", first, [bins, ["typo"]], 1)
    4 => :all_sequences(taken, first, 2, 1)
    5 => :ignore([Selection { point: first, bins }, Selection { point: "typo", bins }])
    6 => :forbid("bad", [Selection { point: first, bins }, Selection { point: first, bins }])
    7 => :ignore_sequence(first, [bins])
    else => :forbid_sequence("bad", first, [bins, bins, []])
  }
}

// Most values are in a bin. The rest are just outside one, or are anything.
fn value(edit rng: Rng, bins: [NamedBin]) -> Value {
  nudge = if rng.chance(0.15) { 1 } else { 0 }
  match bins[rng.below(bins.size)].members {
    :range(low, high) =>
      :number(if rng.chance(0.5) { low.saturating_sub(nudge) } else { high.saturating_add(nudge) })
    :texts(listed) if nudge == 0 => :text(listed[rng.below(listed.size)])
    else => if rng.chance(0.5) {
      :number(rng.between(-4, 21))
    } else {
      :text(texts[rng.below(texts.size)])
    }
  }
}
