// The declarations of what matters. Names are checked and turned into indexes here, so that a typo
// is refused at once, and a declaration that's refused changes nothing.
import codec
import json { Json }
import sha256
import ./conditions { Condition, Pattern, Scene }
import ./history { History, Place }
import ./mistake { Mistake }
import ./points { Bin, Point, Value }
import ./tables { Goal, Table }

// One of the values that make up an observation.
pub data Reading { point: Text, value: Value }

pub Reading is Shown {
  fn text(self) -> Text {
    match @value {
      :number(number) => "{@point} = {number}"
      :text(text) => "{@point} = {json.quote(text)}"
    }
  }
}

// Some of a point's bins, by name.
pub data Selection { point: Text, bins: List<Text> }

// A pattern that has no goal.
pub data Rule is Json { pattern: Pattern, effect: Effect }

pub type Effect = ignore | ignore_sequence | forbid(name: Text)

pub type Plan {
  internal readonly points: List<Point> = [],
  internal readonly tables: List<Table> = [],
  internal readonly rules: List<Rule> = [],
}

pub fn Plan.new() -> Plan { Plan {} }

// Declares something that tests observe. Each of its bins needs `goal` hits.
pub fn Plan.point(edit self, name: Str, bins: [Bin], goal: Goal = 1) fails Mistake {
  claim if fails { identical(self, old self) }

  point = Point.new(name, bins)
  @add_table(name, goal, [any_bin(@points.size, point)])
  @points.push(point)
}

// Declares a point that has one bin for each of these texts.
pub fn Plan.categories(edit self, name: Str, texts: [Text], goal: Goal = 1) fails Mistake {
  @point(name, texts.map(text => Bin.one_of(text, [text])), goal)
}

// Names several of a point's bins. Rules and steps can use the name, and so do holes' descriptions.
pub fn Plan.group(edit self, name: Str, point: Str, bins: [Text]) fails Mistake {
  @points[@index_of(point)].add_group(name, bins)
}

// Declares that each combination of these points' bins needs `goal` hits.
pub fn Plan.combinations(edit self, name: Str, points: [Text], goal: Goal = 1) fails Mistake {
  if points.is_empty() { fail Mistake.no_points }
  @add_table(name, goal, @indexes_of(points).map(at => any_bin(at, @points[at])))
}

// Declares sequences of a point's values that matter. Each step lists some bins, and each way to
// take one bin from every step needs `goal` hits.
pub fn Plan.sequences(edit self, name: Str, point: Str, steps: [List<Text>], goal: Goal = 1)
    fails Mistake {
  @add_table(name, goal, @pattern_for_steps(point, steps))
}

// Declares that every sequence of `length` of a point's bins needs `goal` hits.
pub fn Plan.all_sequences(edit self, name: Str, point: Str, length: Size, goal: Goal = 1)
    fails Mistake {
  bins = @points[@index_of(point)].bins.map(bin => bin.name)
  @sequences(name, point, List.filled(length, bins), goal)
}

// Declares that a combination doesn't matter. It has no goal, and an observation that holds it
// counts toward no other goal either.
pub fn Plan.ignore(edit self, combination: [Selection]) fails Mistake {
  @rules.push(Rule { pattern: @pattern_for(combination), effect: :ignore })
}

// Declares a combination that must never be observed. It has no goal, and seeing it fails the run.
pub fn Plan.forbid(edit self, name: Str, combination: [Selection]) fails Mistake {
  @add_forbidden(name, @pattern_for(combination))
}

// Declares that no sequence that contains these steps has a goal. Its observations still count.
pub fn Plan.ignore_sequence(edit self, point: Str, steps: [List<Text>]) fails Mistake {
  @rules.push(Rule { pattern: @pattern_for_steps(point, steps), effect: :ignore_sequence })
}

// Declares a sequence that no test may go through. Each step lists the bins that match it.
pub fn Plan.forbid_sequence(edit self, name: Str, point: Str, steps: [List<Text>]) fails Mistake {
  @add_forbidden(name, @pattern_for_steps(point, steps))
}

fn Plan.add_forbidden(edit self, name: Str, take pattern: Pattern) {
  if @rules.any(rule => rule.effect == :forbid(name)) { fail Mistake.name_taken(name) }
  @rules.push(Rule { pattern, effect: :forbid(name) })
}

fn Plan.pattern_for(self, combination: [Selection]) -> Pattern {
  if combination.is_empty() { fail Mistake.no_points }
  indexes = @indexes_of(combination.map(selection => selection.point))
  List.filled_by(indexes.size, at => {
    Condition { point: indexes[at], bins: @points[indexes[at]].bins_named(combination[at].bins) }
  })
}

fn Plan.pattern_for_steps(self, name: Str, steps: [List<Text>]) -> Pattern {
  point = @index_of(name)
  if steps.size < 2 { fail Mistake.too_few_steps }
  List.filled_by(steps.size, at => {
    Condition { point, age: steps.size - 1 - at, bins: @points[point].bins_named(steps[at]) }
  })
}

fn Plan.add_table(edit self, name: Str, goal: Goal, take axes: List<Condition>) {
  if @tables.any(each => each.name == name) { fail Mistake.name_taken(name) }
  @tables.push(Table.new(name, goal, axes))
}

fn any_bin(index: Int, point: Point) -> Condition {
  Condition { point: index, bins: List.filled_by(point.bins.size, bin => bin) }
}

fn Plan.index_of(self, name: Str) -> Int {
  @points.find_where(point => point.name == name) else fail Mistake.no_such_point(name)
}

fn Plan.indexes_of(self, names: [Text]) -> List<Int> {
  for at, name in names {
    if names[..at].has(name) { fail Mistake.point_repeated(name) }
  }

  names.map(name => @index_of(name))
}

// Sorts an observation's values into bins, and returns a place for each of the plan's points.
internal fn Plan.places_for(self, readings: [Reading]) -> List<Place> {
  claim if succeeds { @are_places_of(result, readings) }

  var places = List.filled(@points.size, Place.absent)
  for reading in readings {
    at = @index_of(reading.point)
    if places[at] is not :absent { fail Mistake.point_repeated(reading.point) }
    places[at] = if @points[at].bin_for(reading.value) is some(bin) { :bin(bin) } else { :stray }
  }

  places
}

// Whether each reading is in its own point's bin, and no point has a place without a reading.
spec fn Plan.are_places_of(self, places: [Place], readings: [Reading]) -> Bool {
  places.size == @points.size
    and (every reading in readings {
      any at, point in @points { is_place_of(places[at], point, reading) }
    })
    and every at, point in @points {
      places[at] is :absent or any reading in readings { is_place_of(places[at], point, reading) }
    }
}

spec fn is_place_of(place: Place, point: Point, reading: Reading) -> Bool {
  point.name == reading.point
    and if point.bin_for(reading.value) is some(bin) { place == :bin(bin) } else { place is :stray }
}

internal fn Plan.ignores(self, scene: Scene) -> Bool {
  @rules.any(rule => rule.effect is :ignore and scene.meets(rule.pattern))
}

// Returns a history with nothing in it, and room for all that a condition could ask about.
internal fn Plan.blank_history(self) -> History {
  claim result.is_blank()

  var depth: Size = 0
  for table in @tables { depth = max(depth, table.axes[0].age) }
  for rule in @rules { depth = max(depth, rule.pattern[0].age) }
  History.blank(@points.size, depth)
}

// Returns a hash of every declaration, which tells plans apart without keeping a copy of either.
internal fn Plan.fingerprint(self) -> Text {
  points = @points.map(point => (point.name, point.bins, point.groups))
  tables = @tables.map(table => (table.name, table.goal, table.axes))
  codec.hex(sha256.sha256(json.encode((points, tables, copy @rules))))
}

// Returns the index of the table that has this name, and the cell that has these bins.
internal fn Plan.locate(self, name: Str, bins: [Text]) -> (Int, Int) {
  index = @tables.find_where(each => each.name == name) else fail Mistake.no_such_section(name)
  table = @tables[index]
  if bins.size != table.axes.size { fail Mistake.wrong_bin_count(name, table.axes.size) }

  positions = List.filled_by(bins.size, at => {
    axis = table.axes[at]
    point = @points[axis.point]
    axis.bins.find_where(bin => point.bins[bin].name == bins[at])
      else fail Mistake.no_such_bin(name, bins[at])
  })

  (index, table.grid.cell_at(positions))
}
