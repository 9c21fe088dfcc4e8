// The declarations of what matters. Names are checked and turned into indexes here, so that a typo
// is refused at once, and a declaration that's refused changes nothing.
import ./conditions { Condition, Pattern, depth_of, is_proper, fits_depth }
import ./lists { are_indexes, is_rising }
import ./mistake { Mistake }
import ./names { cell_named, has_names }
import ./points { Bin, Point }
import ./rules { Effect, Rule }
import ./tables { Goal, Table }

// Some of a point's bins, by name.
pub data Selection { point: Text, bins: List<Text> }

pub type Plan {
  internal readonly points: List<Point> = [],
  internal readonly tables: List<Table> = [],
  internal readonly rules: List<Rule> = [],

  // How many of a point's earlier values the longest sequence looks at.
  internal readonly depth: Size = 0,

  // These keep a declaration from looking through all of the earlier ones.
  point_indexes: Map<Text, Int> = Map(),
  table_indexes: Map<Text, Int> = Map(),
  forbidden_names: Set<Text> = Set(),
}
  claim every table in @tables { fits(table.axes, @points) and fits_depth(table.axes, @depth) }
  claim every rule in @rules {
    fits(rule.pattern, @points) and fits_depth(rule.pattern, @depth)
  }
  claim every table in @tables { is_proper(table.axes) }
  claim every rule in @rules { is_proper(rule.pattern) }

  // A point has a table of its own name, which is what keeps two points from sharing one.
  claim @points.all_distinct(point => point.name) and @tables.all_distinct(table => table.name)
  claim every point in @points {
    any table in @tables { table.name == point.name }
  }

  // Looking a name up finds just what looking through the list would.
  claim every at, point in @points { @point_indexes.get(point.name) == at }
  claim every name, at in @point_indexes { @points.get(at)?.name == name }
  claim every at, table in @tables { @table_indexes.get(table.name) == at }
  claim every name, at in @table_indexes { @tables.get(at)?.name == name }
  claim every name: Text {
    @forbidden_names.has(name) == any rule in @rules { rule.effect == :forbid(name) }
  }

  // No declaration takes back an earlier one, or changes what it means.
  claim every pub method { @extends(old self) }
  claim every pub method {
    if fails { identical(self, old self) }
  }

pub fn Plan.new() -> Plan { Plan {} }

// Declares something that tests observe. Each of its bins needs `goal` hits.
pub fn Plan.point(edit self, name: Str, bins: [Bin], goal: Goal = 1) fails Mistake {
  claim if succeeds {
    @points.size == old @points.size + 1
      and @points.last() is some(added)
      and added.name == name
      and added.bins == bins
  }

  claim if succeeds {
    @added_table(old self, name, goal) is some(table) and @crosses(table.axes, [name])
  }

  point = Point.new(name, bins)
  push_table(edit @tables, edit @table_indexes, name, goal, [any_bin(@points.size, point)])
  @point_indexes[name] = @points.size
  @points.push(point)
}

// Declares a point that has one bin for each of these texts.
pub fn Plan.categories(edit self, name: Str, texts: [Text], goal: Goal = 1) fails Mistake {
  claim if succeeds {
    @points.last() is some(added)
      and added.name == name
      and added.bins == texts.map(text => Bin.one_of(text, [text]))
      and @added_table(old self, name, goal) is some(table)
      and @crosses(table.axes, [name])
  }

  @point(name, texts.map(text => Bin.one_of(text, [text])), goal)
}

// Names several of a point's bins. Rules and steps can use the name, and so do holes' descriptions.
pub fn Plan.group(edit self, name: Str, point: Str, bins: [Text]) fails Mistake {
  claim if succeeds {
    any at, before in old @points {
      before.name == point
        and @points[at].groups.last() is some(group)
        and group.name == name
        and before.are_named(group.bins, bins)
    }
  }

  @points[@index_of(point)].add_group(name, bins)
}

// Declares that each combination of these points' bins needs `goal` hits.
pub fn Plan.combinations(edit self, name: Str, points: [Text], goal: Goal = 1) fails Mistake {
  claim if succeeds {
    @added_table(old self, name, goal) is some(table) and @crosses(table.axes, points)
  }

  if points.is_empty() { fail Mistake.no_points }
  @add_table(name, goal, @indexes_of(points).map(at => any_bin(at, @points[at])))
}

// Declares sequences of a point's values that matter. Each step lists some bins, and each way to
// take one bin from every step needs `goal` hits.
pub fn Plan.sequences(edit self, name: Str, point: Str, steps: [List<Text>], goal: Goal = 1)
    fails Mistake {
  claim if succeeds {
    @added_table(old self, name, goal) is some(table) and @asks_for_steps(table.axes, point, steps)
  }

  @add_table(name, goal, @pattern_for_steps(point, steps))
}

// Declares that every sequence of `length` of a point's bins needs `goal` hits.
pub fn Plan.all_sequences(edit self, name: Str, point: Str, length: Size, goal: Goal = 1)
    fails Mistake {
  claim if succeeds {
    @added_table(old self, name, goal) is some(table)
      and table.axes.size == length
      and every at, axis in table.axes { @is_any_bin(axis, point) and axis.age == length - 1 - at }
  }

  bins = @points[@index_of(point)].bins.map(bin => bin.name)

  // This comes first, since listing the steps of a far longer sequence would use up the memory.
  // A list holds at most 2^48 cells or steps, and 48 steps of two bins make that many cells.
  longest = if bins.size > 1 { 48 } else { 1 << 48 }
  if length > longest { fail Mistake.too_many_combinations(name) }
  @sequences(name, point, List.filled(length, bins), goal)
}

// Declares that a combination doesn't matter. It has no goal, and an observation that holds it
// counts toward no other goal either.
pub fn Plan.ignore(edit self, combination: [Selection]) fails Mistake {
  claim if succeeds {
    @added_rule(old self, :ignore) is some(pattern) and @asks_for_all(pattern, combination)
  }

  @add_rule(:ignore, @pattern_for(combination))
}

// Declares a combination that must never be observed. It has no goal, and seeing it fails the run.
pub fn Plan.forbid(edit self, name: Str, combination: [Selection]) fails Mistake {
  claim if succeeds {
    @added_rule(old self, :forbid(name)) is some(pattern) and @asks_for_all(pattern, combination)
  }

  @add_rule(:forbid(name), @pattern_for(combination))
}

// Declares that no sequence that contains these steps has a goal. Its observations still count.
pub fn Plan.ignore_sequence(edit self, point: Str, steps: [List<Text>]) fails Mistake {
  claim if succeeds {
    @added_rule(old self, :ignore_sequence) is some(pattern)
      and @asks_for_steps(pattern, point, steps)
  }

  @add_rule(:ignore_sequence, @pattern_for_steps(point, steps))
}

// Declares a sequence that no test may go through. Each step lists the bins that match it.
pub fn Plan.forbid_sequence(edit self, name: Str, point: Str, steps: [List<Text>]) fails Mistake {
  claim if succeeds {
    @added_rule(old self, :forbid(name)) is some(pattern) and @asks_for_steps(pattern, point, steps)
  }

  @add_rule(:forbid(name), @pattern_for_steps(point, steps))
}

fn Plan.add_rule(edit self, take effect: Effect, take pattern: Pattern) {
  proved require fits(pattern, @points) and is_proper(pattern)

  if effect is :forbid(name) {
    if @forbidden_names.has(name) { fail Mistake.name_taken(name) }
    @forbidden_names.add(name)
  }

  @depth = max(@depth, depth_of(pattern))
  @rules.push(Rule { pattern, effect })
}

fn Plan.pattern_for(self, combination: [Selection]) -> Pattern {
  claim if succeeds {
    fits(result, @points) and is_proper(result) and @asks_for_all(result, combination)
  }

  if combination.is_empty() { fail Mistake.no_points }
  indexes = @indexes_of(combination.map(selection => selection.point))
  List.filled_by(indexes.size, at => {
    Condition { point: indexes[at], bins: @points[indexes[at]].bins_named(combination[at].bins) }
  })
}

fn Plan.pattern_for_steps(self, name: Str, steps: [List<Text>]) -> Pattern {
  claim if succeeds {
    fits(result, @points) and is_proper(result) and @asks_for_steps(result, name, steps)
  }

  point = @index_of(name)
  if steps.size < 2 { fail Mistake.too_few_steps }
  List.filled_by(steps.size, at => {
    Condition { point, age: steps.size - 1 - at, bins: @points[point].bins_named(steps[at]) }
  })
}

fn Plan.add_table(edit self, name: Str, goal: Goal, take axes: List<Condition>) {
  proved require fits(axes, @points) and is_proper(axes)

  depth = depth_of(axes)
  push_table(edit @tables, edit @table_indexes, name, goal, axes)
  @depth = max(@depth, depth)
}

// This isn't a method, since a plan's claims don't hold while it has a point's table without the
// point.
fn push_table(
  edit tables: List<Table>,
  edit indexes: Map<Text, Int>,
  name: Str,
  goal: Goal,
  take axes: List<Condition>,
) {
  proved require every axis in axes { axis.bins.size > 0 and is_rising(axis.bins) }

  if indexes.has(name) { fail Mistake.name_taken(name) }
  table = Table.new(name, goal, axes)
  indexes[name] = tables.size
  tables.push(table)
}

fn any_bin(index: Int, point: Point) -> Condition {
  Condition { point: index, bins: List.filled_by(point.bins.size, bin => bin) }
}

internal fn Plan.index_of(self, name: Str) -> Int {
  claim if succeeds {
    @points.get(result)?.name == name
  } else {
    every point in @points { point.name != name }
  }

  @point_indexes.get(name) else fail Mistake.no_such_point(name)
}

fn Plan.indexes_of(self, names: [Text]) -> List<Int> {
  claim if succeeds {
    result.size == names.size and every at, index in result {
      @points.get(index)?.name == names[at] and every earlier in 0..at { result[earlier] != index }
    }
  }

  for at, name in names {
    if names[..at].has(name) { fail Mistake.point_repeated(name) }
  }

  names.map(name => @index_of(name))
}

// Returns the index of the table that has this name, and the cell that has these bins.
internal fn Plan.locate(self, name: Str, bins: [Text]) -> (Int, Int) {
  claim if succeeds { @is_location(result.0, result.1, name, bins) }
  claim every index, table in @tables {
    every cell in 0..table.grid.size {
      if @is_location(index, cell, name, bins) { succeeds and result == (index, cell) }
    }
  }

  index = @table_indexes.get(name) else fail Mistake.no_such_section(name)
  (index, cell_named(@points, @tables[index], bins))
}

// The claims above are written in terms of these definitions, which are never compiled.

// Whether a pattern asks about something, and only about points and bins that exist. A sequence
// is of one point.
pub spec fn fits(pattern: Pattern, points: [Point]) -> Bool {
  pattern.size > 0 and every condition in pattern {
    0 <= condition.point < points.size
      and (pattern[0].age == 0 or condition.point == pattern[0].point)
      and are_indexes(condition.bins, points[condition.point].bins.size)
  }
}

// Whether a table has this name, and one of its cells has these bins.
internal spec fn Plan.is_location(self, index: Int, cell: Int, name: Str, bins: [Text]) -> Bool {
  @tables.get(index) is some(table) and table.name == name and has_names(@points, table, cell, bins)
}

// Whether this plan has all that an earlier one had, in the same places.
spec fn Plan.extends(self, earlier: Plan) -> Bool {
  earlier.rules.is_prefix_of(@rules)
    and earlier.tables.is_prefix_of(@tables)
    and earlier.points.size <= @points.size
    and every at, point in earlier.points {
      @points[at].name == point.name
        and @points[at].bins == point.bins
        and point.groups.is_prefix_of(@points[at].groups)
    }
}

// Returns the one table that was added to an earlier plan, if no rule was.
spec fn Plan.added_table(self, earlier: Plan, name: Str, goal: Goal) -> Table? {
  if @tables.size != earlier.tables.size + 1 or @rules != earlier.rules { return none }
  table = @tables[earlier.tables.size]
  if table.name == name and table.goal == goal { table } else { none }
}

// Returns the pattern of the one rule that was added to an earlier plan, if nothing else was.
internal spec fn Plan.added_rule(self, earlier: Plan, effect: Effect) -> Pattern? {
  if @rules.size != earlier.rules.size + 1 { return none }
  if @points != earlier.points or @tables != earlier.tables { return none }
  rule = @rules[earlier.rules.size]
  if rule.effect == effect { rule.pattern } else { none }
}

// Whether a pattern asks for these selections, all in one observation.
internal spec fn Plan.asks_for_all(self, pattern: Pattern, combination: [Selection]) -> Bool {
  pattern.size == combination.size and every at, condition in pattern {
    condition.age == 0 and @asks_for(condition, combination[at].point, combination[at].bins)
  }
}

// Whether a pattern asks for these steps in a point's successive values, ending with the newest.
internal spec fn Plan.asks_for_steps(
  self,
  pattern: Pattern,
  point: Str,
  steps: [List<Text>],
) -> Bool {
  pattern.size == steps.size and every at, condition in pattern {
    condition.age == steps.size - 1 - at and @asks_for(condition, point, steps[at])
  }
}

// Whether a pattern asks for any bin of each of these points, all in one observation.
spec fn Plan.crosses(self, pattern: Pattern, points: [Text]) -> Bool {
  pattern.size == points.size
    and every at, condition in pattern { condition.age == 0 and @is_any_bin(condition, points[at]) }
}

internal spec fn Plan.asks_for(self, condition: Condition, name: Str, bins: [Text]) -> Bool {
  @points.get(condition.point) is some(point)
    and point.name == name
    and point.are_named(condition.bins, bins)
}

spec fn Plan.is_any_bin(self, condition: Condition, name: Str) -> Bool {
  @points.get(condition.point) is some(point)
    and point.name == name
    and every bin in 0..point.bins.size { condition.bins.has(bin) }
}
