// A slow model that keeps every observation, and reads the rules straight from README.md and
// NOTES.md. It works with names alone, and calls nothing of the package's.
import situations { Mistake, Reading, Selection, Value }

pub type Members = range(low: Int, high: Int) | texts(List<Text>) | others
pub data NamedBin { name: Text, members: Members }

// One of the calls that make a plan.
pub type Declaration =
  | point(name: Text, bins: List<NamedBin>, goal: Int)
  | categories(name: Text, texts: List<Text>, goal: Int)
  | group(name: Text, point: Text, bins: List<Text>)
  | combinations(name: Text, points: List<Text>, goal: Int)
  | sequences(name: Text, point: Text, steps: List<List<Text>>, goal: Int)
  | all_sequences(name: Text, point: Text, length: Size, goal: Int)
  | ignore(List<Selection>)
  | forbid(name: Text, combination: List<Selection>)
  | ignore_sequence(point: Text, steps: List<List<Text>>)
  | forbid_sequence(name: Text, point: Text, steps: List<List<Text>>)

// The bin of each point that was observed, which is none for a value that's in no bin.
pub type Observation = Map<Text, Text?>

// All that one test observed.
pub type Script = List<Observation>

// Each side is a point of a combination or a step of a sequence, and names no groups.
pub data Shape { is_sequence: Bool = false, sides: List<Selection> }

pub data Goals { name: Text, goal: Int, shape: Shape }
pub data Rule { forbidden_as: Text?, shape: Shape }

pub data Model {
  points: Map<Text, List<NamedBin>> = Map(),

  // The bins of each group, by the names of its point and itself.
  groups: Map<(Text, Text), List<Text>> = Map(),

  goals: List<Goals> = [],
  rules: List<Rule> = [],
}

pub fn Model.of(declarations: [Declaration]) -> Model {
  var model = Model {}
  for declaration in declarations { model.declare(declaration) }

  model
}

pub fn Model.declare(edit self, declaration: Declaration) {
  match declaration {
    :point(name, bins, goal) => @add_point(name, bins, goal)
    :categories(name, texts, goal) =>
      @add_point(name, texts.map(text => NamedBin { name: text, members: :texts([text]) }), goal)
    :group(name, point, bins) => @groups[(point, name)] = @expanded(point, bins).bins
    :combinations(name, points, goal) => {
      sides = points.map(point => Selection { point, bins: @bin_names(point) })
      @goals.push(Goals { name, goal, shape: Shape { sides } })
    }
    :sequences(name, point, steps, goal) =>
      @goals.push(Goals { name, goal, shape: @sequence(point, steps) })
    :all_sequences(name, point, length, goal) => {
      shape = @sequence(point, List.filled(length, @bin_names(point)))
      @goals.push(Goals { name, goal, shape })
    }
    :ignore(sides) => @rules.push(Rule { forbidden_as: none, shape: @combination(sides) })
    :forbid(name, sides) => @rules.push(Rule { forbidden_as: name, shape: @combination(sides) })
    :ignore_sequence(point, steps) =>
      @rules.push(Rule { forbidden_as: none, shape: @sequence(point, steps) })
    :forbid_sequence(name, point, steps) =>
      @rules.push(Rule { forbidden_as: name, shape: @sequence(point, steps) })
  }
}

fn Model.add_point(edit self, name: Text, bins: [NamedBin], goal: Int) {
  @points[name] = copy bins
  sides: List<Selection> = [Selection { point: name, bins: @bin_names(name) }]
  @goals.push(Goals { name, goal, shape: Shape { sides } })
}

pub fn Model.bin_names(self, point: Text) -> List<Text> { @points[point].map(bin => bin.name) }

// Returns the bins that some bins and groups stand for, in declared order.
pub fn Model.expanded(self, point: Text, names: [Text]) -> Selection {
  named = names.flat_map(name => @groups.get((point, name)) else [name])
  Selection { point, bins: @bin_names(point).filter(bin => named.has(bin)) }
}

fn Model.combination(self, sides: [Selection]) -> Shape {
  Shape { sides: sides.map(side => @expanded(side.point, side.bins)) }
}

fn Model.sequence(self, point: Text, steps: [List<Text>]) -> Shape {
  Shape { is_sequence: true, sides: steps.map(step => @expanded(point, step)) }
}

// Returns what's wrong with the first reading that makes an observation be refused.
pub fn Model.mistake_in(self, readings: [Reading]) -> Mistake? {
  for at, reading in readings {
    if not @points.has(reading.point) { return :no_such_point(reading.point) }
    if readings[..at].any(earlier => earlier.point == reading.point) {
      return :point_repeated(reading.point)
    }
  }

  none
}

pub fn Model.sorted_into_bins(self, readings: [Reading]) -> Observation {
  Map.of(readings, reading => (reading.point, bin_of(@points[reading.point], reading.value)))
}

fn bin_of(bins: [NamedBin], value: Value) -> Text? {
  for bin in bins {
    match value {
      :number(number) => if bin.members is :range(low, high) and number >= low and number <= high {
        return bin.name
      }
      :text(text) => if bin.members is :texts(texts) and texts.has(text) { return bin.name }
    }
  }

  bins.first_where(bin => bin.members is :others)?.name
}

fn has_bin_of(observation: Observation, side: Selection) -> Bool {
  observation.get(side.point) is some(some(bin)) and side.bins.has(bin)
}

pub fn Shape.times_in(self, script: [Observation]) -> Int {
  if not @is_sequence {
    return script.count(observation => @sides.all(side => has_bin_of(observation, side)))
  }

  steps = script.filter(observation => observation.has(@sides[0].point))
  var found = 0
  for start in 0..=steps.size - @sides.size {
    if indexes(@sides.size).all(at => has_bin_of(steps[start + at], @sides[at])) { found += 1 }
  }

  found
}

// Lists every way to take one bin from each side.
pub fn Shape.cells(self) -> List<List<Text>> {
  var cells: List<List<Text>> = [[]]
  for side in @sides {
    cells = cells.flat_map(cell => side.bins.map(bin => cell + [bin]))
  }

  cells
}

pub fn Shape.narrowed_to(self, cell: [Text]) -> Shape {
  sides = indexes(cell.size).map(at => Selection { point: @sides[at].point, bins: [cell[at]] })
  Shape { is_sequence: @is_sequence, sides }
}

// A cell has a goal if the least that a test could do to hit it meets no rule.
pub fn Model.has_goal(self, shape: Shape, cell: [Text]) -> Bool {
  var least = Script()
  for at, bin in cell {
    if at == 0 or shape.is_sequence { least.push(Map()) }
    least[least.size - 1][shape.sides[at].point] = bin
  }

  @rules.all(rule => rule.shape.times_in(least) == 0)
}

pub fn Model.ignores(self, observation: Observation) -> Bool {
  @rules.any(rule => {
    rule.forbidden_as is none
      and not rule.shape.is_sequence
      and rule.shape.times_in([observation]) > 0
  })
}

// Counts the observations that complete a rule among all that their test observed. One that forbids
// is also completed among just those that weren't ignored.
pub fn Model.times_met(self, rule: Rule, script: Script) -> Int {
  if rule.forbidden_as is none { return rule.shape.times_in(script) }

  var counted = Script(), times = 0
  for at, observation in script {
    counts = not @ignores(observation)
    if counts { counted.push(observation) }
    if rule.shape.ends(script[..at + 1]) or (counts and rule.shape.ends(counted)) { times += 1 }
  }

  times
}

// Whether the last of some observations completes a shape.
fn Shape.ends(self, script: [Observation]) -> Bool {
  @times_in(script) > @times_in(script[..script.size - 1])
}

// Whether some tests have as much of everything that's counted as another test has.
pub fn Model.could_hold(self, all: [Script], script: Script) -> Bool {
  counted = all.map(each => each.filter(observation => not @ignores(observation)))
  own = script.filter(observation => not @ignores(observation))
  cells = @goals.flat_map(goals => goals.shape.cells().map(cell => goals.shape.narrowed_to(cell)))
  all.size >= 1
    and counted.flatten().size >= own.size
    and all.flatten().size - counted.flatten().size >= script.size - own.size
    and cells.all(cell => counted.sum(each => cell.times_in(each)) >= cell.times_in(own))
    and @rules.all(rule => all.sum(each => @times_met(rule, each)) >= @times_met(rule, script))
    and @points.keys().all(point => strays_in(all.flatten(), point) >= strays_in(script, point))
}

fn strays_in(observations: [Observation], point: Text) -> Int {
  observations.count(observation => observation.get(point) is some(none))
}

pub fn Model.is_clear(self, script: Script) -> Bool {
  @rules.all(rule => rule.shape.times_in(script) == 0)
}

// Tries every test that gives each point a bin and is just long enough to hit a cell.
pub fn Model.is_blocked(self, shape: Shape, cell: [Text]) -> Bool {
  points = @points.keys()
  whole = Shape { sides: points.map(point => Selection { point, bins: @bin_names(point) }) }
  observations: List<Observation> = whole.cells().map(bins => {
    Map.of(indexes(points.size), at => (points[at], some(bins[at])))
  })

  sides = shape.narrowed_to(cell).sides
  steps = if shape.is_sequence { sides.map(side => [side].list()) } else { [sides] }
  not @can_go_on([], steps.map(step => {
    observations.filter(observation => step.all(side => has_bin_of(observation, side)))
  }))
}

// Whether a test keeps clear of the rules, and still can with one of each step's observations.
fn Model.can_go_on(self, script: Script, steps: [List<Observation>]) -> Bool {
  if not @is_clear(script) { return false }
  choices = steps.first() else return true
  choices.any(next => @can_go_on(script + [next], steps[1..]))
}

pub fn indexes(size: Size) -> List<Int> { List.filled_by(size, at => at) }
