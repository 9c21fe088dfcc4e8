// A point is something that tests observe, such as a currency, and its bins sort its values.
import json { Json }
import ./mistake { Mistake }

pub type Value = number(Int) | text(Text)

// A named range or category of values.
pub type Bin { pub readonly name: Text, members: Members }

pub Bin is Json

type Members = range(low: Int, high: Int) | texts(List<Text>) | others

// The numbers from low to high, including both.
pub fn Bin.between(name: Str, low: Int, high: Int) -> Bin {
  Bin { name, members: :range(low, high) }
}

pub fn Bin.exactly(name: Str, number: Int) -> Bin { Bin.between(name, number, number) }
pub fn Bin.at_least(name: Str, low: Int) -> Bin { Bin.between(name, low, Int.max_value()) }
pub fn Bin.at_most(name: Str, high: Int) -> Bin { Bin.between(name, Int.min_value(), high) }

// Any of these texts, spelled exactly so.
pub fn Bin.one_of(name: Str, texts: [Text]) -> Bin { Bin { name, members: :texts(copy texts) } }

// Every value that's in none of its point's other bins.
pub fn Bin.otherwise(name: Str) -> Bin { Bin { name, members: :others } }

fn Bin.lists(self, value: Value) -> Bool {
  match @members {
    :range(low, high) => value is :number(number) and low <= number <= high
    :texts(texts) => value is :text(text) and texts.has(text)
    :others => false
  }
}

fn Bin.is_empty(self) -> Bool {
  match @members {
    :range(low, high) => low > high
    :texts(texts) => texts.is_empty()
    :others => false
  }
}

fn Bin.overlaps(self, other: Bin) -> Bool {
  claim every value: Value {
    if @lists(value) and other.lists(value) { result }
  }

  match @members {
    :range(low, high) =>
      other.members is :range(other_low, other_high) and low <= other_high and other_low <= high
    :texts(texts) => other.members is :texts(others) and texts.any(text => others.has(text))
    :others => other.members is :others
  }
}

// A name for several of a point's bins, which are given by their indexes.
pub data Group is Json { name: Text, bins: List<Int> }

pub type Point {
  pub readonly name: Text,
  pub readonly bins: List<Bin>,
  pub readonly groups: List<Group> = [],
}
  claim @bins.size > 0
  claim are_apart(@bins)

pub fn Point.new(name: Str, bins: [Bin]) -> Point {
  if bins.is_empty() { fail Mistake.no_bins(name) }
  for at, bin in bins {
    if bin.is_empty() { fail Mistake.bin_is_empty(name, bin.name) }
    if bins[..at].any(earlier => earlier.name == bin.name) { fail Mistake.name_taken(bin.name) }

    // A value that was in two bins would meet goals for combinations that never happened together.
    if bins[..at].first_where(earlier => earlier.overlaps(bin)) is some(earlier) {
      fail Mistake.bins_overlap(name, earlier.name, bin.name)
    }
  }

  Point { name, bins: copy bins }
}

// Returns the index of the bin that a value is in, or none if it's in no bin.
pub fn Point.bin_for(self, value: Value) -> Int? {
  claim every at, bin in @bins {
    if bin.lists(value) { result == at }
  }

  claim if result is some(at) {
    0 <= at < @bins.size and (@bins[at].lists(value) or @bins[at].members is :others)
  }

  claim if result is none {
    every bin in @bins { bin.members is not :others }
  }

  @bins.find_where(bin => bin.lists(value)) else @bins.find_where(bin => bin.members is :others)
}

pub fn Point.add_group(edit self, name: Str, members: [Text]) {
  if @lookup(name) is not none { fail Mistake.name_taken(name) }
  @groups.push(Group { name, bins: @bins_named(members) })
}

// Returns the indexes of the bins that some names stand for, in declared order and without repeats.
pub fn Point.bins_named(self, names: [Text]) -> List<Int> {
  if names.is_empty() { fail Mistake.no_bins(@name) }
  indexes = names.flat_map(name => @lookup(name) else fail Mistake.no_such_bin(@name, name))
  Set.of(indexes).keys().sorted()
}

fn Point.lookup(self, name: Str) -> List<Int>? {
  if @bins.find_where(bin => bin.name == name) is some(at) { return [at] }
  @groups.first_where(group => group.name == name)?.bins
}

// Whether no value is listed by two of these bins.
spec fn are_apart(bins: [Bin]) -> Bool {
  every later in 0..bins.size {
    every earlier in 0..later {
      every value: Value {
        not (bins[earlier].lists(value) and bins[later].lists(value))
      }
    }
  }
}
