// A point is something that tests observe, such as a currency, and its bins sort its values.
import json { Json }
import ./lists { are_indexes }
import ./mistake { Mistake }

pub type Value = number(Int) | text(Text)

// A named range or category of values.
pub type Bin { pub readonly name: Text, members: Members }

pub Bin is Json

type Members = range(low: Int, high: Int) | texts(List<Text>) | others

// The numbers from low to high, including both.
pub fn Bin.between(name: Str, low: Int, high: Int) -> Bin {
  claim result.name == name
  claim every value: Value {
    result.lists(value) == (value is :number(number) and number >= low and number <= high)
  }

  Bin { name, members: :range(low, high) }
}

pub fn Bin.exactly(name: Str, number: Int) -> Bin { Bin.between(name, number, number) }
pub fn Bin.at_least(name: Str, low: Int) -> Bin { Bin.between(name, low, Int.max_value()) }
pub fn Bin.at_most(name: Str, high: Int) -> Bin { Bin.between(name, Int.min_value(), high) }

// Any of these texts, spelled exactly so.
pub fn Bin.one_of(name: Str, texts: [Text]) -> Bin {
  claim result.name == name
  claim every value: Value {
    result.lists(value) == (value is :text(text) and texts.has(text))
  }

  Bin { name, members: :texts(copy texts) }
}

// Every value that's in none of its point's other bins.
pub fn Bin.otherwise(name: Str) -> Bin { Bin { name, members: :others } }

fn Bin.lists(self, value: Value) -> Bool {
  match @members {
    :range(low, high) => value is :number(number) and low <= number <= high
    :texts(texts) => value is :text(text) and texts.has(text)
    :others => false
  }
}

fn Bin.is_empty(self) -> Bool {
  match @members {
    :range(low, high) => low > high
    :texts(texts) => texts.is_empty()
    :others => false
  }
}

fn Bin.overlaps(self, other: Bin) -> Bool {
  claim every value: Value {
    if @lists(value) and other.lists(value) { result }
  }

  match @members {
    :range(low, high) =>
      other.members is :range(other_low, other_high) and low <= other_high and other_low <= high
    :texts(texts) => other.members is :texts(others) and texts.any(text => others.has(text))
    :others => other.members is :others
  }
}

// A name for several of a point's bins, which are given by their indexes.
pub data Group is Json { name: Text, bins: List<Int> }

pub type Point {
  pub readonly name: Text,
  pub readonly bins: List<Bin>,
  pub readonly groups: List<Group> = [],
}
  claim @bins.size > 0
  claim are_apart(@bins)
  claim every bin in @bins { not bin.is_empty() }
  claim every at, bin in @bins {
    every earlier in @bins[..at] { not (earlier.members is :others and bin.members is :others) }
  }
  claim every group in @groups { are_indexes(group.bins, @bins.size) }

  // A name stands for one bin or one group.
  claim @bins.all_distinct(bin => bin.name) and @groups.all_distinct(group => group.name)
  claim every group in @groups {
    every bin in @bins { bin.name != group.name }
  }

pub fn Point.new(name: Str, bins: [Bin]) -> Point {
  claim if succeeds {
    result.name == name and result.bins == bins and result.groups.is_empty()
  }

  if bins.is_empty() { fail Mistake.no_bins(name) }
  for at, bin in bins {
    if bin.is_empty() { fail Mistake.bin_is_empty(name, bin.name) }
    if bins[..at].any(earlier => earlier.name == bin.name) { fail Mistake.name_taken(bin.name) }

    // A value that was in two bins would meet goals for combinations that never happened together.
    if bins[..at].first_where(earlier => earlier.overlaps(bin)) is some(earlier) {
      fail Mistake.bins_overlap(name, earlier.name, bin.name)
    }
  }

  Point { name, bins: copy bins }
}

// Returns the index of the bin that a value is in, or none if it's in no bin.
pub fn Point.bin_for(self, value: Value) -> Int? {
  claim every at, bin in @bins {
    if bin.lists(value) { result == at }
  }

  claim if result is some(at) {
    0 <= at < @bins.size and (@bins[at].lists(value) or @bins[at].members is :others)
  }

  claim if result is none {
    every bin in @bins { bin.members is not :others }
  }

  @bins.find_where(bin => bin.lists(value)) else @bins.find_where(bin => bin.members is :others)
}

// Returns a value that's in one of the bins.
pub fn Point.value_in(self, at: Int) -> Value {
  require 0 <= at < @bins.size
  claim @bin_for(result) == at

  match @bins[at].members {
    :range(low, high) => :number(0.clamp(low, high))
    :texts(texts) => :text(texts[0])
    :others => if @free_number() is some(number) { :number(number) } else { :text(@free_text()) }
  }
}

// Returns a number that no bin lists, if there is one and the point isn't for texts.
fn Point.free_number(self) -> Int? {
  claim if result is some(number) { not @lists(:number(number)) }

  // If 0 is taken and another number is free, then so is one that's next to a range.
  var candidates: List<Int> = [0]
  for bin in @bins {
    if bin.members is :texts(_) { return none }
    :range(low, high) = bin.members else continue
    if high.checked_add(1) is some(above) { candidates.push(above) }
    if low.checked_sub(1) is some(below) { candidates.push(below) }
  }

  candidates.first_where(number => not @lists(:number(number)))
}

fn Point.free_text(self) -> Text {
  claim not @lists(:text(result))

  if not @lists(:text("other")) { return "other" }

  // This is longer than any that's listed.
  var longest: Text = ""
  for at, bin in @bins {
    invariant every done in @bins[..at] {
      if done.members is :texts(texts) {
        every text in texts { text.size <= longest.size }
      }
    }

    if bin.members is :texts(texts) and texts.max_by(text => text.size) is some(text) {
      if text.size > longest.size { longest = text }
    }
  }

  longest + "?"
}

fn Point.lists(self, value: Value) -> Bool { @bins.any(bin => bin.lists(value)) }

pub fn Point.add_group(edit self, name: Str, members: [Text]) {
  claim if fails { identical(self, old self) }
  claim @name == old @name and @bins == old @bins and (old @groups).is_prefix_of(@groups)
  claim if succeeds {
    @groups.size == old @groups.size + 1
      and @groups.last() is some(group)
      and group.name == name
      and (old self).are_named(group.bins, members)
  }

  if @lookup(name) is not none { fail Mistake.name_taken(name) }
  @groups.push(Group { name, bins: @bins_named(members) })
}

// Returns the indexes of the bins that some names stand for, in declared order and without repeats.
pub fn Point.bins_named(self, names: [Text]) -> List<Int> {
  claim if succeeds {
    are_indexes(result, @bins.size) and @are_named(result, names)
  }

  if names.is_empty() { fail Mistake.no_bins(@name) }
  var is_named = List.filled(@bins.size, false)
  for at, name in names {
    invariant at == 0 or is_named.has(true)
    invariant every bin, is_in in is_named {
      is_in == any earlier in names[..at] { @goes_by(bin, earlier) }
    }

    bins = @lookup(name) else fail Mistake.no_such_bin(@name, name)
    lists.set_all(edit is_named, bins, true)
    prove is_named[bins[0]]
  }

  lists.indexes_where(is_named)
}

fn Point.lookup(self, name: Str) -> List<Int>? {
  claim if result is some(bins) {
    are_indexes(bins, @bins.size)
      and every bin in 0..@bins.size { bins.has(bin) == @goes_by(bin, name) }
  }

  if @bins.find_where(bin => bin.name == name) is some(at) { return [at] }
  @groups.first_where(group => group.name == name)?.bins
}

// The claims above are written in terms of these definitions, which are never compiled.

// Whether these are all the bins that some names stand for, and no others.
pub spec fn Point.are_named(self, bins: [Int], names: [Text]) -> Bool {
  every bin in 0..@bins.size {
    bins.has(bin) == any name in names { @goes_by(bin, name) }
  }
}

// Whether a name is a bin's own, or that of a group which has the bin.
pub spec fn Point.goes_by(self, bin: Int, name: Str) -> Bool {
  @bins.get(bin)?.name == name
    or any group in @groups { group.name == name and group.bins.has(bin) }
}

// Whether no value is listed by two of these bins.
spec fn are_apart(bins: [Bin]) -> Bool {
  every later in 0..bins.size {
    every earlier in 0..later {
      every value: Value {
        not (bins[earlier].lists(value) and bins[later].lists(value))
      }
    }
  }
}
