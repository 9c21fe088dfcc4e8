// What a test has just observed, in terms of bins, and the conditions that are asked of it.
import json { Json }
import ./history { History, Place, place_in }

// Holds if a point's value is in one of some bins. Both are given by their indexes in the plan. An
// age of 0 asks about this observation, and an age of 1 about the point's value before that.
pub data Condition is Json { point: Int, age: Size = 0, bins: List<Int> }

// Whether this asks about the value that another condition asked about, some values ago.
pub fn Condition.has_subject_of(self, other: Condition, ago: Size) -> Bool {
  @point == other.point and @age == other.age + ago
}

// Conditions that have to hold together. A sequence's come oldest first, and end at an age of 0.
pub type Pattern = List<Condition>

// Any other pattern is a combination, whose conditions are all about one observation.
pub fn is_sequence(pattern: Pattern) -> Bool {
  proved require pattern.size > 0

  pattern[0].age > 0
}

// Returns how many of a point's earlier values a pattern looks at.
pub fn depth_of(pattern: Pattern) -> Size {
  claim fits_depth(pattern, result)
  claim result == 0 or any condition in pattern { condition.age == result }

  var depth: Size = 0
  for condition in pattern { depth = max(depth, condition.age) }

  depth
}

// All that a condition can look at: one observation, and what its own test saw before it.
pub data Scene { places: [Place], earlier: read History }

// Returns the bin that a condition asks about, or none if there was no such value in any bin.
pub fn Scene.bin_for(self, condition: Condition) -> Int? {
  claim if @earlier.remembers(condition.point, condition.age) {
    result == bin_in(@earlier.all, @places, condition)
  }

  place = if condition.age == 0 {
    try @places.get(condition.point)
  } else {
    @earlier.place(condition.point, condition.age)
  }

  if place is :bin(bin) { bin } else { none }
}

pub fn Scene.meets(self, pattern: Pattern) -> Bool {
  // A test's first observation completes no sequence, whatever other tests saw before it.
  claim if @earlier.is_blank() and any condition in pattern { condition.age > 0 } { not result }
  claim if @remembers(pattern) { result == is_met(pattern, @earlier.all, @places) }

  pattern.all(condition => @bin_for(condition) is some(bin) and condition.bins.has(bin))
}

// The claims above are written in terms of these definitions, which are never compiled.

// Whether an observation completes a pattern, given all that its test observed before it.
pub spec fn is_met(pattern: Pattern, earlier: [List<Place>], places: [Place]) -> Bool {
  every condition in pattern {
    bin_in(earlier, places, condition) is some(bin) and condition.bins.has(bin)
  }
}

pub spec fn bin_in(earlier: [List<Place>], places: [Place], condition: Condition) -> Int? {
  place = if condition.age == 0 {
    places.get(condition.point) else :absent
  } else {
    place_in(earlier, condition.point, condition.age)
  }

  if place is :bin(bin) { bin } else { none }
}

pub spec fn Scene.remembers(self, pattern: Pattern) -> Bool {
  every condition in pattern { @earlier.remembers(condition.point, condition.age) }
}

// Whether a pattern looks at no more than some number of a point's earlier values.
pub spec fn fits_depth(pattern: Pattern, depth: Int) -> Bool {
  every condition in pattern { condition.age <= depth }
}

// Whether a pattern ends at the newest observation, reaches back no further than it has conditions
// for, and asks about no value twice.
pub spec fn is_proper(pattern: Pattern) -> Bool {
  pattern.size > 0 and pattern[pattern.size - 1].age == 0 and every at, condition in pattern {
    condition.age < pattern.size and every earlier in 0..at {
      pattern[earlier].point != condition.point or pattern[earlier].age != condition.age
    }
  }
}
