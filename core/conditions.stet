// What a test has just observed, in terms of bins, and the conditions that are asked of it.

// What one observation says about one point. A stray is a value that's in no bin.
pub type Place = absent | stray | bin(Int)

// Holds if a point's value is in one of some bins. Both are given by their indexes in the plan.
pub data Condition { point: Int, bins: List<Int> }

pub fn Condition.has_same_subject(self, other: Condition) -> Bool { @point == other.point }

// Conditions that have to hold together.
pub type Pattern = List<Condition>

// All that a condition can look at.
pub type Scene { pub readonly places: List<Place> }

pub fn Scene.new(take places: List<Place>) -> Scene { Scene { places } }

// Returns the bin that a condition asks about, or none if there was no such value in any bin.
pub fn Scene.bin_for(self, condition: Condition) -> Int? {
  :bin(bin) = try @places.get(condition.point) else return none
  bin
}

pub fn Scene.meets(self, pattern: Pattern) -> Bool {
  pattern.all(condition => @bin_for(condition) is some(bin) and condition.bins.has(bin))
}
