// The bins that one test saw last at each point, from which its sequences are matched.

// What one observation says about one point. A stray is a value that's in no bin.
pub type Place = absent | stray | bin(Int)

// For each point, its last few places, newest first. Every test starts with a blank one.
pub type History { recent: List<List<Place>> }

// The depth is how many earlier values the plan's longest sequence looks at.
pub fn History.blank(point_count: Size, depth: Size) -> History {
  claim result.is_blank()

  History { recent: List.filled(point_count, List.filled(depth, Place.absent)) }
}

// Returns a point's place in an earlier observation. An age of 1 is the last one that had the
// point.
pub fn History.place(self, point: Int, age: Int) -> Place {
  require age >= 1

  @recent.get(point)?.get(age - 1) else :absent
}

pub fn History.add(edit self, places: [Place]) {
  require places.size == @recent.size
  claim @follows(old self, places)

  for point, place in places {
    if place is :absent { continue }
    @recent[point].insert(0, place)
    @recent[point].pop()
  }
}

pub spec fn History.is_blank(self) -> Bool {
  every point: Int {
    every age: Int {
      if age >= 1 { @place(point, age) is :absent }
    }
  }
}

// Whether this is an earlier history with one more observation, and nothing else.
pub spec fn History.follows(self, before: History, places: [Place]) -> Bool {
  @recent.size == places.size
    and before.recent.size == places.size
    and every point, place in places { @recent[point] == shifted(before.recent[point], place) }
}

spec fn shifted(recent: [Place], place: Place) -> [Place] {
  if place is :absent { recent } else { ([place] + recent)[..recent.size] }
}
