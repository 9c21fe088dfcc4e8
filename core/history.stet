// The bins that one test saw last at each point, from which its sequences are matched.

// What one observation says about one point. A stray is a value that's in no bin.
pub type Place = absent | stray | bin(Int)

// Every test starts with a blank one.
pub type History {
  // How many earlier values the plan's longest sequence looks at.
  pub readonly depth: Size,

  // For each point, its last few places, newest first.
  recent: List<List<Place>>,

  // Every observation that was ever added, oldest first. Only proofs keep this.
  pub readonly all: ProofOnly<List<List<Place>>>,
}
  // As far back as it goes, what's remembered is what happened.
  claim every point, places in @recent {
    places.size == @depth and every at, place in places { place == place_in(@all, point, at + 1) }
  }

pub fn History.blank(point_count: Size, depth: Size) -> History {
  claim result.is_blank() and result.has_shape(point_count, depth)

  recent = List.filled(point_count, List.filled(depth, Place.absent))
  History { depth, recent, all: proof_only([]) }
}

pub fn History.has_shape(self, point_count: Size, depth: Size) -> Bool {
  @recent.size == point_count and @depth == depth
}

// Returns a point's place in an earlier observation. An age of 1 is the last one that had the
// point.
pub fn History.place(self, point: Int, age: Int) -> Place {
  require age >= 1
  claim result == if @remembers(point, age) { place_in(@all, point, age) } else { :absent }

  @recent.get(point)?.get(age - 1) else :absent
}

pub fn History.add(edit self, places: [Place]) {
  require places.size == @recent.size
  claim @follows(old self, places)

  for point, place in places {
    if place is :absent or @depth == 0 { continue }
    @recent[point].insert(0, place)
    @recent[point].pop()
  }

  @all = proof_only(@all + [places])
}

// The claims above are written in terms of these definitions, which are never compiled.

// Looks back through all of a test's observations for one of a point's places, however old.
pub spec fn place_in(observations: [List<Place>], point: Int, age: Int) -> Place {
  newest = observations.last() else return :absent
  older = observations[..observations.size - 1]
  place = newest.get(point) else :absent
  if place is :absent { return place_in(older, point, age) }
  if age <= 1 { place } else { place_in(older, point, age - 1) }
}

pub spec fn History.remembers(self, point: Int, age: Int) -> Bool {
  0 <= point < @recent.size and age <= @depth
}

pub spec fn History.is_blank(self) -> Bool { @all.size == 0 }

// Whether this is an earlier history with one more observation, and nothing else.
pub spec fn History.follows(self, before: History, places: [Place]) -> Bool {
  @all == before.all + [places] and @recent.size == before.recent.size and @depth == before.depth
}
