// Sorts the values that a test observed into their points' bins.
import json
import ./history { Place }
import ./mistake { Mistake }
import ./plan { Plan }
import ./points { Point, Value }

// One of the values that make up an observation.
pub data Reading { point: Text, value: Value }

pub Reading is Shown {
  fn text(self) -> Text {
    match @value {
      :number(number) => "{@point} = {number}"
      :text(text) => "{@point} = {json.quote(text)}"
    }
  }
}

// Returns a place for each of the plan's points.
pub fn places_for(plan: Plan, readings: [Reading]) -> List<Place> {
  claim succeeds == are_accepted(plan, readings)
  claim if succeeds { are_places_of(plan, result, readings) }

  var places = List.filled(plan.points.size, Place.absent)
  for reading in readings {
    at = plan.index_of(reading.point)
    if places[at] is not :absent { fail Mistake.point_repeated(reading.point) }
    places[at] = if plan.points[at].bin_for(reading.value) is some(bin) {
      :bin(bin)
    } else {
      :stray
    }
  }

  places
}

// The claims above are written in terms of these definitions, which are never compiled.

// Whether each reading is of a declared point, and no two are of the same one.
pub spec fn are_accepted(plan: Plan, readings: [Reading]) -> Bool {
  readings.all_distinct(reading => reading.point) and every reading in readings {
    any point in plan.points { point.name == reading.point }
  }
}

// Whether each reading is in its own point's bin, and no point has a place without a reading.
pub spec fn are_places_of(plan: Plan, places: [Place], readings: [Reading]) -> Bool {
  places.size == plan.points.size
    and (every reading in readings {
      any at, point in plan.points { is_place_of(places[at], point, reading) }
    })
    and every at, point in plan.points {
      places[at] is :absent or any reading in readings { is_place_of(places[at], point, reading) }
    }
}

spec fn is_place_of(place: Place, point: Point, reading: Reading) -> Bool {
  point.name == reading.point
    and if point.bin_for(reading.value) is some(bin) { place == :bin(bin) } else { place is :stray }
}
