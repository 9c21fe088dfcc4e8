// Puts a hole into words.
import ./conditions { Pattern }
import ./points { Point }

// A hole's sides are given as a pattern, whose conditions have only the hole's bins.
pub fn describe(points: [Point], sides: Pattern) -> Text {
  if sides[0].age > 0 {
    point = points[sides[0].point]
    return "{point.name} is {sides.map(side => phrase(point, side.bins)).join(", then ")}"
  }

  narrow = sides.filter(side => side.bins.size < points[side.point].bins.size)
  whole = sides.filter(side => side.bins.size == points[side.point].bins.size)
  any_of_whole = whole.map(side => "any {points[side.point].name}").join(" and ")
  if narrow.is_empty() { return any_of_whole }

  clauses =
    narrow.map(side => "{points[side.point].name} is {phrase(points[side.point], side.bins)}")
  if whole.is_empty() {
    clauses.join(", and ")
  } else {
    "{clauses.join(", and ")}, for {any_of_whole}"
  }
}

// Names some of a point's bins, in as few terms as it can.
fn phrase(point: Point, bins: [Int]) -> Text {
  if bins.size > 1 and bins.size == point.bins.size { return "anything" }

  terms = terms_for(point, bins)
  chosen = Set.of(bins)
  others = List.filled_by(point.bins.size, bin => bin).filter(bin => not chosen.has(bin))
  if others.size + 1 < terms.size {
    "anything but {alternatives(others.map(bin => point.bins[bin].name))}"
  } else {
    alternatives(terms)
  }
}

// Names each group whose bins are all there, largest first, and then the bins that are left.
fn terms_for(point: Point, bins: [Int]) -> List<Text> {
  chosen = Set.of(bins)
  var terms = List<Text>(), named = Set<Int>()
  for group in point.groups.sorted_by(each => -each.bins.size) {
    if group.bins.all(bin => chosen.has(bin)) and group.bins.count(bin => not named.has(bin)) > 1 {
      terms.push("any {group.name}")
      named.extend(group.bins)
    }
  }

  terms + bins.filter(bin => not named.has(bin)).map(bin => point.bins[bin].name)
}

// Joins terms as in "a, b or c".
fn alternatives(terms: [Text]) -> Text {
  last = terms.size - 1
  if last == 0 { terms[0] } else { "{terms[..last].join(", ")} or {terms[last]}" }
}
