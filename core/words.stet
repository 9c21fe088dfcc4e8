// Puts holes, blocked goals and suggested observations into words.
import json
import ./conditions { Pattern, is_sequence }
import ./lists { are_indexes }
import ./plan { fits }
import ./points { Group, Point, Value }
import ./readings { Reading }

// The words that descriptions are made of, apart from names.
const own_words: List<Text> = ["and", "any", "anything", "but", "for", "is", "or", "then"]

// A way to name some of a point's bins.
type Wording = anything | anything_but(List<Int>) | any_of(Listing)

// Some of a point's groups, and some more of its bins.
data Listing { groups: List<Group>, bins: List<Int> }

// A hole's sides are given as a pattern, whose conditions have only the hole's bins.
pub fn describe_hole(points: [Point], sides: Pattern) -> Text {
  proved require fits(sides, points)

  if is_sequence(sides) {
    return sentence(points, sides, sides.map(side => phrase(points[side.point], side.bins)))
  }

  narrow = sides.filter(side => not is_whole(points[side.point], side.bins))
  whole = sides.filter(side => is_whole(points[side.point], side.bins))
  any_of_whole = whole.map(side => "any {spelled(points[side.point].name)}").join(" and ")
  if narrow.is_empty() { return any_of_whole }

  clauses = sentence(points, narrow, narrow.map(side => phrase(points[side.point], side.bins)))
  if whole.is_empty() { clauses } else { "{clauses}, for {any_of_whole}" }
}

// Names one goal's bin on each axis. It does so even for a point's only bin, where a hole would say
// "any" of that point.
pub fn describe_goal(points: [Point], axes: Pattern, bins: [Text]) -> Text {
  proved require fits(axes, points) and bins.size == axes.size

  sentence(points, axes, bins.map(bin => spelled(bin)))
}

pub fn describe_observation(bins: [Text], readings: [Reading]) -> Text {
  proved require bins.size == readings.size

  all_of(List.filled_by(bins.size, at => {
    clause(readings[at].point, with_value(bins[at], readings[at].value))
  }))
}

// The value follows the bin's name, unless it would only repeat it.
fn with_value(bin: Str, value: Value) -> Text {
  match value {
    :number(number) => "{spelled(bin)} ({number})"
    :text(text) => if text == bin { spelled(bin) } else { "{spelled(bin)} ({json.quote(text)})" }
  }
}

// Joins one phrase for each of a pattern's conditions. A sequence names its point only once.
fn sentence(points: [Point], pattern: Pattern, phrases: [Text]) -> Text {
  proved require pattern.size > 0 and phrases.size == pattern.size
  proved require every condition in pattern { 0 <= condition.point < points.size }

  if is_sequence(pattern) {
    return clause(points[pattern[0].point].name, phrases.join(", then "))
  }

  all_of(List.filled_by(pattern.size, at => clause(points[pattern[at].point].name, phrases[at])))
}

fn clause(point: Str, what: Str) -> Text { "{spelled(point)} is {what}" }
fn all_of(clauses: [Text]) -> Text { clauses.join(", and ") }

fn is_whole(point: Point, bins: [Int]) -> Bool {
  proved require are_indexes(bins, point.bins.size)
  claim result == every bin in 0..point.bins.size { bins.has(bin) }

  proof lists.has_all_when_full(bins, point.bins.size)
  bins.size == point.bins.size
}

fn phrase(point: Point, bins: [Int]) -> Text {
  proved require are_indexes(bins, point.bins.size)

  match wording_for(point, bins) {
    :anything => "anything"
    :anything_but(others) =>
      "anything but {alternatives(others.map(bin => spelled(point.bins[bin].name)))}"
    :any_of(listing) => alternatives(
      listing.groups.map(group => "any {spelled(group.name)}")
        + listing.bins.map(bin => spelled(point.bins[bin].name))
    )
  }
}

// Quotes a name that could be taken for part of the sentence, or that a reader couldn't see all of.
pub fn spelled(name: Str) -> Text {
  if name.split(' ').all(word => is_plain(word)) { name } else { json.quote(name) }
}

fn is_plain(word: Str) -> Bool {
  not word.is_empty()
    and not own_words.has(word.lower_ascii())
    and not word.char_list().any(char => {
      char is ',' | '"' or char.is_space() or char.is_unsafe_to_print()
    })
}

// Names some of a point's bins, in as few terms as it can.
fn wording_for(point: Point, bins: [Int]) -> Wording {
  proved require are_indexes(bins, point.bins.size)
  claim result.is_about(point)
  claim every bin in 0..point.bins.size { result.includes(bin) == bins.has(bin) }

  if bins.size > 1 and is_whole(point, bins) { return :anything }

  listing = listing_for(point, bins)
  var is_other = List.filled(point.bins.size, true)
  lists.set_all(edit is_other, bins, false)
  others = lists.indexes_where(is_other)
  if 0 < others.size < listing.groups.size + listing.bins.size - 1 {
    :anything_but(others)
  } else {
    :any_of(listing)
  }
}

// Takes each group whose bins are all there, largest first, and then the bins that are left.
fn listing_for(point: Point, bins: [Int]) -> Listing {
  claim every group in result.groups { point.groups.has(group) }
  claim every bin: Int { result.includes(bin) == bins.has(bin) }

  chosen = Set.of(bins)
  var groups = List<Group>(), named = Set<Int>()
  for group in point.groups.sorted_by(each => -each.bins.size) {
    invariant every taken in groups { point.groups.has(taken) }
    invariant every bin: Int {
      named.has(bin) == any taken in groups { taken.bins.has(bin) }
    }

    invariant every bin in named { bins.has(bin) }

    if group.bins.all(bin => chosen.has(bin)) and group.bins.count(bin => not named.has(bin)) > 1 {
      groups.push(group)
      named.extend(group.bins)
    }
  }

  Listing { groups, bins: bins.filter(bin => not named.has(bin)) }
}

// Joins terms as in "a, b or c".
fn alternatives(terms: [Text]) -> Text {
  proved require terms.size > 0

  last = terms.size - 1
  if last == 0 { terms[0] } else { "{terms[..last].join(", ")} or {terms[last]}" }
}

// The claims above are written in terms of these definitions, which are never compiled.

// Whether a reader would take a wording to include a bin.
spec fn Wording.includes(self, bin: Int) -> Bool {
  match self {
    :anything => true
    :anything_but(others) => not others.has(bin)
    :any_of(listing) => listing.includes(bin)
  }
}

spec fn Listing.includes(self, bin: Int) -> Bool {
  @bins.has(bin) or any group in @groups { group.bins.has(bin) }
}

// Whether a wording's list has something in it, and only a point's own groups and bins.
spec fn Wording.is_about(self, point: Point) -> Bool {
  match self {
    :anything => true
    :anything_but(others) => are_indexes(others, point.bins.size)
    :any_of(listing) => listing.groups.size + listing.bins.size > 0
      and (every group in listing.groups { point.groups.has(group) })
      and every bin in listing.bins { 0 <= bin < point.bins.size }
  }
}
