// How the scripts check a time or an answer.
import situations { Section }

data TooSlow { what: Text, took: Duration }
data Wrong { what: Text }

pub fn is_in_a_hole(section: Section, bins: [Int]) -> Bool {
  named = List.filled_by(bins.size, at => (at, "{bins[at]}"))
  section.holes.any(hole => named.all(((at, name)) => hole.sides[at].bins.has(name)))
}

pub fn check_time(what: Str, start: MonotonicTime, limit: Duration) {
  took = Clock.monotonic() - start
  if took > limit { fail TooSlow { what, took } }
  Console.print("{what}: {took}")
}

pub fn check_answer(what: Str, is_right: Bool) {
  if not is_right { fail Wrong { what } }
}
