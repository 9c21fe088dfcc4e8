// Reads a hole's description as a person would, and returns the sides that it names. What's in
// quotes is one name, and any other word may be part of the sentence.
import codec
import json
import situations { Selection }
import ./model { Model }

// A sequence's sides are in the order of its steps.
pub fn sequence_in(description: Str, model: Model) -> List<Selection> {
  (point, steps) = subject_and_rest(masked(description))
  steps.split_text(", then ").map(step => bins_in(step, point, model))
}

// A combination's sides are in the order that they're mentioned.
pub fn combination_in(description: Str, model: Model) -> List<Selection> {
  sentence = masked(description)
  if sentence.starts_with("any ") { return whole_points_in(sentence, model) }

  (clauses, whole) = sentence.cut_text(", for ")
  narrow = clauses.split_text(", and ").map(clause => {
    (point, phrase) = subject_and_rest(clause)
    bins_in(phrase, point, model)
  })

  if whole is some(points) { narrow + whole_points_in(points, model) } else { narrow }
}

// Turns each quoted name into one word, which is a quote mark and then hex digits.
fn masked(description: Str) -> Text {
  var sentence = "", rest = description
  while rest.find('"') is some(start) {
    var end = start + 1
    while rest[end] != '"' {
      end += if rest[end] == '\\' { 2 } else { 1 }
    }

    sentence.add("{rest[..start]}\"{codec.hex(rest[start..end + 1])}")
    rest = rest[end + 1..]
  }

  sentence + rest
}

fn name_in(term: Str) -> Text {
  digits = term.strip_prefix("\"") else return term
  json.decode<Text>(codec.from_hex(digits) else panic("\"{term}\" is more than one name"))
}

fn subject_and_rest(clause: Str) -> (Text, Text) {
  (subject, rest) = clause.cut_text(" is ")
  (name_in(subject), rest else panic("\"{clause}\" has no verb"))
}

fn whole_points_in(phrase: Str, model: Model) -> List<Selection> {
  phrase.split_text(" and ").map(term => {
    point = name_in(term.strip_prefix("any ") else panic("\"{term}\" isn't a whole point"))
    Selection { point, bins: model.bin_names(point) }
  })
}

fn bins_in(phrase: Str, point: Text, model: Model) -> Selection {
  all = model.bin_names(point)
  if phrase == "anything" { return Selection { point, bins: all } }

  left_out = phrase.strip_prefix("anything but ")
  terms = (left_out else phrase).replace(" or ", ", ")
  named = terms.split_text(", ").flat_map(term => bins_for_term(term, point, model))
  Selection { point, bins: all.filter(bin => named.has(bin) == (left_out is none)) }
}

fn bins_for_term(term: Str, point: Text, model: Model) -> List<Text> {
  if term.strip_prefix("any ") is some(group) { return model.groups[(point, name_in(group))] }
  bin = name_in(term)
  if not model.bin_names(point).has(bin) { panic("\"{bin}\" is no bin of {point}") }
  [bin]
}
