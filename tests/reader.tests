// Reads a hole's description as a person would, and returns the sides that it names. It needs names
// that have no spaces.
import situations { Selection }
import ./model { Model }

// A sequence's sides are in the order of its steps.
pub fn sequence_in(description: Str, model: Model) -> List<Selection> {
  (point, steps) = subject_and_rest(description)
  steps.split_text(", then ").map(step => bins_in(step, point, model))
}

// A combination's sides are in the order that they're mentioned.
pub fn combination_in(description: Str, model: Model) -> List<Selection> {
  if description.starts_with("any ") { return whole_points_in(description, model) }

  (clauses, whole) = description.cut_text(", for ")
  narrow = clauses.split_text(", and ").map(clause => {
    (point, phrase) = subject_and_rest(clause)
    bins_in(phrase, point, model)
  })

  if whole is some(points) { narrow + whole_points_in(points, model) } else { narrow }
}

fn subject_and_rest(clause: Str) -> (Text, Text) {
  (subject, rest) = clause.cut_text(" is ")
  (subject, rest else panic("\"{clause}\" has no verb"))
}

fn whole_points_in(phrase: Str, model: Model) -> List<Selection> {
  phrase.split_text(" and ").map(term => {
    point = term.strip_prefix("any ") else panic("\"{term}\" isn't a whole point")
    Selection { point, bins: model.bin_names(point) }
  })
}

fn bins_in(phrase: Str, point: Text, model: Model) -> Selection {
  all = model.bin_names(point)
  if phrase == "anything" { return Selection { point, bins: all } }

  left_out = phrase.strip_prefix("anything but ")
  terms = (left_out else phrase).replace(" or ", ", ")
  named = terms.split_text(", ").flat_map(term => bins_for_term(term, point, model))
  Selection { point, bins: all.filter(bin => named.has(bin) == (left_out is none)) }
}

fn bins_for_term(term: Str, point: Text, model: Model) -> List<Text> {
  if term.strip_prefix("any ") is some(group) { return model.groups[(point, Text(group))] }
  if not model.bin_names(point).has(term) { panic("\"{term}\" is no bin of {point}") }
  [term]
}
