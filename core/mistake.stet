// What can be wrong with a declaration, an observation or a question about a count.
pub type Mistake =
  | name_taken(Text)
  | no_bins(Text)
  | bin_is_empty(point: Text, bin: Text)
  | bins_overlap(point: Text, first: Text, second: Text)

pub Mistake is Shown {
  fn text(self) -> Text {
    match self {
      :name_taken(name) => "the name \"{name}\" is used twice"
      :no_bins(point) => "no bins were given for \"{point}\""
      :bin_is_empty(point, bin) => "no value could be in the bin \"{bin}\" of \"{point}\""
      :bins_overlap(point, first, second) =>
        "a value of \"{point}\" could be in both \"{first}\" and \"{second}\""
    }
  }
}
