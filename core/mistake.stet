// What can be wrong with a declaration, an observation, a discard or a question about a count.
pub type Mistake =
  | name_taken(Text)
  | no_bins(Text)
  | bin_is_empty(point: Text, bin: Text)
  | bins_overlap(point: Text, first: Text, second: Text)
  | no_points
  | no_such_point(Text)
  | point_repeated(Text)
  | too_few_steps
  | too_many_combinations(Text)
  | no_such_section(Text)
  | no_such_bin(within: Text, bin: Text)
  | wrong_bin_count(section: Text, wanted: Int)
  | test_of_another_plan
  | test_discarded
  | test_not_in_run

pub Mistake is Shown {
  fn text(self) -> Text {
    match self {
      :name_taken(name) => "the name \"{name}\" is used twice"
      :no_bins(point) => "no bins were given for \"{point}\""
      :bin_is_empty(point, bin) => "no value could be in the bin \"{bin}\" of \"{point}\""
      :bins_overlap(point, first, second) =>
        "a value of \"{point}\" could be in both \"{first}\" and \"{second}\""
      :no_points => "a combination needs at least one point"
      :no_such_point(name) => "no point is named \"{name}\""
      :point_repeated(name) => "the point \"{name}\" is given twice"
      :too_few_steps => "a sequence needs at least two steps"
      :too_many_combinations(name) => "\"{name}\" has more combinations than memory could hold"
      :no_such_section(name) => "nothing with a goal is named \"{name}\""
      :no_such_bin(within, bin) => "\"{within}\" has no bin \"{bin}\""
      :wrong_bin_count(section, wanted) =>
        "a count of \"{section}\" is named by {wanted.with_noun("bin")}"
      :test_of_another_plan => "the test was started by a run of another plan"
      :test_discarded => "the test has been discarded"
      :test_not_in_run => "the run's counts are too low to hold the test"
    }
  }
}
