// The reasons why a call can be refused.

pub type Problem =
  | no_levels(dimension: Text)
  | repeated_dimension(dimension: Text)
  | repeated_level(level: Text)
  | unknown_dimension(dimension: Text)
  | unknown_level(level: Text)
  | unknown_member(level: Text, member: Text)
  | path_too_long(dimension: Text)
  | has_other_parent(level: Text, member: Text, parent: Text)
  | no_level_above(level: Text)
  | wrong_key_size(expected: Int, found: Int)
  | amount_out_of_range
  | no_measures
  | repeated_measure(measure: Text)
  | unknown_measure(measure: Text)
  | measure_out_of_range(measure: Text)
  | measure_in_use(measure: Text)
  | is_main_measure(measure: Text)
  | denominator_not_positive(denominator: Int)

Problem is Shown {
  fn text(self) -> Text {
    match self {
      :no_levels(dimension) => "the dimension '{dimension}' has no levels"
      :repeated_dimension(dimension) => "two dimensions are named '{dimension}'"
      :repeated_level(level) => "two levels are named '{level}'"
      :unknown_dimension(dimension) => "there's no dimension named '{dimension}'"
      :unknown_level(level) => "there's no level named '{level}'"
      :unknown_member(level, member) => "there's no {level} named '{member}'"
      :path_too_long(dimension) => "the path has more names than '{dimension}' has levels"
      :has_other_parent(level, member, parent) => {
        "the {level} '{member}' is already under '{parent}'"
      }
      :no_level_above(level) => "there's no level above '{level}'"
      :wrong_key_size(expected, found) => {
        "a key needs {expected.with_noun("member", "members")}, and this one has {found}"
      }
      :amount_out_of_range => "the entry's amount wouldn't fit in 64 bits"
      :no_measures => "no measure is named"
      :repeated_measure(measure) => "the measure '{measure}' is named twice"
      :unknown_measure(measure) => "there's no measure named '{measure}'"
      :measure_out_of_range(measure) => "the entry's amount of '{measure}' wouldn't fit in 64 bits"
      :measure_in_use(measure) => "there's already a measure named '{measure}'"
      :is_main_measure(measure) => "the main measure '{measure}' can't be dropped"
      :denominator_not_positive(denominator) => "the denominator {denominator} isn't positive"
    }
  }
}
