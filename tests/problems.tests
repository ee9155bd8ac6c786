import subtotals { Problem }

test "each refusal says what was wrong" {
  problems: List<(Problem, Text)> = [
    (:no_levels("time"), "the dimension 'time' has no levels"),
    (:repeated_dimension("time"), "two dimensions are named 'time'"),
    (:repeated_level("day"), "two levels are named 'day'"),
    (:unknown_dimension("goods"), "there's no dimension named 'goods'"),
    (:unknown_level("week"), "there's no level named 'week'"),
    (:unknown_member("shop", "Lile"), "there's no shop named 'Lile'"),
    (:path_too_long("time"), "the path has more names than 'time' has levels"),
    (:has_other_parent("shop", "Lille", "North"), "the shop 'Lille' is already under 'North'"),
    (:no_level_above("country"), "there's no level above 'country'"),
    (:wrong_key_size(2, 1), "a key needs 2 members, and this one has 1"),
    (:amount_out_of_range, "the entry's amount wouldn't fit in 64 bits"),
    (:no_measures, "no measure is named"),
    (:repeated_measure("cost"), "the measure 'cost' is named twice"),
    (:unknown_measure("profit"), "there's no measure named 'profit'"),
    (:measure_out_of_range("cost"), "the entry's amount of 'cost' wouldn't fit in 64 bits"),
    (:measure_in_use("units"), "there's already a measure named 'units'"),
    (:is_main_measure("revenue"), "the main measure 'revenue' can't be dropped"),
    (:denominator_not_positive(-1), "the denominator -1 isn't positive"),
  ]

  for (problem, message) in problems { expect "{problem}" == message }
}
