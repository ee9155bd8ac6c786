// Entries that hold several measures.

import subtotals { Dimension, SubtotalMap }
import ./shops { dashboard, empty_sales, one_entry_each, sums }

test "a map lists its measures as they were declared, and has one if none were" {
  expect dashboard().measures() == ["revenue", "units", "cost"]
  expect empty_sales().measures() == ["amount"]
}

test "a map can't be made with no measures, or with one twice" {
  expect SubtotalMap.new([], measures: []) fails :no_measures
  expect SubtotalMap.new([], measures: ["cost", "units", "cost"]) fails :repeated_measure("cost")
}

test "a measure may share its name with a level or a member" {
  var map = SubtotalMap.new([Dimension { name: "place", levels: ["shop"] }], ["shop", "Lille"])
  map.add_members("place", ["Lille"])
  map.set_amounts(["Lille"], [("Lille", 2), ("shop", 1)])
  expect map.get_amounts(["Lille"]) == [1, 2]
}

test "setting or adding to some measures leaves the others alone" {
  var sales = dashboard()
  expect sales.get_amounts(["Lille", "Jan 4"]) == [120, 3, none]
  sales.add_amounts(["Lille", "Jan 4"], [("cost", 30), ("units", 2)])
  expect sales.get_amounts(["Lille", "Jan 4"]) == [120, 5, 30]
  sales.set_amounts(["Lille", "Jan 4"], [("revenue", 100)])
  expect sales.get_amounts(["Lille", "Jan 4"]) == [100, 5, 30]
  expect sales.entry_count() == 4
}

test "an edit is refused whole, and names the measure at fault" {
  var sales = dashboard()
  sales.set_amounts(["Ghent", "Jan 4"], [("cost", Int.max_value())])
  expect sales.add_amounts(
    ["Ghent", "Jan 4"],
    [("revenue", 5), ("cost", 1)],
  ) fails :measure_out_of_range("cost")
  expect sales.get_amounts(["Ghent", "Jan 4"]) == [70, 2, Int.max_value()]

  paris: List<Str> = ["Paris", "Jan 4"]
  expect sales.set_amounts(paris, [("revenue", 1), ("profit", 1)]) fails :unknown_measure("profit")
  expect sales.set_amounts(paris, [("units", 1), ("units", 1)]) fails :repeated_measure("units")
  expect sales.set_amounts(paris, []) fails :no_measures
  expect sales.get_amounts(paris) == [none, none, none] and sales.entry_count() == 4

  lille: List<Str> = ["Lille", "Jan 4"]
  expect sales.clear_amounts(lille, ["units", "profit"]) fails :unknown_measure("profit")
  expect sales.clear_amounts(lille, ["units", "units"]) fails :repeated_measure("units")
  expect sales.clear_amounts(lille, []) fails :no_measures
  expect sales.get_amounts(lille) == [120, 3, none]
}

test "an entry goes when its last amount does" {
  var sales = dashboard()
  sales.clear_amounts(["Paris", "Feb 1"], ["revenue"])
  expect sales.get_amounts(["Paris", "Feb 1"]) == [none, none, 25]
  expect sales.tables().map(stored => stored.row_count) == [3, 3, 4]

  sales.clear_amounts(["Paris", "Feb 1"], ["cost"])
  expect sales.entry_count() == 3
  expect sales.tables().map(stored => stored.row_count) == [2, 2, 3]
  expect sums(sales.query(["month"])) == ["January=70"]

  sales.clear_amounts(["Paris", "Feb 1"], ["cost"])
  expect sales.entry_count() == 3
}

test "an amount of zero keeps its entry" {
  var sales = dashboard()
  sales.clear_amounts(["Ghent", "Jan 4"], ["units", "revenue"])
  expect sales.get_amounts(["Ghent", "Jan 4"]) == [none, none, 0] and sales.entry_count() == 4
}

test "a plain amount is of the main measure, and remove takes the whole entry" {
  var sales = dashboard()
  expect sales.get(["Paris", "Feb 1"]) is none
  sales.add(["Paris", "Feb 1"], 10)
  expect sales.get_amounts(["Paris", "Feb 1"]) == [10, none, 25]
  sales.set(["Ghent", "Jan 4"], 71)
  expect sales.get_amounts(["Ghent", "Jan 4"]) == [71, 2, 0]
  expect sales.add(["Ghent", "Jan 4"], Int.max_value()) fails :amount_out_of_range
  expect sales.remove(["Lille", "Jan 5"]) == -120
  expect sales.get_amounts(["Lille", "Jan 5"]) == [none, none, none]
  expect sums(sales.query(["country"])) == ["Belgium=71", "France=130"]
}

test "remove takes an entry that has no main amount too" {
  var sales = dashboard()
  expect sales.remove(["Paris", "Feb 1"]) is none
  expect sales.tables().map(stored => stored.row_count) == [2, 2, 3]
}

test "adding is refused for its key, then for a measure's name, and then for the first range" {
  var sales = one_entry_each()
  lille: List<Str> = ["Lille", "Jan 4"]
  both_too_high: List<(Str, Int)> = [("cost", Int.max_value()), ("revenue", Int.max_value())]
  one_unknown: List<(Str, Int)> = [("cost", Int.max_value()), ("profit", 1)]
  expect sales.add_amounts(lille, both_too_high) fails :measure_out_of_range("cost")
  expect sales.add_amounts(lille, one_unknown) fails :unknown_measure("profit")
  expect sales.add_amounts(["Nice", "Jan 4"], one_unknown) fails :unknown_member("shop", "Nice")
  expect sales.get_amounts(lille) == [120, 40]
}
