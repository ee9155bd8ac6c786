// Adding measures to a map, and dropping them.

import subtotals { Tally }
import ./shops { dashboard, tallies }

test "a measure that's added, dropped and added again starts with no amounts" {
  var sales = dashboard()
  sales.add_measure("returns")
  expect sales.measures() == ["revenue", "units", "cost", "returns"]
  sales.set_amounts(["Ghent", "Feb 1"], [("returns", 9)])
  expect sales.entry_count() == 5 and sales.tables()[0].row_count == 4
  answer = sales.query(["country"])
  expect answer.source.levels == ["shop"]
  expect answer.tally_of(["Belgium"], "returns") == Tally { sum: 9, count: 1 }
  expect answer.tally_of(["France"], "returns") == Tally { sum: 0, count: 0 }

  sales.drop_measure("returns")
  expect sales.entry_count() == 4
  expect sales.query(["country"]).source.levels == ["country", "month"]

  sales.add_measure("returns")
  expect tallies(sales.query(["country"])) == [
    "Belgium (1): 70 over 1, 2 over 1, 0 over 1, 0 over 0",
    "France (3): 0 over 2, 4 over 2, 65 over 2, 0 over 0",
  ]
}

test "dropping a measure takes the entries and the groups that held nothing else" {
  var sales = dashboard()
  sales.drop_measure("cost")
  expect sales.measures() == ["revenue", "units"]
  expect sales.query(["shop"]).rows.map(row => row.labels[0]) == ["Ghent", "Lille"]
  expect tallies(sales.query([])) == [" (3): 70 over 3, 6 over 3"]

  expect sales.drop_measure("revenue") fails :is_main_measure("revenue")
  expect sales.drop_measure("cost") fails :unknown_measure("cost")
  expect sales.add_measure("units") fails :measure_in_use("units")
  expect tallies(sales.query([])) == [" (3): 70 over 3, 6 over 3"]
}

test "the measures after a dropped one keep their order and their amounts" {
  var sales = dashboard()
  sales.add_measure("returns")
  sales.set_amounts(["Lille", "Jan 5"], [("returns", 7)])
  sales.drop_measure("units")
  sales.add_measure("units")
  expect sales.measures() == ["revenue", "cost", "returns", "units"]
  expect sales.get_amounts(["Lille", "Jan 5"]) == [-120, 40, 7, none]
  expect tallies(sales.query([])) == [" (4): 70 over 3, 65 over 3, 7 over 1, 0 over 0"]
}

test "an answer keeps the measures that it was made with" {
  var sales = dashboard()
  answer = sales.query([])
  sales.drop_measure("units")
  sales.add_measure("returns")
  expect answer.tally_of([], "units") == Tally { sum: 6, count: 3 }
  expect answer.tally_of([], "returns") fails :unknown_measure("returns")
}
