// Scaling a measure by a fraction.

import subtotals { SubtotalMap, Tally }
import ./shops { empty_budgets, one_entry_each, tallies }

const highest = Int.max_value()
const lowest = Int.min_value()

fn budgets() -> SubtotalMap {
  var sales = empty_budgets()
  sales.keep(["country", "month"])
  sales.set_amounts(["Lille", "Jan 4"], [("revenue", 120), ("budget", 200)])
  sales.set_amounts(["Lille", "Jan 5"], [("revenue", -120)])
  sales.set_amounts(["Paris", "Feb 1"], [("budget", 50)])
  sales.set_amounts(["Ghent", "Jan 4"], [("revenue", 70), ("budget", 1000)])
  sales
}

// Lists a measure's amounts, in the order that `budgets` sets them.
fn amounts(sales: SubtotalMap, measure: Text) -> List<Int?> {
  at = sales.measures().find(measure) else panic("the measure is known")
  keys: List<List<Str>> = [
    ["Lille", "Jan 4"],
    ["Lille", "Jan 5"],
    ["Paris", "Feb 1"],
    ["Ghent", "Jan 4"],
  ]
  keys.map(key => sales.get_amounts(key)[at])
}

test "scaling a measure changes its amounts and its subtotals, and no other measure" {
  var sales = budgets()
  sales.scale("budget", 103, 100)
  expect amounts(sales, "budget") == [206, none, 52, 1030]
  expect amounts(sales, "revenue") == [120, -120, none, 70]
  answer = sales.query(["country"])
  expect answer.source.levels == ["country", "month"]
  expect tallies(answer)
    == ["Belgium (1): 70 over 1, 1030 over 1", "France (3): 0 over 2, 258 over 2"]
}

test "the main measure can be scaled, and by a negative fraction" {
  var sales = budgets()
  sales.scale("revenue", -1, 3)
  expect amounts(sales, "revenue") == [-40, 40, none, -23]
  answer = sales.query(["country"])
  expect answer.sum_of(["Belgium"]) == -23
  expect tallies(answer)[1] == "France (3): 0 over 2, 250 over 2"
}

test "an amount that's scaled to 0 is still held" {
  var sales = budgets()
  sales.scale("budget", -1, 100)
  expect amounts(sales, "budget") == [-2, none, -1, -10]
  sales.scale("budget", 0, 1)
  expect amounts(sales, "budget") == [0, none, 0, 0] and sales.entry_count() == 4
  expect tallies(sales.query(["country"]))
    == ["Belgium (1): 70 over 1, 0 over 1", "France (3): 0 over 2, 0 over 2"]
}

test "the product is exact, however large it is" {
  var sales = budgets()
  sales.set_amounts(["Ghent", "Jan 4"], [("budget", highest)])
  sales.scale("budget", 9, 10)
  expect amounts(sales, "budget") == [180, none, 45, 8301034833169298226]
  sales.scale("budget", highest, highest)
  expect amounts(sales, "budget") == [180, none, 45, 8301034833169298226]
}

test "scaling is refused for its measure, then its denominator, and then the range" {
  var sales = budgets()
  expect sales.scale("profit", 1, 0) fails :unknown_measure("profit")
  expect sales.scale("budget", 1, 0) fails :denominator_not_positive(0)
  expect sales.scale("budget", 1, -1) fails :denominator_not_positive(-1)
  expect sales.scale("budget", -1, -1) fails :denominator_not_positive(-1)

  sales.set(["Ghent", "Jan 4"], lowest)
  before = sales.query(["country"])
  expect sales.scale("revenue", 1, -1) fails :denominator_not_positive(-1)
  expect sales.scale("revenue", -1, 1) fails :measure_out_of_range("revenue")
  expect amounts(sales, "revenue") == [120, -120, none, lowest]
  expect sales.query(["country"]) == before
}

test "scaling is done once, and changes neither later amounts nor earlier answers" {
  var sales = budgets()
  kept = sales.query(["country"])
  sales.scale("budget", 2, 1)
  sales.add_amounts(["Lille", "Jan 4"], [("budget", 10)])
  sales.move("shop", "Lille", to: "Belgium")
  answer = sales.query(["country"])
  expect answer.tally_of(["Belgium"], "budget") == Tally { sum: 2410, count: 2 }
  expect answer.tally_of(["France"], "budget") == Tally { sum: 100, count: 1 }
  expect kept.tally_of(["France"], "budget") == Tally { sum: 250, count: 2 }
}

test "a measure with no amounts can be scaled" {
  var sales = budgets()
  sales.add_measure("returns")
  sales.scale("returns", 5, 2)
  expect sales.query(["country"]).rows.map(row => row.tallies()[2])
    == List.filled(2, Tally { sum: 0, count: 0 })
  expect sales.scale("returns", 5, 0) fails :denominator_not_positive(0)
}

test "a sum adds up the rounded amounts, whichever table it comes from" {
  var sales = budgets()
  sales.set_amounts(["Lille", "Jan 4"], [("budget", 50)])
  levels: List<Str> = each(["country"], ["shop"], ["country", "day"])
  sales.discard(["country", "month"])
  sales.keep(levels)
  sales.scale("budget", 103, 100)
  expect amounts(sales, "budget") == [52, none, 52, 1030]
  expect sales.query(["country"]).tally_of(["France"], "budget") == Tally { sum: 104, count: 2 }
}

test "scaling down may lose a whole total, and isn't refused" {
  var sales = empty_budgets()
  if each(false, true) { sales.keep(["country"]) }
  for day in ["Jan 4", "Jan 5", "Feb 1"] { sales.set(["Lille", day], 40) }
  sales.scale("revenue", 1, 100)
  expect tallies(sales.query(["country"])) == ["France (3): 0 over 3, 0 over 0"]
}

test "after scaling, the order in which tables were kept still lists them and breaks ties" {
  var sales = empty_budgets()
  sales.set(["Lille", "Jan 4"], 50)
  sales.set(["Paris", "Jan 5"], 50)
  coarsest_first: List<List<Text>> = [["country"], ["country", "month"]]
  kept = each(coarsest_first, coarsest_first.reversed())
  for levels in kept { sales.keep(levels.map(level => level[..])) }
  expect sales.tables().map(stored => stored.row_count) == [1, 1, 2]

  sales.scale("revenue", 103, 100)
  answer = sales.query(["country"])
  expect answer.sum_of(["France"]) == 104 and answer.source.levels == kept[0]
  expect sales.tables().map(stored => stored.levels) == kept + [["shop", "day"]]
}

test "a scaled sum may be too large for an Int" {
  var sales = budgets()
  for day in ["Jan 4", "Jan 5"] { sales.set(["Lille", day], 1 << 61) }
  sales.scale("revenue", 3, 1)
  expect sales.query(["country"]).sum_of(["France"]) == 13835058055282163712
}

test "a half rounds away from zero, and only the rounded amount has to fit" {
  cases: List<(Int, Int, Int, Int?)> = [
    (50, 103, 100, 52),
    (-50, 103, 100, -52),
    (5, 1, 2, 3),
    (5, -1, 2, -3),
    (-5, -1, 2, 3),
    (49, 1, 100, 0),
    (lowest, 1, highest, -1),
    (highest, lowest, highest, lowest),
    (lowest, lowest, highest, none),
    // These come to 2^63 - 1/2, whose half only fits if it's negative.
    (4294967295, 4294967297, 2, none),
    (4294967295, -4294967297, 2, lowest),
    // These come to a little more than the highest amount, and a little less than the lowest.
    (highest - 1, highest - 1, highest - 2, highest),
    (-highest, highest, highest - 1, lowest),
  ]

  (amount, numerator, denominator, expected) = each(cases)
  var map = SubtotalMap.new([])
  map.set([], amount)
  if expected is none {
    expect map.scale("amount", numerator, denominator) fails :measure_out_of_range("amount")
  } else {
    map.scale("amount", numerator, denominator)
  }

  expect map.get([]) == (expected else amount)
}

test "an amount that's scaled to 0 moves with its shop, and goes with its measure" {
  var sales = one_entry_each()
  sales.scale("cost", 1, 100)
  sales.move("shop", "Paris", to: "Belgium")
  expect tallies(sales.query(["country"]))
    == ["Belgium (2): 70 over 1, 0 over 1", "France (1): 120 over 1, 0 over 1"]

  sales.drop_measure("cost")
  expect tallies(sales.query(["country"])) == ["Belgium (1): 70 over 1", "France (1): 120 over 1"]
}
