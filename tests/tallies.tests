// Answers that have several measures.

import random
import subtotals { Filter, Row, Tally }
import ./shops { dashboard, empty_sales, sample_sales, tallies }

test "a row has each measure's sum, and how many of its entries hold that measure" {
  sales = dashboard()
  answer = sales.query(["country"])
  expect answer.source.levels == ["country", "month"]
  expect answer.measures == ["revenue", "units", "cost"]
  expect tallies(answer)
    == ["Belgium (1): 70 over 1, 2 over 1, 0 over 1", "France (3): 0 over 2, 4 over 2, 65 over 2"]

  february = sales.query(["country"], [Filter { level: "month", members: ["February"] }])
  expect tallies(february) == ["France (1): 0 over 0, 0 over 0, 25 over 1"]
  expect february.tally_of(["France"], "profit") fails :unknown_measure("profit")
}

test "a tally is found by its row's labels and its measure's name" {
  answer = dashboard().query(["shop"])
  expect answer.tally_of(["Lille"], "units") == Tally { sum: 4, count: 2 }
  expect answer.tally_of(["Lille"], "cost") == Tally { sum: 40, count: 1 }
  expect answer.tally_of(["Paris"], "revenue") == Tally { sum: 0, count: 0 }
  expect answer.tally_of(["Nice"], "cost") is none
  expect answer.tally_of(["Nice"], "profit") fails :unknown_measure("profit")
}

test "a move takes all the measures along" {
  var sales = dashboard()
  sales.move("shop", "Lille", to: "Belgium")
  expect tallies(sales.query(["country"]))
    == ["Belgium (3): 70 over 3, 6 over 3, 40 over 2", "France (1): 0 over 0, 0 over 0, 25 over 1"]
}

test "a plain sum is of the main measure" {
  var sales = dashboard()
  sales.add(["Paris", "Feb 1"], 10)
  sales.remove(["Lille", "Jan 5"])
  answer = sales.query(["country"])
  expect answer.rows[1].entries == 2 and answer.rows[1].sum == 130
  expect answer.sum_of(["France"]) == 130
  expect answer.tally_of(["France"], "cost") == Tally { sum: 25, count: 1 }
}

test "with one measure, a row is just its labels, its sum and its entries" {
  answer = sample_sales().query([])
  expect answer.rows == [Row { labels: [], sum: 63, entries: 6 }]
  expect answer.tally_of([], "amount") == Tally { sum: 63, count: 6 }
}

test "each measure's sum is exact even if it's too large for an Int" {
  var sales = dashboard()
  for day in ["Jan 4", "Jan 5"] {
    sales.set_amounts(["Lille", day], [("units", Int.max_value()), ("cost", Int.min_value())])
  }

  expect tallies(sales.query(["shop"]))[1]
    == "Lille (2): 0 over 2, 18446744073709551614 over 2, -18446744073709551616 over 2"
}

test "each measure has the tallies of a map that holds it alone" {
  var rng = random.new(u64(each(0..4)))
  measures: List<Str> = ["amount", "units", "cost"]
  var alone = List.filled(measures.size, empty_sales())
  var sales = empty_sales()
  for measure in measures[1..] { sales.add_measure(measure) }
  sales.keep(["country", "month"])

  shops = sales.members("shop")
  days = sales.members("day")
  regions = sales.members("region")
  for _ in 0..340 {
    key: List<Str> = [shops[rng.below(shops.size)], days[rng.below(days.size)]]
    at = rng.below(measures.size)
    amount = rng.below(5) - 2
    match rng.below(9) {
      0..=1 => {
        sales.clear_amounts(key, [measures[at]])
        alone[at].remove(key)
      }
      2..=3 => {
        region = regions[rng.below(regions.size)]
        sales.move("shop", key[0], to: region)
        for edit map in alone { map.move("shop", key[0], to: region) }
      }
      4 => {
        denominator = 1 + rng.below(3)
        sales.scale(measures[at], amount, denominator)
        alone[at].scale("amount", amount, denominator)
      }
      else => {
        sales.add_amounts(key, [(measures[at], amount)])
        alone[at].add(key, amount)
      }
    }

    rows = sales.query(["country"]).rows
    for measure, map in alone {
      held = rows
        .map(row => (row.labels, row.tallies()[measure]))
        .filter(((_, tally)) => tally != Tally { sum: 0, count: 0 })
      expect held == map.query(["country"]).rows
        .map(row => (row.labels, Tally { sum: row.sum, count: row.entries }))
    }
  }
}
