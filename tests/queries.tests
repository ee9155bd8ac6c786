import subtotals { Filter }
import ./shops { empty_sales, one_entry_each, sample_sales, sums, tallies }

test "a query groups at any levels, and sorts by them in the order given" {
  sales = sample_sales()
  expect sums(sales.query(["country", "month"]))
    == ["Belgium/Jan=32", "France/Feb=16", "France/Jan=15"]

  expect sums(sales.query(["month", "country"]))
    == ["Feb/France=16", "Jan/Belgium=32", "Jan/France=15"]

  expect sums(sales.query(["country", "region"]))
    == ["Belgium/Flanders=32", "France/North=7", "France/South=24"]

  expect sums(sales.query([])) == ["=63"]
  expect sales.query(["month"]).rows.map(row => row.entries) == [1, 5]
}

test "an entry has to be beneath some member of every filter" {
  sales = sample_sales()
  shops = Filter { level: "shop", members: ["Lille", "Nice", "Ghent", "Nice"] }
  france = Filter { level: "country", members: ["France"] }
  january = Filter { level: "month", members: ["Jan"] }
  expect sums(sales.query(["country"], [shops])) == ["Belgium=32", "France=27"]
  expect sums(sales.query(["shop"], [shops, france, january])) == ["Lille=3", "Nice=8"]
  expect sales.query([], [Filter { level: "day", members: [] }]).rows.is_empty()
}

test "a group is found by all of its labels" {
  answer = sample_sales().query(["country", "month"])
  expect answer.sum_of(["France", "Jan"]) == 15 and answer.sum_of(["Belgium", "Jan"]) == 32
  expect answer.sum_of(["Belgium", "Feb"]) is none and answer.sum_of(["Italy", "Jan"]) is none
  expect answer.sum_of(["France"]) is none
}

test "a misspelled name is refused, and not taken for an empty group" {
  sales = sample_sales()
  expect sales.query(["week"]) fails :unknown_level("week")
  expect sales.query([], [Filter { level: "week", members: [] }]) fails :unknown_level("week")
  expect sales.query([], [Filter { level: "shop", members: ["Lile"] }]) fails :unknown_member(
    "shop",
    "Lile",
  )
}

test "a sum is exact even if it's too large for an Int" {
  var sales = empty_sales()
  for day in ["Jan 1", "Jan 2"] {
    sales.set(["Lille", day], Int.max_value())
    sales.set(["Ghent", day], Int.min_value())
  }

  expect sums(sales.query(["country"]))
    == ["Belgium=-18446744073709551616", "France=18446744073709551614"]
}

test "a query may group by one level twice, and filter by one level twice" {
  answer = one_entry_each().query(
    ["country", "country"],
    [
      Filter { level: "shop", members: ["Lille", "Paris"] },
      Filter { level: "shop", members: ["Paris", "Ghent"] },
    ],
  )

  expect answer.source.is_detailed
  expect tallies(answer) == ["France/France (1): 0 over 0, 25 over 1"]
}
