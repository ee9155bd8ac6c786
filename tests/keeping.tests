import subtotals { Filter, StoredTable }
import ./shops { empty_sales, one_entry_each, sample_sales, sums }

test "a subtotal follows each edit" {
  var sales = sample_sales()
  sales.keep(["country", "month"])
  sales.set(["Lille", "Jan 1"], 101)
  sales.add(["Ghent", "Feb 1"], 64)
  sales.remove(["Arras", "Jan 1"])
  answer = sales.query(["country", "month"])
  expect sums(answer) == ["Belgium/Feb=64", "Belgium/Jan=32", "France/Feb=16", "France/Jan=111"]
  expect answer.source
    == StoredTable { levels: ["country", "month"], row_count: 4, is_detailed: false }
}

test "a group that sums to zero stays until its last entry goes" {
  var sales = empty_sales()
  sales.keep(["region"])
  sales.set(["Lille", "Jan 1"], 5)
  sales.set(["Arras", "Jan 1"], -5)
  expect sums(sales.query(["region"])) == ["North=0"]
  sales.remove(["Lille", "Jan 1"])
  sales.set(["Arras", "Jan 1"], 0)
  expect sums(sales.query(["region"])) == ["North=0"] and sums(sales.query([])) == ["=0"]
  sales.remove(["Arras", "Jan 1"])
  expect sales.query(["region"]).rows.is_empty() and sales.query([]).rows.is_empty()
  expect sales.tables().map(stored => stored.row_count) == [0, 0]
}

test "a table has to be fine enough for both the groups and the filters" {
  var sales = sample_sales()
  sales.keep(["region", "month"])
  sales.keep(["country"])
  north = Filter { level: "region", members: ["North"] }
  lille = Filter { level: "shop", members: ["Lille"] }
  expect sales.query(["country"]).source.levels == ["country"]
  expect sales.query(["month"]).source.levels == ["region", "month"]
  expect sales.query(["country"], [north]).source.levels == ["region", "month"]
  expect sales.query(["country"], [lille]).source.is_detailed
  expect sales.query(["day"]).source
    == StoredTable { levels: ["shop", "day"], row_count: 6, is_detailed: true }
}

test "the choice of table follows the rows that each has now" {
  var sales = empty_sales()
  sales.keep(["shop"])
  sales.keep(["day"])
  sales.set(["Lille", "Jan 1"], 1)
  expect sales.query([]).source.levels == ["shop"]  // All three tables have one row.
  sales.set(["Nice", "Jan 1"], 1)
  expect sales.query([]).source.levels == ["day"]
  sales.set(["Nice", "Jan 2"], 1)
  sales.set(["Nice", "Feb 1"], 1)
  expect sales.query([]).source.levels == ["shop"]
}

test "a table is stored once, however its levels are listed" {
  var sales = sample_sales()
  expect sales.keep(["month", "region"])
  expect not sales.keep(["region", "country", "month"]) and not sales.keep(["shop", "day"])
  expect sales.keep([])
  expect sales.keep(["week"]) fails :unknown_level("week")
  expect sales.tables().map(stored => stored.levels) == [["region", "month"], [], ["shop", "day"]]
}

test "a subtotal can be discarded, and the entries can't" {
  var sales = sample_sales()
  sales.keep(["country"])
  expect sales.discard(["country"])
  expect not sales.discard(["country"]) and not sales.discard(["shop", "day"])
  answer = sales.query(["country"])
  expect answer.source.is_detailed and sums(answer) == ["Belgium=32", "France=31"]
}

test "a subtotal that's discarded and kept again is listed last, and loses a tie" {
  var sales = one_entry_each()
  before = sales.query([])
  expect before.sum_of([]) == 190 and before.source.levels == ["country"]
  expect sales.tables().map(stored => stored.row_count) == [2, 2, 3]

  sales.discard(["country"])
  sales.keep(["country"])
  expect sales.tables().map(stored => stored.levels) == [["month"], ["country"], ["shop", "day"]]
  after = sales.query([])
  expect after.sum_of([]) == 190 and after.source.levels == ["month"]
}
