import subtotals { Filter }
import ./shops { empty_budgets, empty_sales, one_entry_each, sample_sales, sums, tallies }

test "a shop takes its amounts to its new region and country" {
  var sales = sample_sales()
  sales.keep(["region"])
  sales.keep(["country", "month"])
  sales.keep(["shop"])
  sales.move("shop", "Lille", to: "Flanders")
  expect sales.parent("shop", "Lille") == "Flanders"
  expect sums(sales.query(["region"])) == ["Flanders=35", "North=4", "South=24"]
  expect sums(sales.query(["country", "month"]))
    == ["Belgium/Jan=35", "France/Feb=16", "France/Jan=12"]

  belgium = Filter { level: "country", members: ["Belgium"] }
  expect sums(sales.query(["shop"], [belgium])) == ["Ghent=32", "Lille=3"]
}

test "a region takes its shops along, and later edits follow them" {
  var sales = sample_sales()
  sales.keep(["country"])
  sales.move("region", "North", to: "Belgium")
  expect sums(sales.query(["country"])) == ["Belgium=39", "France=24"]
  sales.remove(["Arras", "Jan 1"])
  expect sums(sales.query(["country"])) == ["Belgium=35", "France=24"]
}

test "a group goes when its last entry moves out, and comes with entries that sum to zero" {
  var sales = empty_sales()
  sales.keep(["region"])
  sales.set(["Nice", "Jan 1"], 9)
  sales.set(["Nice", "Jan 2"], -9)
  sales.move("shop", "Nice", to: "North")
  expect sums(sales.query(["region"])) == ["North=0"] and sales.tables()[0].row_count == 1
}

test "moving to the same parent, or with no entries, changes no total" {
  var sales = sample_sales()
  sales.keep(["region"])
  sales.add_members("place", ["France", "East", "Metz"])
  sales.move("shop", "Lille", to: "North")
  sales.move("shop", "Metz", to: "South")
  expect sums(sales.query(["region"])) == ["Flanders=32", "North=7", "South=24"]
  expect sales.parent("shop", "Metz") == "South"
}

test "a move takes what a shop holds now, after an entry was set again or a measure dropped" {
  var sales = empty_budgets()
  sales.keep(["country", "day"])
  sales.set_amounts(["Lille", "Jan 4"], [("revenue", 120), ("budget", 200)])
  sales.set_amounts(["Lille", "Jan 5"], [("revenue", -120)])
  sales.set_amounts(["Lille", "Feb 1"], [("budget", 50)])
  sales.set_amounts(["Paris", "Jan 4"], [("revenue", 70)])
  sales.remove(["Lille", "Jan 4"])
  sales.set_amounts(["Lille", "Jan 4"], [("revenue", 120)])
  sales.move("shop", "Lille", to: "Belgium")
  expect tallies(sales.query(["country"]))
    == ["Belgium (3): 0 over 2, 50 over 1", "France (1): 70 over 1, 0 over 0"]

  sales.drop_measure("budget")
  sales.move("shop", "Lille", to: "France")
  expect tallies(sales.query(["country"])) == ["France (3): 70 over 3"]
  expect sales.tables()[0].row_count == 2
}

test "a new parent has to be on the level just above" {
  var sales = sample_sales()
  expect sales.move("shop", "Lille", to: "Belgium") fails :unknown_member("region", "Belgium")
  expect sales.move("shop", "Rome", to: "South") fails :unknown_member("shop", "Rome")
  expect sales.move("country", "France", to: "Belgium") fails :no_level_above("country")
  expect sales.parent("shop", "Lille") == "North"
}

test "a move on the coarsest level is refused for its level, whatever else is wrong" {
  var sales = sample_sales()
  expect sales.move("country", "Italy", to: "Europe") fails :no_level_above("country")
}

test "a day takes its amounts to its new month, and the totals by country stay" {
  var sales = one_entry_each()
  sales.move("day", "Jan 31", to: "February")
  expect tallies(sales.query(["month"]))
    == ["February (2): 70 over 1, 25 over 1", "January (1): 120 over 1, 40 over 1"]

  expect tallies(sales.query(["country"]))
    == ["Belgium (1): 70 over 1, 0 over 0", "France (2): 120 over 1, 65 over 2"]
}

test "after a move, a member's old path is refused and its new one is accepted" {
  var sales = one_entry_each()
  sales.move("shop", "Lille", to: "Belgium")
  expect sales.add_members("place", ["France", "Lille"]) fails problem
    and "{problem}" == "the shop 'Lille' is already under 'Belgium'"

  sales.add_members("place", ["Belgium", "Lille"])
  expect sales.members("shop") == ["Lille", "Paris", "Ghent"]
}
