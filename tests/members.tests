import subtotals { Dimension, SubtotalMap }
import ./shops { empty_sales }

test "dimensions and levels need names of their own" {
  place = Dimension { name: "place", levels: ["region", "shop"] }
  expect SubtotalMap.new([
    place,
    Dimension { name: "place", levels: ["day"] },
  ]) fails :repeated_dimension("place")

  expect SubtotalMap.new([
    place,
    Dimension { name: "buyer", levels: ["region"] },
  ]) fails :repeated_level("region")

  expect SubtotalMap.new([Dimension { name: "time", levels: [] }]) fails :no_levels("time")
}

test "a path declares the members that are new, and may stop early" {
  var sales = empty_sales()
  sales.add_members("place", ["France", "North", "Lille"])
  sales.add_members("place", ["Belgium", "Wallonia"])
  sales.add_members("place", [])
  expect sales.members("shop") == ["Lille", "Arras", "Nice", "Ghent"]
  expect sales.members("region") == ["North", "South", "Flanders", "Wallonia"]
  expect sales.parent("region", "Wallonia") == "Belgium"
  expect sales.parent("country", "Belgium") is none
}

test "members of different levels can share a name" {
  var sales = empty_sales()
  sales.add_members("place", ["Monaco", "Monaco", "Monaco"])
  expect sales.parent("shop", "Monaco") == "Monaco"
}

test "a path that gives a member a second parent adds nothing" {
  var sales = empty_sales()
  expect sales.add_members("place", ["Italy", "North", "Milan"]) fails :has_other_parent(
    "region",
    "North",
    "France",
  )

  expect sales.members("country") == ["France", "Belgium"]
  expect not sales.members("shop").has("Milan")
}

test "names that were never declared are refused" {
  var sales = empty_sales()
  expect sales.add_members("product", ["Tea"]) fails :unknown_dimension("product")
  expect sales.add_members("time", ["Jan", "Jan 1", "noon"]) fails :path_too_long("time")
  expect sales.members("week") fails :unknown_level("week")
  expect sales.parent("shop", "North") fails :unknown_member("shop", "North")
}

test "a second parent is refused on any level, however deep" {
  levels = List.filled_by(12, depth => "level {depth}")
  var deep = SubtotalMap.new([Dimension { name: "deep", levels }])
  deep.add_members("deep", List.filled(levels.size, "old"))

  at = each(1..levels.size)
  var path: List<Str> = List.filled(levels.size, "new")
  path[at] = "old"
  expect deep.add_members("deep", path) fails :has_other_parent(level, "old", "old")
    and level == levels[at]

  for each_level in levels { expect deep.members(each_level) == ["old"] }
}
