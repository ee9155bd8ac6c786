// The maps that the examples share.

import subtotals { Answer, Dimension, SubtotalMap }

// Has four shops and three days, and no entries.
pub fn empty_sales() -> SubtotalMap {
  var sales = SubtotalMap.new([
    Dimension { name: "place", levels: ["country", "region", "shop"] },
    Dimension { name: "time", levels: ["month", "day"] },
  ])

  sales.add_members("place", ["France", "North", "Lille"])
  sales.add_members("place", ["France", "North", "Arras"])
  sales.add_members("place", ["France", "South", "Nice"])
  sales.add_members("place", ["Belgium", "Flanders", "Ghent"])
  sales.add_members("time", ["Jan", "Jan 1"])
  sales.add_members("time", ["Jan", "Jan 2"])
  sales.add_members("time", ["Feb", "Feb 1"])
  sales
}

// The amounts are powers of two, so a sum shows which entries are in it.
pub fn sample_sales() -> SubtotalMap {
  var sales = empty_sales()
  sales.set(["Lille", "Jan 1"], 1)
  sales.set(["Lille", "Jan 2"], 2)
  sales.set(["Arras", "Jan 1"], 4)
  sales.set(["Nice", "Jan 2"], 8)
  sales.set(["Nice", "Feb 1"], 16)
  sales.set(["Ghent", "Jan 1"], 32)
  sales
}

// Has three shops, with no regions above them, and no entries. January has Jan 4 and one later day.
pub fn three_shops(measures: [Str], later_day: Str = "Jan 5") -> SubtotalMap {
  var sales = SubtotalMap.new(
    [
      Dimension { name: "place", levels: ["country", "shop"] },
      Dimension { name: "time", levels: ["month", "day"] },
    ],
    measures,
  )

  sales.add_members("place", ["France", "Lille"])
  sales.add_members("place", ["France", "Paris"])
  sales.add_members("place", ["Belgium", "Ghent"])
  sales.add_members("time", ["January", "Jan 4"])
  sales.add_members("time", ["January", later_day])
  sales.add_members("time", ["February", "Feb 1"])
  sales
}

pub fn empty_budgets() -> SubtotalMap { three_shops(["revenue", "budget"]) }

// Has revenue, units and cost, some of which are missing, and two subtotals of three rows each.
pub fn dashboard() -> SubtotalMap {
  var sales = three_shops(["revenue", "units", "cost"])
  sales.keep(["country", "month"])
  sales.keep(["shop"])
  sales.set_amounts(["Lille", "Jan 4"], [("revenue", 120), ("units", 3)])
  sales.set_amounts(["Lille", "Jan 5"], [("revenue", -120), ("units", 1), ("cost", 40)])
  sales.set_amounts(["Paris", "Feb 1"], [("cost", 25)])
  sales.set_amounts(["Ghent", "Jan 4"], [("revenue", 70), ("units", 2), ("cost", 0)])
  sales
}

// Each shop has one entry, and only Lille's has both revenue and cost. The subtotals by country and
// by month have two rows each.
pub fn one_entry_each() -> SubtotalMap {
  var sales = three_shops(["revenue", "cost"], later_day: "Jan 31")
  sales.keep(["country"])
  sales.keep(["month"])
  sales.set_amounts(["Lille", "Jan 4"], [("revenue", 120), ("cost", 40)])
  sales.set_amounts(["Paris", "Jan 31"], [("cost", 25)])
  sales.set_amounts(["Ghent", "Feb 1"], [("revenue", 70)])
  sales
}

// Writes each row as in "France/Jan=15".
pub fn sums(answer: Answer) -> List<Text> {
  answer.rows.map(row => "{row.labels.join("/")}={row.sum}")
}

// Writes each row as in "France (3): 0 over 2, 65 over 2", with its entries and each measure's
// tally.
pub fn tallies(answer: Answer) -> List<Text> {
  answer.rows.map(row => {
    each_measure = row.tallies().map(tally => "{tally.sum} over {tally.count}")
    "{row.labels.join("/")} ({row.entries}): {each_measure.join(", ")}"
  })
}
