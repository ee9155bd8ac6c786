// The map that the examples share.

import subtotals { Dimension, SubtotalMap }

// Has four shops and three days, and no entries.
pub fn empty_sales() -> SubtotalMap {
  var sales = SubtotalMap.new([
    Dimension { name: "place", levels: ["country", "region", "shop"] },
    Dimension { name: "time", levels: ["month", "day"] },
  ])

  sales.add_members("place", ["France", "North", "Lille"])
  sales.add_members("place", ["France", "North", "Arras"])
  sales.add_members("place", ["France", "South", "Nice"])
  sales.add_members("place", ["Belgium", "Flanders", "Ghent"])
  sales.add_members("time", ["Jan", "Jan 1"])
  sales.add_members("time", ["Jan", "Jan 2"])
  sales.add_members("time", ["Feb", "Feb 1"])
  sales
}
