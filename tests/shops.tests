// The map that the examples share.

import subtotals { Answer, Dimension, SubtotalMap }

// Has four shops and three days, and no entries.
pub fn empty_sales() -> SubtotalMap {
  var sales = SubtotalMap.new([
    Dimension { name: "place", levels: ["country", "region", "shop"] },
    Dimension { name: "time", levels: ["month", "day"] },
  ])

  sales.add_members("place", ["France", "North", "Lille"])
  sales.add_members("place", ["France", "North", "Arras"])
  sales.add_members("place", ["France", "South", "Nice"])
  sales.add_members("place", ["Belgium", "Flanders", "Ghent"])
  sales.add_members("time", ["Jan", "Jan 1"])
  sales.add_members("time", ["Jan", "Jan 2"])
  sales.add_members("time", ["Feb", "Feb 1"])
  sales
}

// The amounts are powers of two, so a sum shows which entries are in it.
pub fn sample_sales() -> SubtotalMap {
  var sales = empty_sales()
  sales.set(["Lille", "Jan 1"], 1)
  sales.set(["Lille", "Jan 2"], 2)
  sales.set(["Arras", "Jan 1"], 4)
  sales.set(["Nice", "Jan 2"], 8)
  sales.set(["Nice", "Feb 1"], 16)
  sales.set(["Ghent", "Jan 1"], 32)
  sales
}

// Writes each row as in "France/Jan=15".
pub fn sums(answer: Answer) -> List<Text> {
  answer.rows.map(row => "{row.labels.join("/")}={row.sum}")
}
