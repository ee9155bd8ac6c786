// A small dashboard. It stores sales by shop and day, and reports them by country and month.

import subtotals { Answer, Dimension, Filter, SubtotalMap }

fn show(title: Str, answer: Answer) {
  source = answer.source
  kind = if source.is_detailed { "entries" } else { "subtotals" }
  size = source.row_count.with_noun("row", "rows")
  Console.print("{title}, from the {kind} by {source.levels.join(" and ")} ({size})")
  for row in answer.rows {
    Console.print("  {row.labels.join(", ").pad_end(20)}{row.sum.text().pad_start(5)}")
  }
}

fn main() {
  var sales = SubtotalMap.new([
    Dimension { name: "place", levels: ["country", "region", "shop"] },
    Dimension { name: "time", levels: ["month", "day"] },
  ])

  sales.keep(["country", "month"])
  sales.keep(["region"])

  for (country, region, shop, day, amount) in [
    ("France", "North", "Lille", "2027-01-04", 120),
    ("France", "North", "Lille", "2027-01-05", 80),
    ("France", "North", "Arras", "2027-01-04", 45),
    ("France", "South", "Nice", "2027-02-01", 60),
    ("Belgium", "Flanders", "Ghent", "2027-01-05", 70),
  ] {
    sales.add_members("place", [country, region, shop])
    sales.add_members("time", [day.first_bytes(7), day])
    sales.add([shop, day], amount)
  }

  show("Sales", sales.query(["country", "month"]))
  show("All months", sales.query(["country"]))
  show("Lille alone", sales.query(["month"], [Filter { level: "shop", members: ["Lille"] }]))

  sales.move("shop", "Lille", to: "Flanders")
  show("Lille joins Flanders", sales.query(["region"]))

  sales.add(["Nice", "2027-02-01"], -60)
  sales.remove(["Arras", "2027-01-04"])
  show("Nice refunds its sale, and Arras's is deleted", sales.query(["region"]))
}
