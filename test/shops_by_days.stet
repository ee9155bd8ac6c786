// The map of 1,000 shops by 1,000 days, which several scripts fill and time.

import subtotals { Dimension, SubtotalMap }

pub const shops: List<Text> = List.filled_by(1000, shop => "shop {shop}")
pub const days: List<Text> = List.filled_by(1000, day => "day {day}")

// Has every shop and day, and no entries or subtotals. A country has 100 shops, a region has 10,
// and a month has 30 days.
pub fn bare_sales(has_regions: Bool, measures: [Str] = ["amount"]) -> SubtotalMap {
  var sales = SubtotalMap.new(
    [
      Dimension {
        name: "place",
        levels: if has_regions { ["country", "region", "shop"] } else { ["country", "shop"] },
      },
      Dimension { name: "time", levels: ["month", "day"] },
    ],
    measures,
  )

  for at, shop in shops {
    country = "c{at / 100}"
    region = "r{at / 10}"
    sales.add_members("place", if has_regions { [country, region, shop] } else { [country, shop] })
  }

  for at, day in days { sales.add_members("time", ["m{at / 30}", day]) }
  sales
}

// Has regions and two subtotals, and no entries.
pub fn empty_sales(measures: [Str] = ["amount"]) -> SubtotalMap {
  var sales = bare_sales(has_regions: true, measures)
  sales.keep(["country", "month"])
  sales.keep(["region"])
  sales
}

pub fn for_each_key<E>(visit: fn([Str]) fails E) fails E {
  for day in days {
    for shop in shops { visit([shop, day]) }
  }
}
