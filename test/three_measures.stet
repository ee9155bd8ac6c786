// Loads three measures on each of a million keys, and checks that one map takes less time and less
// memory than three. Then it runs the other calls for measures, checks the totals and prints the
// times.

import subtotals { SubtotalMap, Tally }
import ./shops_by_days { days, empty_sales, for_each_key, shops }
import ./timing { Wrong, peak_memory, timed }

fn load_one_map() -> SubtotalMap {
  var sales = empty_sales(["revenue", "units", "cost"])
  for_each_key(key => sales.set_amounts(key, [("revenue", 5), ("units", 1), ("cost", 3)]))
  sales
}

fn load_three_maps() -> List<SubtotalMap> {
  var maps = List.filled(3, empty_sales())
  for_each_key(key => {
    for edit map in maps { map.set(key, 1) }
  })

  maps
}

fn check_costs() {
  var one = 1h, three = 1h
  for round in 0..3 {
    one = min(one, timed("load one map of three measures", () => { _ = load_one_map() }))
    peak_of_one = peak_memory()
    three = min(three, timed("load three maps", () => { _ = load_three_maps() }))

    // A peak never falls, so only the first round shows the smaller one.
    if round == 0 {
      peaks = "one map peaks at {peak_of_one >> 20} MB, and three at {peak_memory() >> 20} MB"
      Console.print(peaks)
      if peak_of_one * 4 > peak_memory() * 3 { fail Wrong { what: peaks } }
    }
  }

  if one >= three {
    fail Wrong { what: "one map took {one} to load, and three {three}" }
  }
}

// Each pair is an amount, and how many thousands of entries hold it.
fn check_totals(sales: SubtotalMap, expected: [(Int, Int)]) {
  tallies = expected.map(((amount, thousands)) => {
    Tally { sum: amount * thousands * 1000, count: thousands * 1000 }
  })

  for levels in [List<Str>(), ["shop"]] {
    rows = sales.query(levels).rows
    totals = List.filled_by(tallies.size, at => Tally {
      sum: rows.sum(row => row.tallies()[at].sum),
      count: rows.sum(row => row.tallies()[at].count),
    })

    if totals != tallies { fail Wrong { what: "the totals by {levels} are {totals}" } }
  }
}

fn main() {
  check_costs()
  var sales = load_one_map()
  timed("add to two measures of every entry", () => {
    for_each_key(key => sales.add_amounts(key, [("cost", 1), ("units", 1)]))
  })

  timed("move 10 shops, from the entries", () => {
    for shop in shops[..10] { sales.move("shop", shop, to: "r50") }
  })

  timed("query every entry", () => { _ = sales.query(["shop", "day"]) })
  timed("add a measure", () => sales.add_measure("returns"))
  timed("drop a measure, which takes no entry", () => sales.drop_measure("units"))
  check_totals(sales, [(5, 1000), (4, 1000), (0, 0)])

  timed("clear the revenue of all but one day", () => {
    for_each_key(key => if key[1] != days[0] { sales.clear_amounts(key, ["revenue"]) })
  })

  check_totals(sales, [(5, 1), (4, 1000), (0, 0)])
  timed("drop a measure, which takes nearly every entry", () => sales.drop_measure("cost"))
  check_totals(sales, [(5, 1), (0, 0)])
  if sales.tables().map(stored => stored.row_count) != [10, 99, 1000] {
    fail Wrong { what: "the tables are {sales.tables()}" }
  }
}
