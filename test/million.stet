// Runs each kind of call on a map of a million entries, checks the totals and prints the times.

import subtotals { Filter, SubtotalMap }
import ./shops_by_days { days, empty_sales, for_each_key, shops }
import ./timing { Wrong, check_time, quickest, timed }

// A call that reads a small table would give the same answer if it scanned the entries, so only its
// time shows that it didn't. Each of these calls takes less than a two-hundredth of a scan.
fn check_skips_entries(sales: SubtotalMap) {
  shop = Filter { level: "shop", members: ["shop 7"] }
  region = Filter { level: "region", members: ["r7"] }
  scan = quickest(() => { _ = sales.query(["month"], [shop]) })

  // With no subtotal by month, those by region and by shop are fine enough for their moves.
  var edited = copy sales
  edited.discard(["country", "month"])
  edited.keep(["country"])
  edited.keep(["shop"])
  for (what, duration) in [
    ("a query", quickest(() => { _ = sales.query(["country"]) })),
    ("a query with a filter", quickest(() => { _ = sales.query([], [region]) })),
    ("an edit", quickest(() => edited.add(["shop 7", "day 7"], 1))),
    (
      "keeping a coarser subtotal",
      quickest(() => {
        edited.keep([])
        edited.discard([])
      }),
    ),
    (
      "a region's move",
      quickest(() => {
        edited.move("region", "r7", to: "c1")
        edited.move("region", "r7", to: "c0")
      }),
    ),
    (
      "a shop's move",
      quickest(() => {
        edited.move("shop", "shop 7", to: "r1")
        edited.move("shop", "shop 7", to: "r0")
      }),
    ),
  ] {
    check_time(what, duration, scan / 20)
  }
}

fn check_scaling(sales: SubtotalMap, loading: Duration) {
  var scaled = copy sales
  timed("scale every entry", () => scaled.scale("amount", 103, 100))

  // Each shop's amount was its number, and each country has a hundred shops.
  var expected = List.filled(10, 0)
  for shop in 0..shops.size { expected[shop / 100] += (shop * 103 + 50) / 100 * days.size }
  for levels in [List<Str>(), ["month"], ["day"]] {
    var found = List.filled(10, 0)
    for row in scaled.query(["country"] + levels).rows {
      found[row.labels[0][1..].to_int() else panic("a country has a number")] += Int(row.sum)
    }

    if found != expected {
      fail Wrong { what: "the scaled totals by country and {levels}" }
    }
  }

  check_time("scale again", quickest(() => scaled.scale("amount", 103, 100)), loading)
}

fn main() {
  var sales = empty_sales()
  loading = timed("set every entry", () => {
    for day in days {
      for amount, shop in shops { sales.set([shop, day], amount) }
    }
  })

  check_skips_entries(sales)
  check_scaling(sales, loading)
  timed("query 1,000 times from a subtotal", () => {
    for _ in 0..1000 { _ = sales.query(["country"]) }
  })

  timed("query one shop from the entries", () => {
    _ = sales.query(["month"], [Filter { level: "shop", members: ["shop 7"] }])
  })

  timed("query every entry", () => { _ = sales.query(["shop", "day"]) })
  timed("move 100 shops, from the entries", () => {
    for shop in shops[..100] { sales.move("shop", shop, to: "r50") }
  })

  timed("keep shop and month", () => { sales.keep(["shop", "month"]) })
  timed("move 100 shops, from that subtotal", () => {
    for shop in shops[100..200] { sales.move("shop", shop, to: "r60") }
  })

  // Each shop's amount is its number. The first two countries' shops are now in c5 and c6.
  var expected = List.filled(10, 0)
  for shop in 0..shops.size {
    expected[if shop < 200 { shop / 100 + 5 } else { shop / 100 }] += shop * days.size
  }

  if sales.query(["country"]).rows.map(row => Int(row.sum)) != expected[2..] {
    fail Wrong { what: "the countries' totals" }
  }

  timed("remove every entry", () => for_each_key(key => { sales.remove(key) }))
  if sales.tables().any(stored => stored.row_count > 0) { fail Wrong { what: "rows are left" } }
}
