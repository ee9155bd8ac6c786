// Runs each kind of call on a map of a million entries, checks the totals and prints the times.

import subtotals { Dimension, Filter, SubtotalMap }

const shop_count = 1000
const day_count = 1000

data Wrong { what: Text }

fn timed<E>(title: Str, work: fn() fails E) -> ignorable Duration fails E {
  duration = duration_of(work)
  Console.print("{title.pad_end(48)}{duration}")
  duration
}

fn duration_of<E>(work: fn() fails E) -> Duration fails E {
  start = Clock.monotonic()
  work()
  Clock.monotonic() - start
}

// A busy machine slows some calls, but not the quickest of many.
fn quickest<E>(work: fn() fails E) -> Duration fails E {
  var least = duration_of(work)
  for _ in 0..20 { least = min(least, duration_of(work)) }
  least
}

// A call that reads a small table would give the same answer if it scanned the entries, so only its
// time shows that it didn't. Each of these calls takes less than a two-hundredth of a scan.
fn check_skips_entries(sales: SubtotalMap) {
  shop = Filter { level: "shop", members: ["shop 7"] }
  region = Filter { level: "region", members: ["r7"] }
  scan = quickest(() => { _ = sales.query(["month"], [shop]) })

  // With no subtotal by month, those by region and by shop are fine enough for their moves.
  var edited = copy sales
  edited.discard(["country", "month"])
  edited.keep(["country"])
  edited.keep(["shop"])
  for (what, duration) in [
    ("a query", quickest(() => { _ = sales.query(["country"]) })),
    ("a query with a filter", quickest(() => { _ = sales.query([], [region]) })),
    ("an edit", quickest(() => edited.add(["shop 7", "day 7"], 1))),
    (
      "keeping a coarser subtotal",
      quickest(() => {
        edited.keep([])
        edited.discard([])
      }),
    ),
    (
      "a region's move",
      quickest(() => {
        edited.move("region", "r7", to: "c1")
        edited.move("region", "r7", to: "c0")
      }),
    ),
    (
      "a shop's move",
      quickest(() => {
        edited.move("shop", "shop 7", to: "r1")
        edited.move("shop", "shop 7", to: "r0")
      }),
    ),
  ] {
    if duration * 20 > scan {
      fail Wrong { what: "{what} took {duration}, and a scan {scan}" }
    }
  }
}

fn check_scaling(sales: SubtotalMap, loading: Duration) {
  var scaled = copy sales
  timed("scale every entry", () => scaled.scale("amount", 103, 100))

  // Each shop's amount was its number, and each country has a hundred shops.
  var expected = List.filled(10, 0)
  for shop in 0..shop_count { expected[shop / 100] += (shop * 103 + 50) / 100 * day_count }
  for levels in [List<Str>(), ["month"], ["day"]] {
    var found = List.filled(10, 0)
    for row in scaled.query(["country"] + levels).rows {
      found[row.labels[0][1..].to_int() else panic("a country has a number")] += Int(row.sum)
    }

    if found != expected {
      fail Wrong { what: "the scaled totals by country and {levels}" }
    }
  }

  scaling = quickest(() => scaled.scale("amount", 103, 100))
  if scaling > loading {
    fail Wrong { what: "scaling took {scaling}, and loading {loading}" }
  }
}

fn main() {
  var sales = SubtotalMap.new([
    Dimension { name: "place", levels: ["country", "region", "shop"] },
    Dimension { name: "time", levels: ["month", "day"] },
  ])

  shops = List.filled_by(shop_count, shop => "shop {shop}")
  days = List.filled_by(day_count, day => "day {day}")
  for at, shop in shops {
    sales.add_members("place", ["c{at / 100}", "r{at / 10}", shop])
  }

  for at, day in days { sales.add_members("time", ["m{at / 30}", day]) }
  sales.keep(["country", "month"])
  sales.keep(["region"])

  loading = timed("set every entry", () => {
    for day in days {
      for amount, shop in shops { sales.set([shop, day], amount) }
    }
  })

  check_skips_entries(sales)
  check_scaling(sales, loading)
  timed("query 1,000 times from a subtotal", () => {
    for _ in 0..1000 { _ = sales.query(["country"]) }
  })

  timed("query one shop from the entries", () => {
    _ = sales.query(["month"], [Filter { level: "shop", members: ["shop 7"] }])
  })

  timed("query every entry", () => { _ = sales.query(["shop", "day"]) })
  timed("move 100 shops, from the entries", () => {
    for shop in shops[..100] { sales.move("shop", shop, to: "r50") }
  })

  timed("keep shop and month", () => { sales.keep(["shop", "month"]) })
  timed("move 100 shops, from that subtotal", () => {
    for shop in shops[100..200] { sales.move("shop", shop, to: "r60") }
  })

  // Each shop's amount is its number. The first two countries' shops are now in c5 and c6.
  var expected = List.filled(10, 0)
  for shop in 0..shop_count {
    expected[if shop < 200 { shop / 100 + 5 } else { shop / 100 }] += shop * day_count
  }

  if sales.query(["country"]).rows.map(row => Int(row.sum)) != expected[2..] {
    fail Wrong { what: "the countries' totals" }
  }

  timed("remove every entry", () => {
    for day in days {
      for shop in shops { sales.remove([shop, day]) }
    }
  })

  if sales.tables().any(stored => stored.row_count > 0) { fail Wrong { what: "rows are left" } }
}
