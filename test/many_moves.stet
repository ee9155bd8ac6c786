// Moves many members in maps of a million entries, and checks the times and the totals.

import subtotals { Dimension, SubtotalMap }
import ./shops_by_days { bare_sales, for_each_key, shops }
import ./timing { Wrong, check_time, processor_time }

// Gives up once the limit has passed, since slow moves would go on for many minutes.
fn time_moves<E>(title: Str, count: Int, limit: Duration, move: fn(Int) fails E) -> Duration
    fails E | Wrong {
  start = processor_time()
  for at in 0..count {
    move(at)
    if at % 100 == 0 and processor_time() - start > limit {
      fail Wrong { what: "{title}: only {at + 1} were moved in {limit}" }
    }
  }

  duration = processor_time() - start
  check_time(title, duration, limit)
  duration
}

fn check_customers() {
  var map = SubtotalMap.new([Dimension { name: "buyer", levels: ["segment", "customer"] }])
  map.keep(["segment"])
  for customer in 0..1_000_000 {
    map.add_members("buyer", ["s{customer / 100_000}", "c{customer}"])
    map.set(["c{customer}"], 1)
  }

  _ = time_moves("move 100,000 customers", 100_000, 2s, at => {
    map.move("customer", "c{at}", to: "s1")
  })

  sums = map.query(["segment"]).rows.map(row => "{row.labels[0]}={row.sum}")
  if sums != List.filled_by(9, at => "s{at + 1}={if at == 0 { 200_000 } else { 100_000 }}") {
    fail Wrong { what: "the segments have {sums}" }
  }
}

fn check_shops() {
  var sales = bare_sales(has_regions: false)
  sales.add_members("place", ["c10", "empty"])
  sales.keep(["country", "month"])
  sales.keep(["shop", "month"])
  sales.keep(["country", "day"])
  for_each_key(key => sales.set(key, 1))

  with_entries =
    time_moves("move 1,000 shops", 1000, 2s, at => { sales.move("shop", shops[at], to: "c10") })

  _ = time_moves("move a shop with no entries 1,000 times", 1000, with_entries, at => {
    sales.move("shop", "empty", to: "c{at % 2}")
  })

  answer = sales.query(["country"])
  if answer.rows.size != 1
      or answer.sum_of(["c10"]) != 1_000_000
      or answer.source.levels != ["country", "month"] {
    fail Wrong { what: "the countries' totals, or their source" }
  }

  if sales.tables().map(stored => stored.row_count) != [34, 34_000, 1000, 1_000_000] {
    fail Wrong { what: "the tables are {sales.tables()}" }
  }
}

fn main() {
  check_customers()
  check_shops()
}
