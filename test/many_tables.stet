// Scales maps that keep many tables, and checks that the order they were kept in hardly matters.

import random
import subtotals { Dimension, SubtotalMap }
import ./timing { Wrong, check_time, duration_of }

const dimension_count = 4

// Each dimension has three levels, and each member above the finest has this many children.
fn empty_map(children: Int) -> SubtotalMap {
  dimensions = List.filled_by(dimension_count, at => Dimension {
    name: "d{at}",
    levels: List.filled_by(3, depth => "d{at}.{depth}"),
  })

  var map = SubtotalMap.new(dimensions, ["amount", "unused"])
  for dimension in dimensions {
    for id in 0..2 * children * children {
      map.add_members(dimension.name, ["m{id / children / children}", "m{id / children}", "m{id}"])
    }
  }

  map
}

fn load(edit map: SubtotalMap) {
  members = map.members("d0.2")
  for first in members {
    for second in members {
      for third in members {
        for fourth in members { map.set([first, second, third, fourth], 50) }
      }
    }
  }
}

// Lists the levels of all 255 tables of subtotals. None comes before one that's coarser.
fn coarsest_first() -> List<List<Text>> {
  List.filled_by(255, number => {
    var levels = List<Text>()
    for at in 0..dimension_count {
      depth = (number >> (2 * at)) % 4
      if depth > 0 { levels.push("d{at}.{depth - 1}") }
    }

    levels
  })
}

fn keep_all(edit map: SubtotalMap, tables: [List<Text>]) {
  for levels in tables { map.keep(levels.map(level => level[..])) }
}

// Keeps the tables in each order, in a copy of the map. Returns how long each copy takes to scale
// its amounts, or a measure that has none if that's slower.
fn times_to_scale(loaded: SubtotalMap, orders: [List<List<Text>>], tries: Int) -> List<Duration> {
  var maps = List.filled(orders.size, loaded)
  for at, edit map in maps {
    keep_all(edit map, orders[at])
    listed = map.tables()
    map.scale("amount", 103, 100)
    if map.query([]).sum_of([]) != 52 * map.entry_count() or map.tables() != listed {
      fail Wrong { what: "the grand total, or the list of tables" }
    }
  }

  // The maps take turns, so that a busy spell slows them all alike.
  var least = List.filled(maps.size, [1h, 1h])
  for _ in 0..tries {
    for at, edit map in maps {
      for index, measure in ["amount", "unused"] {
        least[at][index] = min(least[at][index], duration_of(() => map.scale(measure, 103, 100)))
      }
    }
  }

  least.map(each => max(each[0], each[1]))
}

fn check_a_million_entries() {
  var map = empty_map(children: 4)
  load(edit map)
  if 52 * map.entry_count() != 54_525_952 { fail Wrong { what: "the number of entries" } }
  times = times_to_scale(map, [coarsest_first(), coarsest_first().reversed()], tries: 3)
  check_time("scale 255 tables, kept coarsest first", times[0], times[1] * 2)
}

// Draws some of the tables. In any order, they take at most twice as long to scale as in the
// quickest, and no longer than the entries take to load with those tables already kept.
fn check_drawn_tables(seed: Int) {
  var rng = random.new(u64(seed))
  one_in = 1 << rng.below(5)
  tables = coarsest_first().filter(_ => rng.below(one_in) == 0)
  var shuffled = copy tables
  rng.shuffle(edit shuffled)

  var map = empty_map(children: 2)
  load(edit map)
  times = times_to_scale(map, [tables, shuffled, tables.reversed()], tries: 30).sorted()

  var ready = empty_map(children: 2)
  keep_all(edit ready, tables)
  loading = duration_of(() => load(edit ready))
  check_time("scale {tables.size} drawn tables, in any order", times[2], min(times[0] * 2, loading))
}

fn main() {
  for seed in 0..20 { check_drawn_tables(seed) }
  check_a_million_entries()
}
