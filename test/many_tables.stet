// Scales maps that keep many tables, and checks that the order they were kept in hardly matters.

import subtotals { Dimension, SubtotalMap }
import ./timing { Wrong, check_time, quickest }

const dimension_count = 4

// Each dimension has three levels, and each member above the finest has this many children.
fn empty_map(children: Int) -> SubtotalMap {
  dimensions = List.filled_by(dimension_count, at => Dimension {
    name: "d{at}",
    levels: List.filled_by(3, depth => "d{at}.{depth}"),
  })

  var map = SubtotalMap.new(dimensions, ["amount", "unused"])
  for dimension in dimensions {
    for id in 0..2 * children * children {
      map.add_members(dimension.name, ["m{id / children / children}", "m{id / children}", "m{id}"])
    }
  }

  map
}

fn load(edit map: SubtotalMap) {
  members = map.members("d0.2")
  for first in members {
    for second in members {
      for third in members {
        for fourth in members { map.set([first, second, third, fourth], 50) }
      }
    }
  }
}

// Lists the levels of all 255 tables of subtotals. None comes before one that's coarser.
fn coarsest_first() -> List<List<Text>> {
  List.filled_by(255, number => {
    var levels = List<Text>()
    for at in 0..dimension_count {
      depth = (number >> (2 * at)) % 4
      if depth > 0 { levels.push("d{at}.{depth - 1}") }
    }

    levels
  })
}

fn keep_all(edit map: SubtotalMap, tables: [List<Text>]) {
  for levels in tables { map.keep(levels.map(level => level[..])) }
}

// Returns how long it takes to scale the amounts, and a measure that has none.
fn time_to_scale(take map: SubtotalMap, tables: [List<Text>]) -> (Duration, Duration) {
  keep_all(edit map, tables)
  listed = map.tables()
  map.scale("amount", 103, 100)
  if map.query([]).sum_of([]) != 52 * map.entry_count() or map.tables() != listed {
    fail Wrong { what: "the grand total, or the list of tables" }
  }

  (quickest(3, () => map.scale("amount", 103, 100)), quickest(3, () => map.scale("unused", 2, 1)))
}

fn check_a_million_entries() {
  var map = empty_map(children: 4)
  load(edit map)
  if 52 * map.entry_count() != 54_525_952 { fail Wrong { what: "the number of entries" } }
  (limit, _) = time_to_scale(map, coarsest_first().reversed())
  (amounts, unused) = time_to_scale(map, coarsest_first())
  check_time("scale 255 tables, kept coarsest first", amounts, limit * 2)
  check_time("scale a measure with no amounts there", unused, limit * 2)
}

fn main() { check_a_million_entries() }
