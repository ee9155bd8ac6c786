// Draws maps of many shapes, with any subtotals. In each, moving a member of a finest level has to
// take about as long among thousands of other members' entries as it does among a few.

import random
import subtotals { Dimension, SubtotalMap }
import ./timing { check_time, duration_of }

// Members of the dimension `moved` are added as they're needed. Each of the others has a few.
data Shape { dimensions: List<Dimension>, moved: Size, member_counts: List<Int> }

fn draw_shape(edit rng: random.Rng) -> Shape {
  count = 1 + rng.below(4)
  moved = rng.below(count)
  dimensions = List.filled_by(count, at => Dimension {
    name: "d{at}",
    levels: List.filled_by(
      rng.below(3) + if at == moved { 2 } else { 1 },
      depth => "d{at}.{depth}",
    ),
  })

  Shape { dimensions, moved, member_counts: List.filled_by(count, _ => 1 + rng.below(4)) }
}

// Every level above the finest has two members.
fn declare(edit map: SubtotalMap, dimension: Dimension, member: Int) {
  path = List.filled(dimension.levels.size - 1, "p{member % 2}") + ["m{member}"]
  map.add_members(dimension.name, path.map(name => name[..]))
}

// Gives each new member up to 20 entries, so a key is often left without one.
fn add_members(edit map: SubtotalMap, shape: Shape, from: Int, to: Int, edit rng: random.Rng) {
  for member in from..to {
    declare(edit map, shape.dimensions[shape.moved], member)
    for _ in 0..rng.below(21) {
      var key = shape.member_counts.map(count => "m{rng.below(count)}")
      key[shape.moved] = "m{member}"
      map.set(key.map(name => name[..]), 1)
    }
  }
}

// The first table is by a level above the moved members, so a move has something to change.
fn keep_tables(edit map: SubtotalMap, shape: Shape, edit rng: random.Rng) {
  for kept in 0..1 + rng.below(5) {
    var levels = List<Str>()
    for at, dimension in shape.dimensions {
      count = dimension.levels.size
      depth = if kept == 0 and at == shape.moved {
        rng.below(count - 1)
      } else {
        rng.below(count + 1)
      }

      if depth < count { levels.push(dimension.levels[depth]) }
    }

    map.keep(levels)
  }
}

fn time_to_move(edit map: SubtotalMap, shape: Shape) -> Duration {
  levels = shape.dimensions[shape.moved].levels
  finest = levels[levels.size - 1]
  duration_of(() => {
    for round in 1..=20 {
      for member in ["m0", "m2", "m4"] { map.move(finest, member, to: "p{round % 2}") }
    }
  })
}

fn main() {
  for seed in 0..40 {
    var rng = random.new(u64(seed))
    shape = draw_shape(edit rng)
    var map = SubtotalMap.new(shape.dimensions)
    for at, dimension in shape.dimensions {
      for member in 0..shape.member_counts[at] { declare(edit map, dimension, member) }
    }

    keep_tables(edit map, shape, edit rng)
    add_members(edit map, shape, 0, 10, edit rng)
    var crowded = copy map
    add_members(edit crowded, shape, 10, 20_000, edit rng)

    // The maps take turns, so that a busy spell slows them both alike.
    var among_few = 1h, among_many = 1h
    for _ in 0..100 {
      among_few = min(among_few, time_to_move(edit map, shape))
      among_many = min(among_many, time_to_move(edit crowded, shape))
    }

    check_time("moving among a crowd, in map {seed}", among_many, among_few * 5)
  }
}
