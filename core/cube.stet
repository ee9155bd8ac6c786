// All that a map holds, apart from its names.

import ./hierarchy { Depth, Hierarchy, Id }
import ./totals { Total, Totals, nothing }

// One level of one dimension.
pub data Level { dimension: Size, depth: Depth }

pub fn Level.above(self) -> Level { Level { ..self, depth: @depth - 1 } }

pub type Cube { hierarchies: List<Hierarchy>, details: Totals }

// Makes an empty cube, given the number of levels in each dimension.
pub fn Cube.new(level_counts: [Size]) -> Cube {
  Cube { hierarchies: level_counts.map(count => Hierarchy.new(count)), details: Totals.new() }
}

pub fn Cube.parent(self, level: Level, member: Id) -> Id {
  @hierarchies[level.dimension].parent(level.depth, member)
}

// Adds a member, whose id is the next one on its level.
pub fn Cube.add_member(edit self, level: Level, parent: Id) {
  @hierarchies[level.dimension].add(level.depth, parent)
}

pub fn Cube.entry_count(self) -> Size { @details.rows.size }

pub fn Cube.get(self, key: [Id]) -> Int? {
  total = try @details.rows.get(key)
  Int(total.sum)
}

// Stores an amount under a key, or removes the key's entry if the amount is none.
pub fn Cube.put(edit self, key: [Id], amount: Int?) {
  wanted = if amount is some(sum) { Total { sum, entries: 1 } } else { nothing }
  @details.add(key, wanted.plus(@details.of(key).negated()))
}
