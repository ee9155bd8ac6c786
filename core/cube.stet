// All that a map holds, apart from its names.

import ./grain { Filter, Grain, Level, member_at, refine }
import ./hierarchy { Hierarchy, Id }
import ./totals { Total, Totals, nothing }

pub type Cube { hierarchies: List<Hierarchy>, details: Totals }

// Makes an empty cube, given the number of levels in each dimension.
pub fn Cube.new(level_counts: [Size]) -> Cube {
  hierarchies = level_counts.map(count => Hierarchy.new(count))
  Cube { hierarchies, details: Totals.new(copy level_counts) }
}

pub fn Cube.parent(self, level: Level, member: Id) -> Id {
  @hierarchies[level.dimension].parent(level.depth, member)
}

// Adds a member, whose id is the next one on its level.
pub fn Cube.add_member(edit self, level: Level, parent: Id) {
  @hierarchies[level.dimension].add(level.depth, parent)
}

pub fn Cube.entry_count(self) -> Size { @details.rows.size }

pub fn Cube.get(self, key: [Id]) -> Int? {
  total = try @details.rows.get(key)
  Int(total.sum)
}

// Stores an amount under a key, or removes the key's entry if the amount is none.
pub fn Cube.put(edit self, key: [Id], amount: Int?) {
  wanted = if amount is some(sum) { Total { sum, entries: 1 } } else { nothing }
  @details.add(key, wanted.plus(@details.of(key).negated()))
}

// Returns the coarsest grain that tells apart the members of each of these levels.
pub fn Cube.grain_of(self, levels: [Level]) -> Grain {
  var grain: Grain = List.filled(@hierarchies.size, 0)
  for level in levels { refine(edit grain, level) }
  grain
}

pub fn Cube.member_at(self, group: [Id], grain: Grain, level: Level) -> Id {
  member_at(@hierarchies, group, grain, level)
}

// Totals the entries that pass every filter, in the groups of a grain.
pub fn Cube.query(self, grain: Grain, filters: [Filter]) -> Totals {
  var totals = Totals.new(grain)
  totals.add_all(@hierarchies, @details, filters)
  totals
}
