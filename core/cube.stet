// All that a map holds, apart from its names.

import ./hierarchy { Depth, Hierarchy, Id }

// One level of one dimension.
pub data Level { dimension: Size, depth: Depth }

pub type Cube { hierarchies: List<Hierarchy> }

// Makes an empty cube, given the number of levels in each dimension.
pub fn Cube.new(level_counts: [Size]) -> Cube {
  Cube { hierarchies: level_counts.map(count => Hierarchy.new(count)) }
}

pub fn Cube.parent(self, level: Level, member: Id) -> Id {
  @hierarchies[level.dimension].parent(level.depth, member)
}

// Adds a member, whose id is the next one on its level.
pub fn Cube.add_member(edit self, level: Level, parent: Id) {
  @hierarchies[level.dimension].add(level.depth, parent)
}

pub fn Level.above(self) -> Level { Level { ..self, depth: @depth - 1 } }
