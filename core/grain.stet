// How finely a table is grouped, and how its groups fall into coarser ones.

import ./hierarchy { Depth, Hierarchy, Id }

// One level of one dimension.
pub data Level { dimension: Size, depth: Depth }

pub fn Level.above(self) -> Level { Level { ..self, depth: @depth - 1 } }

// A depth for each dimension. A dimension at depth 0 is totaled as a whole.
pub type Grain = List<Depth>

// Passes what's beneath any of these members.
pub data Filter { level: Level, members: Set<Id> }

// Whether a table of the grain `fine` has all the detail that one of the grain `coarse` has.
pub fn covers(fine: Grain, coarse: Grain) -> Bool {
  fine.size == coarse.size and every dimension, depth in coarse { depth <= fine[dimension] }
}

// Makes a grain just fine enough to tell a level's members apart, unless it already is.
pub fn refine(edit grain: Grain, level: Level) {
  grain[level.dimension] = max(grain[level.dimension], level.depth)
}

// Makes a grain just fine enough to cover another too.
pub fn refine_to(edit grain: Grain, other: Grain) {
  for dimension, depth in other { refine(edit grain, Level { dimension, depth }) }
}

// Whether a grain groups by a level that's above this one, in the same dimension. Only then can
// moving one of the level's members take its amounts to another group.
pub fn is_above(grain: Grain, level: Level) -> Bool { 0 < grain[level.dimension] < level.depth }

// Overwrites `coarse` with the group of the grain `to` that holds a group of the grain `from`. The
// caller provides the list, so that a scan doesn't allocate one for each row.
pub fn lift(hierarchies: [Hierarchy], group: [Id], from: Grain, to: Grain, edit coarse: List<Id>) {
  coarse.clear()
  for dimension, hierarchy in hierarchies {
    coarse.push(hierarchy.ancestor(group[dimension], from[dimension], to[dimension]))
  }
}

// Returns the member of a level that a group is beneath.
pub fn member_at(hierarchies: [Hierarchy], group: [Id], grain: Grain, level: Level) -> Id {
  dimension = level.dimension
  hierarchies[dimension].ancestor(group[dimension], grain[dimension], level.depth)
}

pub fn passes(hierarchies: [Hierarchy], group: [Id], grain: Grain, filters: [Filter]) -> Bool {
  filters.all(filter => filter.members.has(member_at(hierarchies, group, grain, filter.level)))
}
