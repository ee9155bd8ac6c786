// How finely a table is grouped, and how its groups fall into coarser ones.

import ./hierarchy { Depth, Hierarchy, Id, ancestor_exists, root }

// One level of one dimension.
pub data Level { dimension: Size, depth: Depth }

pub fn Level.above(self) -> Level {
  require @depth > 0

  Level { ..self, depth: @depth - 1 }
}

// A depth for each dimension. A dimension at depth 0 is totaled as a whole.
pub type Grain = List<Depth>

// Passes what's beneath any of these members.
pub data Filter { level: Level, members: Set<Id> }

// Passes just what's beneath one member.
pub fn Filter.only(level: Level, member: Id) -> Filter {
  claim result.level == level
  claim every other: Id { result.members.has(other) == (other == member) }

  Filter { level, members: Set.of([member]) }
}

// Whether a table of the grain `fine` has all the detail that one of the grain `coarse` has.
pub fn covers(fine: Grain, coarse: Grain) -> Bool {
  fine.size == coarse.size and every dimension, depth in coarse { depth <= fine[dimension] }
}

// Whether a table of this grain tells the level's members apart.
pub fn has_level(grain: Grain, level: Level) -> Bool {
  level.dimension < grain.size and level.depth <= grain[level.dimension]
}

// Whether a table of the grain `stored` has the detail for a query's groups and for its filters.
pub fn suffices(stored: Grain, grain: Grain, filters: [Filter]) -> Bool {
  covers(stored, grain) and filters.all(filter => has_level(stored, filter.level))
}

// Makes a grain just fine enough to tell a level's members apart, unless it already is.
pub fn refine(edit grain: Grain, level: Level) {
  require level.dimension < grain.size

  grain[level.dimension] = max(grain[level.dimension], level.depth)
}

// Makes a grain just fine enough to cover another too.
internal fn refine_to(edit grain: Grain, other: Grain) {
  proved require other.size <= grain.size
  claim never panics
  claim grain.size == old grain.size
  claim every dimension, depth in grain {
    depth == max((old grain)[dimension], other.get(dimension) else 0)
  }

  for dimension, depth in other { refine(edit grain, Level { dimension, depth }) }
}

// Whether a grain groups by a level that's above this one, in the same dimension. Only then can
// moving one of the level's members take its amounts to another group.
pub fn is_above(grain: Grain, level: Level) -> Bool {
  require level.dimension < grain.size

  0 < grain[level.dimension] < level.depth
}

// Whether a key has a member of each dimension, at the depth that the grain gives.
pub fn is_key(hierarchies: [Hierarchy], key: [Id], grain: Grain) -> Bool {
  key.size == hierarchies.size
    and grain.size == hierarchies.size
    and every dimension, hierarchy in hierarchies {
      hierarchy.has(grain[dimension], key[dimension])
    }
}

// Overwrites `coarse` with the group of the grain `to` that holds a group of the grain `from`. The
// caller provides the list, so that a scan doesn't allocate one for each row.
internal fn lift(
  hierarchies: [Hierarchy],
  group: [Id],
  from: Grain,
  to: Grain,
  edit coarse: List<Id>,
) {
  proved require is_key(hierarchies, group, from), covers(from, to)
  claim coarse == lifted(hierarchies, group, from, to)
  claim never panics

  coarse.clear()
  for dimension, hierarchy in hierarchies {
    coarse.push(hierarchy.ancestor(group[dimension], from[dimension], to[dimension]))
  }
}

// Returns the member of a level that a group is beneath.
internal fn member_at(hierarchies: [Hierarchy], group: [Id], grain: Grain, level: Level) -> Id {
  proved require is_key(hierarchies, group, grain), reaches(grain, level)
  claim result == member_over(hierarchies, group, grain, level.dimension, level.depth)
  claim hierarchies[level.dimension].has(level.depth, result) by {
    ancestor_exists(
      hierarchies[level.dimension],
      group[level.dimension],
      grain[level.dimension],
      level.depth,
    )
  }

  claim never panics

  dimension = level.dimension
  hierarchies[dimension].ancestor(group[dimension], grain[dimension], level.depth)
}

internal fn passes(hierarchies: [Hierarchy], group: [Id], grain: Grain, filters: [Filter]) -> Bool {
  proved require is_key(hierarchies, group, grain)
  proved require every filter in filters { reaches(grain, filter.level) }
  claim result == is_selected(hierarchies, group, grain, filters)
  claim never panics

  filters.all(filter => filter.members.has(member_at(hierarchies, group, grain, filter.level)))
}

// These say what the three functions above mean. They have a value even for a list that's too
// short, so that claims needn't rule that out.

pub spec fn member_over(
  hierarchies: [Hierarchy],
  group: [Id],
  grain: [Depth],
  dimension: Int,
  depth: Int,
) -> Id {
  hierarchy = hierarchies.get(dimension) else return root
  hierarchy.over(group.get(dimension) else root, grain.get(dimension) else 0, depth)
}

pub spec fn lifted(hierarchies: [Hierarchy], group: [Id], from: [Depth], to: [Depth]) -> [Id] {
  claim result.size == hierarchies.size
  claim every dimension, member in result {
    member == member_over(hierarchies, group, from, dimension, to.get(dimension) else 0)
  }

  range_list(0, hierarchies.size).map(dimension => {
    member_over(hierarchies, group, from, dimension, to.get(dimension) else 0)
  })
}

pub spec fn is_selected(
  hierarchies: [Hierarchy],
  group: [Id],
  grain: [Depth],
  filters: [Filter],
) -> Bool {
  every filter in filters {
    filter.members.has(
      member_over(hierarchies, group, grain, filter.level.dimension, filter.level.depth)
    )
  }
}

// Whether a key of the grain `from` passes the filters, and is beneath a group of the grain `to`.
pub spec fn falls_in(
  key: [Id],
  hierarchies: [Hierarchy],
  from: [Depth],
  to: [Depth],
  filters: [Filter],
  group: [Id],
) -> Bool {
  is_selected(hierarchies, key, from, filters) and lifted(hierarchies, key, from, to) == group
}

// What `has_level` means.
pub spec fn reaches(grain: [Depth], level: Level) -> Bool {
  level.dimension < grain.size and level.depth <= grain[level.dimension]
}
