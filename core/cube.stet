// All that a map holds, apart from its names. This file has the rules that always hold of it, and
// its members. Each other job has a part in cube/.

part cube/entries, cube/measures, cube/moves, cube/scaling, cube/tables

import ./bounds {
  details_are_plausible, holds_within, is_plausible, is_within, stands_in, summary_is_plausible,
}
import ./fraction { Fraction }
import ./grouping {
  Filter, Grain, Level, covers, has_level, is_above, is_key, is_selected, lift, member_at, reaches,
  refine, refine_to, suffices,
}
import ./hierarchy { Hierarchy, Id }
import ./keys { Keys }
import ./summary {
  adding_keeps_sums, can_answer, dropping_keeps_sums, entries_stay_single, entry_part,
  groups_are_real, has_no_empty_entries, has_no_more_rows, has_occupied_groups, has_single_amounts,
  has_single_entries, moves_only, moving_keeps_sums, new_sums_mend, rolls_up, rows_are_ready,
  rows_follow_entries, scaling_keeps_the_rest, shifting_keeps_sums, summarizes, summarizes_but_sums,
  widening_keeps_sums,
}
import ./totals { Change, Measure, Part, Sign, Tally, Totals, nothing }

pub type Cube {
  pub readonly hierarchies: List<Hierarchy>,
  pub readonly details: Totals,
  pub readonly subtotals: List<Totals>,
}
  claim @details.grain.size == @hierarchies.size and has_single_entries(@details)
  claim every dimension, hierarchy in @hierarchies {
    hierarchy.level_count() == @details.grain[dimension]
  }
  claim every key, _ in @details.rows { is_key(@hierarchies, key, @details.grain) }
  claim has_single_amounts(@details)

  // An entry goes when its last amount does.
  claim has_no_empty_entries(@details)

  // For every measure, every subtotal equals the sum of the detailed entries beneath it.
  claim every subtotal in @subtotals { summarizes(subtotal, @details, @hierarchies, []) }

  // No table is stored twice.
  claim every later, subtotal in @subtotals {
    subtotal.grain != @details.grain
      and every earlier in 0..later { @subtotals[earlier].grain != subtotal.grain }
  }

  claim every pub method { @details.grain == old @details.grain }
  claim every pub method except [add_measure, drop_measure] {
    @measure_count() == (old self).measure_count()
  }
  claim every pub method except [add_member] {
    every level: Level { @member_count(level) == (old self).member_count(level) }
  }
  claim every pub method except [keep, discard] { @kept() == (old self).kept() }

// Makes an empty cube, given the number of levels in each dimension.
pub fn Cube.new(level_counts: [Size], measure_count: Size) -> Cube {
  claim result.details.grain == level_counts and result.measure_count() == measure_count
  claim result.details.rows.is_empty() and result.subtotals.is_empty()
  claim every level: Level { result.member_count(level) == 0 }

  hierarchies = level_counts.map(count => Hierarchy.new(count))
  Cube { hierarchies, details: Totals.new(copy level_counts, measure_count), subtotals: [] }
}

pub fn Cube.has(self, level: Level, member: Id) -> Bool {
  @hierarchies.get(level.dimension) is some(hierarchy) and hierarchy.has(level.depth, member)
}

pub fn Cube.parent(self, level: Level, member: Id) -> Id {
  require @has(level, member)

  @hierarchies[level.dimension].parent(level.depth, member)
}

// allow(slow-guard): Its `require` only loops over the dimensions.
pub fn Cube.member_at(self, group: [Id], grain: Grain, level: Level) -> Id {
  require is_key(@hierarchies, group, grain), has_level(grain, level)

  member_at(@hierarchies, group, grain, level)
}

// Adds a member, whose id is the next one on its level.
pub fn Cube.add_member(edit self, level: Level, parent: Id) {
  require level.depth > 0, has_level(@details.grain, level), @has(level.above(), parent)
  claim @hierarchies[level.dimension].parents_at(level.depth)
    == (old @hierarchies)[level.dimension].parents_at(level.depth) + [parent]
  claim every other: Level {
    @member_count(other) == (old self).member_count(other) + Int(other == level)
  }

  claim identical(@details, old @details)
  claim every dimension, hierarchy in @hierarchies {
    hierarchy.extends((old @hierarchies)[dimension])
  }

  @hierarchies[level.dimension].add(level.depth, parent)
  prove every subtotal in @subtotals { summarizes(subtotal, @details, @hierarchies, []) } by {
    adding_keeps_sums(subtotal, @details, old @hierarchies, @hierarchies)
  }
}

pub fn Cube.entry_count(self) -> Size { @details.rows.size }

pub fn Cube.measure_count(self) -> Size { @details.columns.size }

// The root isn't counted, since it's on no level.
pub spec fn Cube.member_count(self, level: Level) -> Int {
  hierarchy = @hierarchies.get(level.dimension) else return 0
  if level.depth == 0 { 0 } else { hierarchy.parents_at(level.depth).size }
}

// The grains of the subtotals, in the order that they were kept.
pub spec fn Cube.kept(self) -> [Grain] { @subtotals.map(subtotal => subtotal.grain) }

pub spec fn Cube.stored(self) -> [Totals] { @subtotals + [@details] }
