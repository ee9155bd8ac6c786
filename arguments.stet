// Turns the names that a call is given into the numbers that the cube uses, and refuses any that
// was never declared.

part of subtotals

// Returns the id of each member that a key names.
fn SubtotalMap.ids_of(self, key: [Str]) -> List<Id> fails Problem {
  claim succeeds == @names.knows_key(key)
  claim if fails problem { @names.blames_key(problem, key) }
  claim if succeeds {
    @names.spells(result, key) and is_key(@cube.hierarchies, result, @cube.details.grain)
  }

  claim never panics

  ids = @names.key(key)
  prove every dimension, depth in @cube.details.grain {
    ids[dimension] < @names.member_count(Level { dimension, depth })
  }

  ids
}

// Returns the grain of a table by these levels. Of several in one dimension, the finest counts.
fn SubtotalMap.grain_of(self, levels: [Str]) -> Grain fails Problem {
  claim succeeds == @knows_levels(levels)
  claim if fails problem { @blames_levels(problem, levels) }
  claim if succeeds {
    @is_grain_of(result, levels) and covers(@cube.details.grain, result)
  }

  claim never panics

  @cube.grain_of(levels.map(name => @names.level(name)))
}

// Returns the same filter, with numbers in place of its names.
fn SubtotalMap.numbered(self, filter: Filter) -> grouping.Filter fails Problem {
  claim succeeds == @knows_filter(filter)
  claim if fails problem { @blames_filter(problem, filter) }
  claim if succeeds { @is_numbered(filter, result) }
  claim never panics

  level = @names.level(filter.level)
  grouping.Filter { level, members: Set.of(filter.members.map(name => @names.member(level, name))) }
}
