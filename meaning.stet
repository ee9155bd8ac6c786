// The words that the public calls' claims use. They describe the map by the names that its callers
// see. Nothing here runs.

part of subtotals

spec fn SubtotalMap.has_member(self, level: Level, name: Str) -> Bool {
  @names.id_of(level, name) is not none
}

spec fn SubtotalMap.parent_id(self, level: Level, member: Int) -> Id {
  hierarchy = @cube.hierarchies.get(level.dimension) else return root
  hierarchy.parents_at(level.depth).get(member) else root
}

// The member is directly under this member of the level above.
spec fn SubtotalMap.is_under(self, level: Level, member: Str, parent: Str) -> Bool {
  level.depth > 1
    and @names.id_of(level, member) is some(id)
    and @names.id_of(level.above(), parent) == @parent_id(level, id)
}

// The path isn't too long for the dimension, and none of its members is under another parent.
spec fn SubtotalMap.has_room_for(self, dimension: Size, path: [Str]) -> Bool {
  @names.dimensions.get(dimension) is some(each)
    and path.size <= each.levels.size
    and every at in 1..path.size {
      level = Level { dimension, depth: at + 1 }
      not @has_member(level, path[at]) or @is_under(level, path[at], path[at - 1])
    }
}

// Each name in the path is a member, and is under the one before it.
spec fn SubtotalMap.has_path(self, dimension: Size, path: [Str]) -> Bool {
  @has_room_for(dimension, path)
    and every at, name in path { @has_member(Level { dimension, depth: at + 1 }, name) }
}

// Any member that's new since `before` is in the path.
spec fn SubtotalMap.has_only_gained(
  self,
  before: SubtotalMap,
  dimension: Size,
  path: [Str],
) -> Bool {
  every level: Level, name: Text {
    if @has_member(level, name) and not before.has_member(level, name) {
      level.dimension == dimension and path.get(level.depth - 1) == name
    }
  }
}

// Each member of `before` has kept its place in its level's order, and its parent.
spec fn SubtotalMap.keeps_members(self, before: SubtotalMap) -> Bool {
  every level: Level, name: Text {
    if before.names.id_of(level, name) is some(id) {
      @names.id_of(level, name) == id and @parent_id(level, id) == before.parent_id(level, id)
    }
  }
}

spec fn SubtotalMap.knows_levels(self, levels: [Str]) -> Bool {
  every name in levels { @names.level_named(name) is not none }
}

// A table of this grain tells apart the members of the level that has this name.
spec fn SubtotalMap.tells_apart(self, grain: Grain, level: Str) -> Bool {
  @names.level_named(level) is some(named) and reaches(grain, named)
}

// In each dimension, the grain has the finest of these levels, or else none.
spec fn SubtotalMap.is_grain_of(self, grain: Grain, levels: [Str]) -> Bool {
  grain.size == @names.dimensions.size
    and (every name in levels { @tells_apart(grain, name) })
    and every dimension, depth in grain {
      depth == 0 or any name in levels { @names.level_named(name) == Level { dimension, depth } }
    }
}

// The names of a grain's levels in the first `count` dimensions.
spec fn SubtotalMap.level_names(self, grain: Grain, count: Int) -> [Text] {
  if not 0 < count <= grain.size <= Size.max_items() { return [] }
  name = name_in(@names.dimensions, Level { dimension: count - 1, depth: grain[count - 1] })
  @level_names(grain, count - 1) + if name is some(found) { [found] } else { [] }
}

spec fn SubtotalMap.describes(self, description: StoredTable, stored: Totals) -> Bool {
  description.levels == @level_names(stored.grain, stored.grain.size)
    and description.row_count == stored.rows.size
    and description.is_detailed == (stored.grain == @cube.details.grain)
}

spec fn SubtotalMap.knows_filter(self, filter: Filter) -> Bool {
  @names.level_named(filter.level) is some(named)
    and every name in filter.members { @has_member(named, name) }
}

spec fn SubtotalMap.can_answer(self, grain: Grain, by: [Str], filters: [Filter]) -> Bool {
  (every level in by { @tells_apart(grain, level) })
    and every filter in filters { @tells_apart(grain, filter.level) }
}

// Of the stored tables that can answer, this is the first with the fewest rows.
spec fn SubtotalMap.is_best(self, chosen: Totals, by: [Str], filters: [Filter]) -> Bool {
  @can_answer(chosen.grain, by, filters) and any place, stored in @cube.stored() {
    identical(stored, chosen) and every at, other in @cube.stored() {
      if @can_answer(other.grain, by, filters) {
        (chosen.rows.size, place) <= (other.rows.size, at)
      }
    }
  }
}

// Following parents up from a group of this grain leads to this member of this level.
spec fn SubtotalMap.is_beneath(self, group: [Id], grain: Grain, level: Str, member: Str) -> Bool {
  @names.level_named(level) is some(named)
    and @names.id_of(named, member)
      == member_over(@cube.hierarchies, group, grain, named.dimension, named.depth)
}

spec fn SubtotalMap.has_labels(self, group: [Id], grain: Grain, by: [Str], labels: [Text]) -> Bool {
  labels.size == by.size and every at, level in by { @is_beneath(group, grain, level, labels[at]) }
}

// An entry is beneath some member of every filter.
spec fn SubtotalMap.passes(self, key: [Id], filters: [Filter]) -> Bool {
  every filter in filters {
    any member in filter.members { @is_beneath(key, @cube.details.grain, filter.level, member) }
  }
}

spec fn SubtotalMap.counts_in(self, key: [Id], row: Row, by: [Str], filters: [Filter]) -> Bool {
  @passes(key, filters) and @has_labels(key, @cube.details.grain, by, row.labels)
}

// Each row has the number of the entries that count in it, of which there's at least one, and each
// measure's tally of them. Each entry that passes the filters counts in some row.
spec fn SubtotalMap.answers(self, rows: [Row], by: [Str], filters: [Filter]) -> Bool {
  (every row in rows { @adds_up(row, by, filters) }) and every key, _ in @cube.details.rows {
    if @passes(key, filters) {
      any row in rows { @counts_in(key, row, by, filters) }
    }
  }
}

spec fn SubtotalMap.adds_up(self, row: Row, by: [Str], filters: [Filter]) -> Bool {
  entries = @cube.details.rows.entry_list()
  row.entries > 0
    and row.entries == entries.sum(entry => Int(@counts_in(entry.key, row, by, filters)))
    and row.others.size + 1 == @measure_names.names.size
    and every measure in 0..@measure_names.names.size {
      @has_right_tally(row, measure, by, filters)
    }
}

// The row's tally of a measure adds up and counts that measure's amounts, and looks at no other's.
spec fn SubtotalMap.has_right_tally(
  self,
  row: Row,
  measure: Int,
  by: [Str],
  filters: [Filter],
) -> Bool {
  entries = @cube.details.rows.entry_list()
  row.tally(measure).sum
      == entries.sum(entry => @amount_in(row, entry.key, measure, by, filters) else 0)
    and row.tally(measure).count
      == entries.sum(entry => Int(@amount_in(row, entry.key, measure, by, filters) is not none))
}

// An entry's amount of a measure, or none if that's missing or the entry doesn't count in the row.
spec fn SubtotalMap.amount_in(
  self,
  row: Row,
  key: [Id],
  measure: Int,
  by: [Str],
  filters: [Filter],
) -> Int? {
  if @counts_in(key, row, by, filters) { @cube.details.amount(key, measure) } else { none }
}

spec fn SubtotalMap.main_name(self) -> Str { @measure_names.names.key_at(main_measure) }

// A key's amount of the measure that has this name, or none if it's missing.
spec fn SubtotalMap.amount(self, key: [Id], measure: Str) -> Int? {
  position = @measure_names.names.position(measure) else return none
  @cube.details.amount(key, position)
}

// The key that these names spell has this amount of the measure, or has none and that's none.
spec fn SubtotalMap.has_amount(self, key: [Str], measure: Str, amount: Int?) -> Bool {
  every ids: List<Id> {
    if @names.spells(ids, key) { @amount(ids, measure) == amount }
  }
}

spec fn SubtotalMap.has_no_entry(self, key: [Str]) -> Bool {
  every ids: List<Id> {
    if @names.spells(ids, key) { not @cube.details.rows.has(ids) }
  }
}

spec fn SubtotalMap.has_no_amounts(self, measure: Str) -> Bool {
  every ids: List<Id> { @amount(ids, measure) is none }
}

spec fn SubtotalMap.can_edit(self, key: [Str], measures: [Str]) -> Bool {
  @names.knows_key(key) and @measure_names.can_edit(measures)
}

// Adding this to the key's amount of the measure would leave it in the range of an Int.
spec fn SubtotalMap.has_room_to_add(self, key: [Str], measure: Str, amount: Int) -> Bool {
  every ids: List<Id> {
    if @names.spells(ids, key) {
      Int.min_value() <= (@amount(ids, measure) else 0) + amount <= Int.max_value()
    }
  }
}

spec fn SubtotalMap.has_added(
  self,
  before: SubtotalMap,
  key: [Str],
  measure: Str,
  amount: Int,
) -> Bool {
  every ids: List<Id> {
    if @names.spells(ids, key) {
      @amount(ids, measure) == (before.amount(ids, measure) else 0) + amount
    }
  }
}

// Each of the measure's amounts would still be in the range of an Int, once it's been rounded.
spec fn SubtotalMap.has_room_to_scale(self, measure: Str, fraction: Fraction) -> Bool {
  every ids: List<Id> {
    if @amount(ids, measure) is some(amount) { fraction.fits(amount) }
  }
}

// Each of the measure's amounts is scaled, and just those that were missing still are.
spec fn SubtotalMap.has_scaled(
  self,
  before: SubtotalMap,
  measure: Str,
  fraction: Fraction,
) -> Bool {
  every ids: List<Id> {
    @amount(ids, measure)
      == if before.amount(ids, measure) is some(amount) { fraction.rounded(amount) } else { none }
  }
}

// Every key but the one that these names spell has the amounts that it had.
spec fn SubtotalMap.differs_only_at(self, before: SubtotalMap, key: [Str]) -> Bool {
  every ids: List<Id>, measure: Text {
    @names.spells(ids, key) or @amount(ids, measure) == before.amount(ids, measure)
  }
}

// Every measure but these has the amounts that it had, under every key.
spec fn SubtotalMap.differs_only_in(self, before: SubtotalMap, measures: [Str]) -> Bool {
  every ids: List<Id>, measure: Text {
    (any name in measures { name == measure })
      or @amount(ids, measure) == before.amount(ids, measure)
  }
}

// Two keys that are spelled differently never share an entry.
pub proof fn keys_are_distinct(map: SubtotalMap, ids: [Id], key: [Str], other: [Str]) {
  require map.names.spells(ids, key), map.names.spells(ids, other)
  claim key == other
}
