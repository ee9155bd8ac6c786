// The lemmas that carry what the cube proves of a query over to names. Nothing here runs.

part of subtotals

spec fn SubtotalMap.is_numbered(self, filter: Filter, numbered: grouping.Filter) -> Bool {
  @names.level_named(filter.level) == numbered.level and every id: Id {
    numbered.members.has(id)
      == any name in filter.members { @names.id_of(numbered.level, name) == id }
  }
}

// Each label is the member of its level that the group is beneath.
spec fn SubtotalMap.are_over(
  self,
  labels: [Text],
  levels: [Level],
  group: [Id],
  from: Grain,
) -> Bool {
  labels.size == levels.size and every at, level in levels {
    @names.id_of(level, labels[at])
      == member_over(@cube.hierarchies, group, from, level.dimension, level.depth)
  }
}

// The row has the numbers that the table holds for a group.
spec fn has_totals(row: Row, totals: Totals, group: [Id]) -> Bool {
  row.entries == totals.held(group, :entries)
    and row.others.size + 1 == totals.columns.size
    and every measure in 0..totals.columns.size {
      row.tally(measure) == totals.tally(group, measure)
    }
}

// The rows are those of the table, in its order, with names in place of numbers.
spec fn SubtotalMap.spells_rows(self, rows: [Row], totals: Totals, by: [Str]) -> Bool {
  rows.size == totals.rows.size and every at, entry in totals.rows.entry_list() {
    has_totals(rows[at], totals, entry.key)
      and @has_labels(entry.key, totals.grain, by, rows[at].labels)
  }
}

proof fn filters_agree(
  map: SubtotalMap,
  key: [Id],
  filters: [Filter],
  numbered: [grouping.Filter],
) {
  require numbered.size == filters.size
  require every at, filter in filters { map.is_numbered(filter, numbered[at]) }
  claim map.passes(key, filters)
    == is_selected(map.cube.hierarchies, key, map.cube.details.grain, numbered)
}

// An entry has a group's labels exactly when it's beneath that group.
proof fn labels_agree(
  map: SubtotalMap,
  key: [Id],
  group: [Id],
  to: Grain,
  by: [Str],
  labels: [Text],
) {
  spec hierarchies = map.cube.hierarchies
  spec from = map.cube.details.grain

  require map.is_grain_of(to, by),
    is_key(hierarchies, group, to),
    map.has_labels(group, to, by, labels)
  require covers(from, to)

  claim map.has_labels(key, from, by, labels) == (lifted(hierarchies, key, from, to) == group)

  spec coarse = lifted(hierarchies, key, from, to)
  prove every dimension in 0..hierarchies.size {
    every depth in 0..=to[dimension] {
      member_over(hierarchies, coarse, to, dimension, depth)
        == member_over(hierarchies, key, from, dimension, depth)
    }
  } by {
    climbs_in_stages(
      hierarchies[dimension],
      key.get(dimension) else 0,
      from[dimension],
      to[dimension],
      depth,
    )
  }

  // So the entry has the labels of its own group, and no other group has those.
  if map.has_labels(coarse, to, by, labels) {
    labels_fix_the_group(map, coarse, group, to, by, labels)
  }
}

proof fn labels_fix_the_group(
  map: SubtotalMap,
  group: [Id],
  other: [Id],
  to: Grain,
  by: [Str],
  labels: [Text],
) {
  require map.is_grain_of(to, by), group.size == to.size, other.size == to.size
  require every dimension, depth in to { depth > 0 or group[dimension] == other[dimension] }
  require map.has_labels(group, to, by, labels), map.has_labels(other, to, by, labels)
  claim group == other
}

proof fn rows_are_distinct(map: SubtotalMap, rows: [Row], totals: Totals, by: [Str]) {
  require map.is_grain_of(totals.grain, by), totals.has_real_groups(map.cube.hierarchies)
  require map.spells_rows(rows, totals, by)
  claim rows.all_distinct(row => row.labels)

  spec groups = totals.rows.entry_list()
  prove every later in 0..rows.size {
    every earlier in 0..later { rows[earlier].labels != rows[later].labels }
  } by {
    if rows[earlier].labels == rows[later].labels {
      labels_fix_the_group(
        map,
        groups[earlier].key,
        groups[later].key,
        totals.grain,
        by,
        rows[later].labels,
      )
    }
  }
}

proof fn tallies_agree(
  map: SubtotalMap,
  row: Row,
  totals: Totals,
  group: [Id],
  measure: Measure,
  by: [Str],
  filters: [Filter],
  numbered: [grouping.Filter],
) {
  spec hierarchies = map.cube.hierarchies
  spec details = map.cube.details
  spec entries = details.rows.entry_list()

  require summarizes(totals, details, hierarchies, numbered)
  require row.tally(measure) == totals.tally(group, measure)
  require every entry in entries {
    map.counts_in(entry.key, row, by, filters)
      == falls_in(entry.key, hierarchies, details.grain, totals.grain, numbered, group)
  }

  claim map.has_right_tally(row, measure, by, filters)

  prove totals.held(group, :sum(measure))
    == details.beneath(hierarchies, totals.grain, numbered, group, :sum(measure))
  prove totals.held(group, :count(measure))
    == details.beneath(hierarchies, totals.grain, numbered, group, :count(measure))
  sum_same(
    entries,
    entry => details.share(entry.key, hierarchies, totals.grain, numbered, group, :sum(measure)),
    entry => map.amount_in(row, entry.key, measure, by, filters) else 0,
  )
  sum_same(
    entries,
    entry => details.share(entry.key, hierarchies, totals.grain, numbered, group, :count(measure)),
    entry => Int(map.amount_in(row, entry.key, measure, by, filters) is not none),
  )
}

proof fn rows_answer(
  map: SubtotalMap,
  rows: [Row],
  totals: Totals,
  by: [Str],
  filters: [Filter],
  numbered: [grouping.Filter],
) {
  spec hierarchies = map.cube.hierarchies
  spec details = map.cube.details

  require map.is_grain_of(totals.grain, by), totals.has_real_groups(hierarchies)
  require numbered.size == filters.size
  require every at, filter in filters { map.is_numbered(filter, numbered[at]) }
  require summarizes(totals, details, hierarchies, numbered)
  require has_occupied_groups(totals, details, hierarchies, numbered)
  require map.spells_rows(rows, totals, by)

  claim map.answers(rows, by, filters)

  spec groups = totals.rows.entry_list()
  spec entries = details.rows.entry_list()
  prove every at, row in rows {
    every entry in entries {
      map.counts_in(entry.key, row, by, filters)
        == falls_in(entry.key, hierarchies, details.grain, totals.grain, numbered, groups[at].key)
    }
  } by {
    filters_agree(map, entry.key, filters, numbered)
    labels_agree(map, entry.key, groups[at].key, totals.grain, by, row.labels)
  }

  prove every at, row in rows { map.adds_up(row, by, filters) } by {
    prove row.entries
      == details.beneath(hierarchies, totals.grain, numbered, groups[at].key, :entries)
    prove row.entries == entries.sum(entry => Int(map.counts_in(entry.key, row, by, filters)))
    prove row.entries > 0
    prove every measure in 0..details.columns.size {
      map.has_right_tally(row, measure, by, filters)
    } by {
      tallies_agree(map, row, totals, groups[at].key, Measure(measure), by, filters, numbered)
    }
  }

  prove every key, _ in details.rows {
    if map.passes(key, filters) {
      any row in rows { map.counts_in(key, row, by, filters) }
    }
  } by {
    filters_agree(map, key, filters, numbered)
    prove if map.passes(key, filters) {
      totals.rows.has(lifted(hierarchies, key, details.grain, totals.grain))
    }
  }
}

proof fn source_is_best(
  map: SubtotalMap,
  wanted: Grain,
  by: [Str],
  filters: [Filter],
  numbered: [grouping.Filter],
) {
  require map.is_grain_of(wanted, by), numbered.size == filters.size
  require every at, filter in filters { map.is_numbered(filter, numbered[at]) }
  require wanted.size <= Size.max_items(), numbered.size <= Size.max_items()
  require summary.can_answer(map.cube.details.grain, wanted, numbered)
  claim map.is_best(map.cube.source(wanted, numbered), by, filters)

  prove every stored in map.cube.stored() {
    map.can_answer(stored.grain, by, filters) == summary.can_answer(stored.grain, wanted, numbered)
  }
}
