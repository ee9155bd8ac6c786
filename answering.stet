// Makes the pieces of an answer out of the cube's totals, with names in place of numbers.

part of subtotals

// Returns a query's totals, and the stored table that they came from.
//
// An importer's proof that it never panics needs this `proved require` (test/importer.sh), which
// the cube's own method can't have, since it's `pub`.
fn SubtotalMap.totals_of(self, wanted: Grain, filters: [grouping.Filter]) -> (Totals, read Totals) {
  proved require grouping.suffices(@cube.details.grain, wanted, filters)

  @cube.query(wanted, filters)
}

// Makes a row for each group, in the table's order, with a label for each of these levels.
fn SubtotalMap.rows_of(self, totals: Totals, levels: [Level]) -> List<Row> {
  proved require totals.has_real_groups(@cube.hierarchies), totals.columns.size > 0
  proved require every level in levels { @names.has_level(level) and reaches(totals.grain, level) }
  claim result.size == totals.rows.size and every at, entry in totals.rows.entry_list() {
    has_totals(result[at], totals, entry.key)
      and @are_over(result[at].labels, levels, entry.key, totals.grain)
  }

  claim never panics

  List.filled_by(totals.rows.size, at => {
    row_at(totals, at, @labels(totals.rows.key_at(at), totals.grain, levels))
  })
}

// Makes the row that has these labels, and the numbers at one position of the table.
fn row_at(totals: Totals, at: Size, take labels: List<Text>) -> Row {
  proved require at < totals.rows.size, totals.columns.size > 0
  claim result.labels == old labels and has_totals(result, totals, totals.rows.key_at(at))
  claim never panics

  entries = totals.rows.value_at(at)
  main = totals.columns[main_measure][at]
  Row {
    labels,
    sum: main.sum,
    entries,
    main_count: if main.count == entries { none } else { main.count },
    others: totals.columns[1..].map(column => column[at]),
  }
}

// Names the member of each level that a group is beneath.
fn SubtotalMap.labels(self, group: [Id], grain: Grain, levels: [Level]) -> List<Text> {
  proved require is_key(@cube.hierarchies, group, grain)
  proved require every level in levels { @names.has_level(level) and reaches(grain, level) }
  claim @are_over(result, levels, group, grain)
  claim never panics

  levels.map(level => @label(group, grain, level))
}

fn SubtotalMap.label(self, group: [Id], grain: Grain, level: Level) -> Text {
  proved require is_key(@cube.hierarchies, group, grain), reaches(grain, level)
  proved require @names.has_level(level)
  claim @names.id_of(level, result)
    == member_over(@cube.hierarchies, group, grain, level.dimension, level.depth)
  claim never panics

  @names.member_name(level, @cube.member_at(group, grain, level))
}

// Describes a stored table, for `tables` and for an answer's source.
fn SubtotalMap.describe(self, stored: Totals) -> StoredTable {
  proved require covers(@cube.details.grain, stored.grain)
  claim @describes(result, stored)
  claim never panics

  var levels = List<Text>()
  for dimension, depth in stored.grain {
    if depth > 0 { levels.push(@names.level_name(Level { dimension, depth })) }
  }

  is_detailed = stored.grain == @cube.details.grain
  StoredTable { levels, row_count: stored.rows.size, is_detailed }
}
