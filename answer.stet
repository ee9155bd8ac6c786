// What a query returns.

// One group. It has a label for each level that the query grouped by, and at least one entry. The
// sum is wider than an amount, so that it can't overflow.
pub data Row { labels: List<Text>, sum: i128, entries: Int }

// Describes a kept subtotal, or the detailed entries. Its levels are in the order of their
// dimensions, and leave out a dimension that's totaled as a whole.
pub data StoredTable { levels: List<Text>, row_count: Size, is_detailed: Bool }

// The rows are sorted by their labels, byte by byte, and no two have the same ones. `source` is the
// table that they came from.
pub type Answer { pub readonly rows: List<Row>, pub readonly source: StoredTable }
  claim every later in 0..@rows.size {
    every earlier in 0..later { @rows[earlier].labels < @rows[later].labels }
  }

internal fn Answer.new(take rows: List<Row>, take source: StoredTable) -> Answer {
  proved require rows.all_distinct(row => row.labels)
  claim is_permutation(result.rows, old rows) and result.source == old source
  claim never panics

  rows.sort_with((a, b) => a.labels < b.labels)
  Answer { rows, source }
}

// Returns the sum of the group that has these labels, or none if there's no such group.
pub fn Answer.sum_of(self, labels: [Str]) -> i128? {
  claim if result is some(sum) {
    any row in @rows { row.has_labels(labels) and row.sum == sum }
  } else {
    every row in @rows { not row.has_labels(labels) }
  }

  claim never panics
  claim terminates

  wanted: List<Text> = labels.map(label => copy label)
  row = try @rows.get(@rows.partition_point(row => row.labels < wanted))
  if row.labels == wanted { row.sum } else { none }
}

spec fn Row.has_labels(self, labels: [Str]) -> Bool {
  @labels.size == labels.size and every at, label in labels { @labels[at] == label }
}
