// What a query returns.

// One group. It has a label for each level that the query grouped by, and at least one entry. The
// sum is wider than an amount, so that it can't overflow.
pub data Row { labels: List<Text>, sum: i128, entries: Int }

// The rows are sorted by their labels, byte by byte.
pub type Answer { pub readonly rows: List<Row> }

internal fn Answer.new(take rows: List<Row>) -> Answer {
  rows.sort_with((a, b) => a.labels < b.labels)
  Answer { rows }
}

// Returns the sum of the group that has these labels, or none if there's no such group.
pub fn Answer.sum_of(self, labels: [Str]) -> i128? {
  wanted: List<Text> = labels.map(label => copy label)
  row = try @rows.get(@rows.partition_point(row => row.labels < wanted))
  if row.labels == wanted { row.sum } else { none }
}
