// What a query returns.

import ./core/totals { Tally }
import ./problem { Problem }

// One group. It has a label for each level that the query grouped by, and at least one entry. The
// sum is the main measure's, and is wider than an amount, so that it can't overflow.
pub data Row {
  labels: List<Text>,
  sum: i128,
  entries: Int,
  // Read these two through `tallies()`. On a map with one measure they keep their defaults, so that
  // a row is equal to one that a caller builds from the three fields above.
  main_count: Int? = none,  // How many entries hold the main measure, unless they all do.
  others: List<Tally> = [],
}

// Returns each measure's sum and how many of the row's entries hold it, in the measures' order.
pub fn Row.tallies(self) -> List<Tally> {
  claim result.size == @others.size + 1
  claim every measure, tally in result { tally == @tally(measure) }
  claim never panics
  claim terminates

  [Tally { sum: @sum, count: @main_count else @entries }] + @others
}

// Describes a kept subtotal, or the detailed entries. Its levels are in the order of their
// dimensions, and leave out a dimension that's totaled as a whole.
pub data StoredTable { levels: List<Text>, row_count: Size, is_detailed: Bool }

// The rows are sorted by their labels, byte by byte, and no two have the same ones. `source` is the
// table that they came from, and `measures` names each row's tallies.
pub type Answer {
  pub readonly rows: List<Row>,
  pub readonly source: StoredTable,
  pub readonly measures: List<Text>,
}
  claim every row in @rows { row.others.size + 1 == @measures.size }
  claim every later in 0..@rows.size {
    every earlier in 0..later { @rows[earlier].labels < @rows[later].labels }
  }

internal fn Answer.new(
  take rows: List<Row>,
  take source: StoredTable,
  take measures: List<Text>,
) -> Answer {
  proved require every row in rows { row.others.size + 1 == measures.size }
  proved require rows.all_distinct(row => row.labels)
  claim is_permutation(result.rows, old rows) and result.source == old source
  claim result.measures == old measures
  claim never panics

  // An importer's proof needs this step (test/importer.sh).
  prove is_strict_weak_order(rows, (a, b) => a.labels < b.labels)
  rows.sort_with((a, b) => a.labels < b.labels)
  Answer { rows, source, measures }
}

// Returns the main sum of the group that has these labels, or none if there's no such group.
pub fn Answer.sum_of(self, labels: [Str]) -> i128? {
  claim if result is some(sum) {
    any row in @rows { row.has_labels(labels) and row.sum == sum }
  } else {
    every row in @rows { not row.has_labels(labels) }
  }

  claim never panics
  claim terminates

  @row_of(labels)?.sum
}

// Returns a measure's tally in the group that has these labels, or none if there's no such group.
pub fn Answer.tally_of(self, labels: [Str], measure: Str) -> Tally? fails Problem {
  claim succeeds == any name in @measures { name == measure }
  claim if fails problem { problem is :unknown_measure(name) and name == measure }
  claim if succeeds and @measures.find_where(name => name == measure) is some(position) {
    if result is some(tally) {
      any row in @rows { row.has_labels(labels) and row.tally(position) == tally }
    } else {
      every row in @rows { not row.has_labels(labels) }
    }
  }

  claim never panics
  claim terminates

  position =
    @measures.find_where(name => name == measure) else fail Problem.unknown_measure(measure)
  (try @row_of(labels)).tallies()[position]
}

fn Answer.row_of(self, labels: [Str]) -> read Row? {
  claim if result is some(found) {
    any row in @rows { row.has_labels(labels) and row == found }
  } else {
    every row in @rows { not row.has_labels(labels) }
  }

  claim never panics

  wanted: List<Text> = labels.map(label => copy label)
  row = try @rows.get(@rows.partition_point(row => row.labels < wanted))
  if row.labels == wanted { row } else { none }
}

pub spec fn Row.tally(self, measure: Int) -> Tally {
  @others.get(measure - 1) else Tally { sum: @sum, count: @main_count else @entries }
}

spec fn Row.has_labels(self, labels: [Str]) -> Bool {
  @labels.size == labels.size and every at, label in labels { @labels[at] == label }
}
