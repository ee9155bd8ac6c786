// A table of totals by group. The detailed entries are one too, with an entry in each group.

import ./bounds { holds_within, is_plausible, is_within, max_entries, scan_is_within }
import ./grouping { Filter, Grain, covers, falls_in, is_key, lift, lifted, passes, reaches }
import ./hierarchy { Depth, Hierarchy, Id }

// A measure's position among the map's measures.
pub type Measure = Size

// One measure's sum in a group, and how many of the group's entries hold that measure. The sum is
// wide enough for the 2^32 entries that a Map can hold, whatever their amounts.
pub data Tally { sum: i128, count: Int }

pub const nothing = Tally { sum: 0, count: 0 }

internal fn Tally.plus(self, other: Tally) -> Tally {
  proved require has_room(self, other)

  Tally { sum: @sum + other.sum, count: @count + other.count }
}

internal fn Tally.negated(self) -> Tally {
  proved require fits_sum(@sum), fits_count(@count)

  Tally { sum: -@sum, count: -@count }
}

// What to add to a group's number of entries, and to each measure's tally.
pub data Change { entries: Int, tallies: List<Tally> }

pub type Sign = plus | minus

// A group has one member for each dimension, at the depth that the grain gives. `rows` counts each
// group's entries. A measure's tallies are in a column, in the order of the rows, so that a row
// needs no list of its own.
pub type Totals {
  pub readonly grain: Grain,
  pub readonly rows: Map<List<Id>, Int>,
  pub readonly columns: List<List<Tally>>,
}
  claim every column in @columns { column.size == @rows.size }
  claim every group, entries in @rows {
    entries != 0 or any measure in 0..@columns.size { @tally(group, measure) != nothing }
  }

pub fn Totals.new(take grain: Grain, measure_count: Size) -> Totals {
  Totals { grain, rows: Map(), columns: List.filled(measure_count, List<Tally>()) }
}

// A group that's left with nothing loses its row. One that sums to zero still counts its entries,
// and so stays.
internal fn Totals.add(edit self, group: [Id], change: Change) {
  proved require change.tallies.size == @columns.size
  proved require every part: Part { fits_in_row(@held(group, part) + change.get(part), part) }
  claim never panics
  claim @grain == old @grain and @columns.size == old @columns.size
  claim every other: List<Id>, part: Part {
    @held(other, part)
      == (old self).held(other, part) + if other == group { change.get(part) } else { 0 }
  }

  claim every hierarchies: List<Hierarchy>, to: Grain, coarse: List<Id>, part: Part {
    @beneath(hierarchies, to, [], coarse, part)
      == (old self).beneath(hierarchies, to, [], coarse, part)
        + if falls_in(group, hierarchies, @grain, to, [], coarse) { change.get(part) } else { 0 }
  } by {
    one_row_differs(old self, self, group, hierarchies, to, coarse, part)
  }

  prove fits_in_row(@held(group, :entries) + change.get(:entries), :entries)
  prove every measure in 0..@columns.size {
    has_room(@tally(group, measure), change.tallies[measure])
  } by {
    prove fits_in_row(@held(group, :sum(measure)) + change.get(:sum(measure)), :sum(measure))
    prove fits_in_row(@held(group, :count(measure)) + change.get(:count(measure)), :count(measure))
  }

  at = @rows.position_or_insert(group, 0)
  prove every measure, column in @columns {
    (column.get(at) else nothing) == (old self).tally(group, measure)
  }

  @rows.value_at(at) += change.entries
  add_tallies(edit @columns, at, change.tallies)
  prove every other: List<Id> {
    other == group or @rows.position(other) == (old @rows).position(other)
  }

  prove every other: List<Id>, measure: Measure {
    if other == group and measure < @columns.size {
      is_sum(
        tally_in(@rows, @columns, other, measure),
        (old self).tally(group, measure),
        change.tallies[measure],
      )
    } else {
      tally_in(@rows, @columns, other, measure) == (old self).tally(other, measure)
    }
  }

  if @rows.value_at(at) == 0 and @columns.all(column => column[at] == nothing) {
    remove_row(edit @rows, edit @columns, group, at)
  }
}

// Adds to the tallies of a row, which may be a new last one.
fn add_tallies(edit columns: [List<Tally>], at: Size, tallies: [Tally]) {
  proved require tallies.size == columns.size
  proved require every measure, column in columns {
    at <= column.size and has_room(column.get(at) else nothing, tallies[measure])
  }

  claim every measure, column in columns {
    has_added(column, (old columns)[measure], at, tallies[measure])
  }

  claim never panics

  for measure, edit column in columns {
    if at == column.size { column.push(nothing) }
    column[at] = column[at].plus(tallies[measure])
  }
}

// The last row takes its place, in the map and in each column alike.
fn remove_row(edit rows: Map<List<Id>, Int>, edit columns: [List<Tally>], group: [Id], at: Size) {
  proved require rows.position(group) == at, every column in columns { column.size == rows.size }
  claim every column in columns { column.size == rows.size }
  claim not rows.has(group)
    and every other: List<Id> { other == group or rows.get(other) == (old rows).get(other) }
  claim every other: List<Id>, measure: Measure {
    other == group
      or tally_in(rows, columns, other, measure) == tally_in(old rows, old columns, other, measure)
  }

  claim never panics

  rows.swap_remove(group)
  for edit column in columns { column.swap_remove(at) }
}

// Adds each row of a finer table that passes the filters to the group that holds it, or subtracts
// it.
internal fn Totals.add_all(
  edit self,
  hierarchies: [Hierarchy],
  finer: Totals,
  filters: [Filter],
  sign: Sign,
) {
  proved require finer.has_real_groups(hierarchies), covers(finer.grain, @grain)
  proved require finer.columns.size == @columns.size
  proved require every filter in filters { reaches(finer.grain, filter.level) }
  proved require is_plausible(finer), holds_within(self, 2)
  claim if holds_within(old self, 1) { holds_within(self, 2) } by {
    prove every group: List<Id>, part: Part {
      is_within(finer.beneath(hierarchies, @grain, filters, group, part), part, max_entries)
    } by {
      scan_is_within(finer, finer.rows.size, hierarchies, @grain, filters, group, part)
    }
  }

  claim @has_gained(old self, hierarchies, finer, filters, sign)
  claim never panics

  var scratch = Scratch.new(@columns.size)
  for at in 0..finer.rows.size {
    invariant every other: List<Id>, part: Part {
      @held(other, part)
        == (old self).held(other, part) + signed(
          sign,
          finer.rows.entry_list()[..at]
            .sum(row => finer.share(row.key, hierarchies, @grain, filters, other, part)),
        )
    }

    group = finer.rows.key_at(at)
    if passes(hierarchies, group, finer.grain, filters) {
      spec coarse = lifted(hierarchies, group, finer.grain, @grain)
      prove every part: Part {
        fits_in_row(@held(coarse, part) + signed(sign, finer.held(group, part)), part)
      } by {
        scan_is_within(finer, at + 1, hierarchies, @grain, filters, coarse, part)
      }

      @add_row(hierarchies, finer, at, sign, edit scratch)
    }
  }
}

// The lists that `add_row` overwrites. A loop keeps them, so as not to allocate for each row.
internal data Scratch { group: List<Id>, change: Change }

internal fn Scratch.new(measure_count: Size) -> Scratch {
  Scratch { group: [], change: Change { entries: 0, tallies: List.filled(measure_count, nothing) } }
}

// Adds one row of a finer table to the group that holds it, or subtracts it.
internal inline fn Totals.add_row(
  edit self,
  hierarchies: [Hierarchy],
  finer: Totals,
  at: Size,
  sign: Sign,
  edit scratch: Scratch,
) {
  proved require at < finer.rows.size, finer.has_real_groups(hierarchies), is_plausible(finer)
  proved require covers(finer.grain, @grain), finer.columns.size == @columns.size
  proved require scratch.change.tallies.size == @columns.size

  spec key = finer.rows.key_at(at)
  spec group = lifted(hierarchies, key, finer.grain, old @grain)
  proved require every part: Part {
    fits_in_row(@held(group, part) + signed(sign, finer.held(key, part)), part)
  }

  claim @grain == old @grain and @columns.size == old @columns.size
  claim scratch.change.tallies.size == @columns.size
  claim every other: List<Id>, part: Part {
    @held(other, part)
      == (old self).held(other, part)
        + if other == group { signed(sign, finer.held(key, part)) } else { 0 }
  }

  claim never panics

  lift(hierarchies, finer.rows.key_at(at), finer.grain, @grain, edit scratch.group)
  finer.read_row(at, sign, edit scratch.change)
  @add(scratch.group, scratch.change)
}

// Overwrites `change` with what adds a row, or subtracts it.
fn Totals.read_row(self, at: Size, sign: Sign, edit change: Change) {
  proved require at < @rows.size, change.tallies.size == @columns.size, is_plausible(self)
  claim change.tallies.size == @columns.size
  claim every part: Part {
    change.get(part) == signed(sign, @held(@rows.key_at(at), part))
  }

  claim never panics

  spec group = @rows.key_at(at)
  prove is_within(@held(group, :entries), :entries, max_entries)
  prove every measure, column in @columns {
    column[at] == @tally(group, measure)
      and fits_sum(column[at].sum)
      and fits_count(column[at].count)
  } by {
    prove is_within(@held(group, :sum(measure)), :sum(measure), max_entries)
    prove is_within(@held(group, :count(measure)), :count(measure), max_entries)
  }

  change.entries = if sign is :plus { @rows.value_at(at) } else { -@rows.value_at(at) }
  for measure, column in @columns {
    change.tallies[measure] = if sign is :plus { column[at] } else { column[at].negated() }
  }
}

// Adds a measure that no entry holds.
internal fn Totals.add_column(edit self) {
  claim @has_widened(old self)
  claim never panics

  @columns.push(List.filled(@rows.size, nothing))
}

internal fn Totals.drop_column(edit self, dropped: Measure) {
  proved require dropped < @columns.size, every _, entries in @rows { entries > 0 }
  claim @has_dropped(old self, dropped)
  claim never panics

  @columns.remove(dropped)
}

// Adds up one measure of a finer table, and returns its sum for each of this table's rows. Unlike
// `add_all`, it takes no longer if there are many other measures.
internal fn Totals.sums_from(
  self,
  hierarchies: [Hierarchy],
  finer: Totals,
  measure: Measure,
) -> List<i128> {
  proved require finer.has_real_groups(hierarchies), covers(finer.grain, @grain)
  proved require measure < finer.columns.size, is_plausible(finer)
  proved require every key, _ in finer.rows {
    @rows.has(lifted(hierarchies, key, finer.grain, @grain))
  }

  claim result.size == @rows.size and every group: List<Id> {
    if @rows.position(group) is some(row) {
      result[row] == finer.beneath(hierarchies, @grain, [], group, :sum(measure))
    }
  }

  claim never panics

  var sums = List<i128>.filled(@rows.size, 0), coarse = List<Id>()
  for at, tally in finer.columns[measure] {
    invariant sums.size == @rows.size
    invariant every group: List<Id> {
      if @rows.position(group) is some(row) {
        sums[row] == finer.rows.entry_list()[..at]
          .sum(each => finer.share(each.key, hierarchies, @grain, [], group, :sum(measure)))
      }
    }

    lift(hierarchies, finer.rows.key_at(at), finer.grain, @grain, edit coarse)
    row = @rows.position(coarse) else panic("a group that has an entry has a row")
    prove tally.sum == finer.held(finer.rows.key_at(at), :sum(measure))
    prove fits_in_row(sums[row] + tally.sum, :sum(measure)) by {
      scan_is_within(finer, at, hierarchies, @grain, [], coarse, :sum(measure))
    }

    sums[row] += tally.sum
  }

  sums
}

// Replaces one measure's sum in each row, and leaves its counts alone.
internal fn Totals.set_sums(edit self, measure: Measure, sums: [i128]) {
  proved require measure < @columns.size, sums.size == @rows.size
  proved require every _, entries in @rows { entries > 0 }
  claim @differs_only_in_sums(old self, measure)
  claim every group: List<Id> {
    @tally(group, measure).sum == if @rows.position(group) is some(at) { sums[at] } else { 0 }
  }

  claim never panics

  for at, edit tally in @columns[measure] { tally.sum = sums[at] }
}

// Lets one claim cover all the numbers of a row.
pub type Part = entries | sum(Measure) | count(Measure)

pub spec fn Change.get(self, part: Part) -> Int {
  match part {
    :entries => @entries
    :sum(measure) => (@tallies.get(measure) else nothing).sum
    :count(measure) => (@tallies.get(measure) else nothing).count
  }
}

// A sum is an i128 and a count is an Int. Neither may be its type's lowest number, which couldn't
// be negated.
spec fn fits_sum(number: Int) -> Bool { number.abs() < 1 << 127 }

spec fn fits_count(number: Int) -> Bool { number.abs() < 1 << 63 }

// A row has room for this number.
pub spec fn fits_in_row(number: Int, part: Part) -> Bool {
  if part is :sum(_) { fits_sum(number) } else { fits_count(number) }
}

pub spec fn signed(sign: Sign, number: Int) -> Int {
  if sign is :plus { number } else { -number }
}

// Each row's group is made of members that exist.
pub spec fn Totals.has_real_groups(self, hierarchies: [Hierarchy]) -> Bool {
  every group, _ in @rows { is_key(hierarchies, group, @grain) }
}

// A group's tally of a measure, which is nothing if there's no such row or no such measure.
pub spec fn Totals.tally(self, group: [Id], measure: Int) -> Tally {
  opaque

  tally_in(@rows, @columns, group, measure)
}

spec fn tally_in(
  rows: Map<List<Id>, Int>,
  columns: [List<Tally>],
  group: [Id],
  measure: Int,
) -> Tally {
  at = rows.position(group) else return nothing
  column = columns.get(measure) else return nothing
  column.get(at) else nothing
}

spec fn has_room(tally: Tally, change: Tally) -> Bool {
  fits_sum(tally.sum + change.sum) and fits_count(tally.count + change.count)
}

spec fn is_sum(total: Tally, tally: Tally, change: Tally) -> Bool {
  total.sum == tally.sum + change.sum and total.count == tally.count + change.count
}

spec fn has_added(column: [Tally], before: [Tally], at: Size, change: Tally) -> Bool {
  column.size == max(before.size, at + 1)
    and is_sum(column[at], before.get(at) else nothing, change)
    and every other, tally in before { other == at or column[other] == tally }
}

// What the table holds for a group, which is 0 if it has no row.
pub spec fn Totals.held(self, group: [Id], part: Part) -> Int {
  match part {
    :entries => @rows.get(group) else 0
    :sum(measure) => @tally(group, measure).sum
    :count(measure) => @tally(group, measure).count
  }
}

// In the table of detailed entries, this is a key's amount of a measure, or none if that's missing.
pub spec fn Totals.amount(self, key: [Id], measure: Int) -> Int? {
  tally = @tally(key, measure)
  if tally.count == 0 { none } else { tally.sum }
}

// Each group holds what it held before, plus or minus the rows of `finer` that are beneath it.
pub spec fn Totals.has_gained(
  self,
  before: Totals,
  hierarchies: [Hierarchy],
  finer: Totals,
  filters: [Filter],
  sign: Sign,
) -> Bool {
  @grain == before.grain
    and @columns.size == before.columns.size
    and every group: List<Id>, part: Part {
      @held(group, part)
        == before.held(group, part)
          + signed(sign, finer.beneath(hierarchies, @grain, filters, group, part))
    }
}

// The table is as it was, but for a last column that has nothing in it.
pub spec fn Totals.has_widened(self, before: Totals) -> Bool {
  @grain == before.grain
    and identical(@rows, before.rows)
    and @columns.size == before.columns.size + 1
    and every group: List<Id>, measure: Measure {
      @tally(group, measure) == before.tally(group, measure)
    }
}

// The table is as it was, but for one measure's column.
pub spec fn Totals.has_dropped(self, before: Totals, dropped: Measure) -> Bool {
  @grain == before.grain
    and identical(@rows, before.rows)
    and @columns.size == before.columns.size - 1
    and every group: List<Id>, measure: Measure {
      @tally(group, measure) == before.tally(group, measure + Int(measure >= dropped))
    }
}

// The table is as it was, but for one measure's sums.
pub spec fn Totals.differs_only_in_sums(self, before: Totals, changed: Measure) -> Bool {
  @grain == before.grain
    and identical(@rows, before.rows)
    and @columns.size == before.columns.size
    and every group: List<Id>, measure: Measure {
      @tally(group, measure).count == before.tally(group, measure).count
        and (measure == changed or @tally(group, measure) == before.tally(group, measure))
    }
}

// Adds up the rows that pass the filters and are beneath a group of the grain `to`.
pub spec fn Totals.beneath(
  self,
  hierarchies: [Hierarchy],
  to: [Depth],
  filters: [Filter],
  group: [Id],
  part: Part,
) -> Int {
  @rows.entry_list().sum(row => @share(row.key, hierarchies, to, filters, group, part))
}

// What the row of one key adds to a group of the grain `to`. That's 0 unless it passes the filters
// and is beneath the group.
pub spec fn Totals.share(
  self,
  key: [Id],
  hierarchies: [Hierarchy],
  to: [Depth],
  filters: [Filter],
  group: [Id],
  part: Part,
) -> Int {
  if falls_in(key, hierarchies, @grain, to, filters, group) { @held(key, part) } else { 0 }
}

// If two tables differ in just one group, then so do their sums, whatever the order of their rows.
proof fn one_row_differs(
  before: Totals,
  after: Totals,
  group: [Id],
  hierarchies: [Hierarchy],
  to: [Depth],
  coarse: [Id],
  part: Part,
) {
  require after.grain == before.grain
  require every other: List<Id> {
    other == group or after.held(other, part) == before.held(other, part)
  }

  claim after.beneath(hierarchies, to, [], coarse, part)
      - after.share(group, hierarchies, to, [], coarse, part)
    == before.beneath(hierarchies, to, [], coarse, part)
      - before.share(group, hierarchies, to, [], coarse, part)

  spec firsts = before.rows.entry_list()
  spec seconds = after.rows.entry_list()
  sum_by_rows_or_columns(
    firsts,
    seconds,
    (first, second) => if first.key == second.key and first.key != group {
      before.share(first.key, hierarchies, to, [], coarse, part)
    } else {
      0
    },
    first => if first.key != group {
      before.share(first.key, hierarchies, to, [], coarse, part)
    } else {
      0
    },
    second => if second.key != group {
      after.share(second.key, hierarchies, to, [], coarse, part)
    } else {
      0
    },
  )
}
