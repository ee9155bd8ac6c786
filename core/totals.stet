// A table of totals by group. The detailed entries are one too, with an entry in each group.

import ./bounds { holds_within, is_plausible, is_within, max_entries, scan_is_within }
import ./grain { Filter, Grain, covers, falls_in, is_key, lift, passes, reaches }
import ./hierarchy { Depth, Hierarchy, Id }

// The sum is wide enough for the 2^32 entries that a Map can hold, whatever their amounts.
pub data Total { sum: i128, entries: Int }

pub const nothing = Total { sum: 0, entries: 0 }

internal fn Total.plus(self, other: Total) -> Total {
  proved require (@sum + other.sum).abs() < 1 << 127, (@entries + other.entries).abs() < 1 << 63

  Total { sum: @sum + other.sum, entries: @entries + other.entries }
}

internal fn Total.negated(self) -> Total {
  proved require @sum > -(1 << 127), @entries > -(1 << 63)

  Total { sum: -@sum, entries: -@entries }
}

pub type Sign = plus | minus

// A group has one member for each dimension, at the depth that the grain gives.
pub type Totals { pub readonly grain: Grain, pub readonly rows: Map<List<Id>, Total> }
  claim every _, total in @rows { total != nothing }

pub fn Totals.new(take grain: Grain) -> Totals { Totals { grain, rows: Map() } }

pub fn Totals.of(self, group: [Id]) -> Total { @rows.get(group) else nothing }

// A group that's left with nothing loses its row. One that sums to zero still counts its entries,
// and so stays.
internal fn Totals.add(edit self, group: [Id], change: Total) {
  proved require (@held(group, :sum) + change.sum).abs() < 1 << 127
  proved require (@held(group, :entries) + change.entries).abs() < 1 << 63
  claim never panics
  claim @grain == old @grain
  claim every other: List<Id>, part: Part {
    @held(other, part)
      == (old self).held(other, part) + if other == group { change.get(part) } else { 0 }
  }

  claim every hierarchies: List<Hierarchy>, to: Grain, coarse: List<Id>, part: Part {
    @beneath(hierarchies, to, [], coarse, part)
      == (old self).beneath(hierarchies, to, [], coarse, part)
        + if falls_in(group, hierarchies, @grain, to, [], coarse) { change.get(part) } else { 0 }
  }

  edit total = @rows.get_or_insert(group, nothing)
  total = total.plus(change)
  if total == nothing { @rows.swap_remove(group) }
}

// Adds each row of a finer table that passes the filters to the group that holds it, or subtracts
// it.
internal fn Totals.add_all(
  edit self,
  hierarchies: [Hierarchy],
  finer: Totals,
  filters: [Filter],
  sign: Sign,
) {
  proved require finer.has_real_groups(hierarchies), covers(finer.grain, @grain)
  proved require every filter in filters { reaches(finer.grain, filter.level) }
  proved require is_plausible(finer), holds_within(self, 2)
  claim if holds_within(old self, 1) { holds_within(self, 2) } by {
    prove every group: List<Id>, part: Part {
      is_within(finer.beneath(hierarchies, @grain, filters, group, part), part, max_entries)
    } by {
      scan_is_within(finer, finer.rows.size, hierarchies, @grain, filters, group, part)
    }
  }

  claim @has_gained(old self, hierarchies, finer, filters, sign)
  claim never panics

  var coarse = List<Id>()
  for at in 0..finer.rows.size {
    invariant every other: List<Id>, part: Part {
      @held(other, part)
        == (old self).held(other, part) + signed(
          sign,
          finer.rows.entry_list()[..at]
            .sum(row => share(row, hierarchies, finer.grain, @grain, filters, other, part)),
        )
    }

    group = finer.rows.key_at(at)
    total = finer.rows.value_at(at)
    if passes(hierarchies, group, finer.grain, filters) {
      lift(hierarchies, group, finer.grain, @grain, edit coarse)
      proof {
        scan_is_within(finer, at, hierarchies, @grain, filters, coarse, :sum)
        scan_is_within(finer, at, hierarchies, @grain, filters, coarse, :entries)
      }

      @add(coarse, if sign is :plus { total } else { total.negated() })
    }
  }
}

// Lets one claim cover both numbers of a Total.
pub type Part = sum | entries

pub spec fn Total.get(self, part: Part) -> Int {
  if part is :sum { @sum } else { @entries }
}

pub spec fn signed(sign: Sign, number: Int) -> Int {
  if sign is :plus { number } else { -number }
}

// Each row's group is made of members that exist.
pub spec fn Totals.has_real_groups(self, hierarchies: [Hierarchy]) -> Bool {
  every group, _ in @rows { is_key(hierarchies, group, @grain) }
}

// What the table holds for a group, which is 0 if it has no row.
pub spec fn Totals.held(self, group: [Id], part: Part) -> Int {
  if @rows.get(group) is some(total) { total.get(part) } else { 0 }
}

// Each group holds what it held before, plus or minus the rows of `finer` that are beneath it.
pub spec fn Totals.has_gained(
  self,
  before: Totals,
  hierarchies: [Hierarchy],
  finer: Totals,
  filters: [Filter],
  sign: Sign,
) -> Bool {
  @grain == before.grain and every group: List<Id>, part: Part {
    @held(group, part)
      == before.held(group, part)
        + signed(sign, finer.beneath(hierarchies, @grain, filters, group, part))
  }
}

// Adds up the rows that pass the filters and are beneath a group of the grain `to`.
pub spec fn Totals.beneath(
  self,
  hierarchies: [Hierarchy],
  to: [Depth],
  filters: [Filter],
  group: [Id],
  part: Part,
) -> Int {
  @rows.entry_list().sum(row => share(row, hierarchies, @grain, to, filters, group, part))
}

// What one row adds to that sum.
pub spec fn share(
  row: MapEntry<List<Id>, Total>,
  hierarchies: [Hierarchy],
  from: [Depth],
  to: [Depth],
  filters: [Filter],
  group: [Id],
  part: Part,
) -> Int {
  if falls_in(row.key, hierarchies, from, to, filters, group) { row.value.get(part) } else { 0 }
}
