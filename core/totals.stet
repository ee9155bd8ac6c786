// A table of totals by group. The detailed entries are one too, with an entry in each group.

import ./hierarchy { Id }

// The sum is wide enough for the 2^32 entries that a Map can hold, whatever their amounts.
pub data Total { sum: i128, entries: Int }

pub const nothing = Total { sum: 0, entries: 0 }

pub fn Total.plus(self, other: Total) -> Total {
  Total { sum: @sum + other.sum, entries: @entries + other.entries }
}

pub fn Total.negated(self) -> Total { Total { sum: -@sum, entries: -@entries } }

// A group has one member for each dimension.
pub type Totals { pub readonly rows: Map<List<Id>, Total> }

pub fn Totals.new() -> Totals { Totals { rows: Map() } }

pub fn Totals.of(self, group: [Id]) -> Total { @rows.get(group) else nothing }

// A group that's left with nothing loses its row. One that sums to zero still counts its entries,
// and so stays.
pub fn Totals.add(edit self, group: [Id], change: Total) {
  edit total = @rows.get_or_insert(group, nothing)
  total = total.plus(change)
  if total == nothing { @rows.swap_remove(group) }
}
