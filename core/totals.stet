// A table of totals by group. The detailed entries are one too, with an entry in each group.

import ./grain { Filter, Grain, lift, passes }
import ./hierarchy { Hierarchy, Id }

// The sum is wide enough for the 2^32 entries that a Map can hold, whatever their amounts.
pub data Total { sum: i128, entries: Int }

pub const nothing = Total { sum: 0, entries: 0 }

pub fn Total.plus(self, other: Total) -> Total {
  Total { sum: @sum + other.sum, entries: @entries + other.entries }
}

pub fn Total.negated(self) -> Total { Total { sum: -@sum, entries: -@entries } }

pub type Sign = plus | minus

// A group has one member for each dimension, at the depth that the grain gives.
pub type Totals { pub readonly grain: Grain, pub readonly rows: Map<List<Id>, Total> }

pub fn Totals.new(take grain: Grain) -> Totals { Totals { grain, rows: Map() } }

pub fn Totals.of(self, group: [Id]) -> Total { @rows.get(group) else nothing }

// A group that's left with nothing loses its row. One that sums to zero still counts its entries,
// and so stays.
pub fn Totals.add(edit self, group: [Id], change: Total) {
  edit total = @rows.get_or_insert(group, nothing)
  total = total.plus(change)
  if total == nothing { @rows.swap_remove(group) }
}

// Adds each row of a finer table that passes the filters to the group that holds it, or subtracts
// it.
pub fn Totals.add_all(
  edit self,
  hierarchies: [Hierarchy],
  finer: Totals,
  filters: [Filter],
  sign: Sign,
) {
  var coarse = List<Id>()
  for group, total in finer.rows {
    if passes(hierarchies, group, finer.grain, filters) {
      lift(hierarchies, group, finer.grain, @grain, edit coarse)
      @add(coarse, if sign is :plus { total } else { total.negated() })
    }
  }
}
