// Why no total overflows, even partway through a scan or a move. Nothing here runs.

import ./grouping { Filter, lifted }
import ./hierarchy { Depth, Hierarchy, Id, root }
import ./summary {
  can_answer, groups_are_real, has_single_amounts, has_single_entries, rolls_up,
  rows_follow_entries, summarizes,
}
import ./totals { Part, Totals }

// A Map holds no more than this.
pub const max_entries = 1 << 32

// A number is no further from zero than so many entries could add up to.
pub spec fn is_within(number: Int, part: Part, entries: Int) -> Bool {
  if part is :sum(_) { number.abs() <= entries * (1 << 63) } else { number.abs() <= entries }
}

// Each group holds no more than so many full maps could.
pub spec fn holds_within(totals: Totals, maps: Int) -> Bool {
  every group: List<Id>, part: Part {
    is_within(totals.held(group, part), part, maps * max_entries)
  }
}

// Each row's tallies are ones that its entries could have, and all those entries would fit in a
// map.
pub spec fn is_plausible(totals: Totals) -> Bool {
  (every group, entries in totals.rows {
    every part: Part { is_within(totals.held(group, part), part, entries) }
  }) and totals.rows.entry_list().sum(row => row.value) <= max_entries
}

internal proof fn sum_is_within<T: Exact>(
  rows: [T],
  part: Part,
  number: fn(T) -> Int,
  entries: fn(T) -> Int,
) {
  require every row in rows { is_within(number(row), part, entries(row)) }
  claim is_within(rows.sum(number), part, rows.sum(entries))

  if rows.size > 0 { sum_is_within(rows[..rows.size - 1], part, number, entries) }
}

// So no part of a scan of it adds up to more than a full map could.
pub proof fn scan_is_within(
  totals: Totals,
  count: Int,
  hierarchies: [Hierarchy],
  to: [Depth],
  filters: [Filter],
  group: [Id],
  part: Part,
) {
  require is_plausible(totals), 0 <= count <= totals.rows.size

  spec rows = totals.rows.entry_list()
  spec scanned =
    rows[..count].sum(row => totals.share(row.key, hierarchies, to, filters, group, part))
  claim is_within(scanned, part, max_entries)

  sum_is_within(
    rows[..count],
    part,
    row => totals.share(row.key, hierarchies, to, filters, group, part),
    row => row.value,
  )
}

pub proof fn details_are_plausible(details: Totals) {
  require has_single_entries(details), has_single_amounts(details)
  claim is_plausible(details)
}

pub proof fn summary_is_plausible(
  totals: Totals,
  details: Totals,
  hierarchies: [Hierarchy],
  filters: [Filter],
) {
  require has_single_entries(details), is_plausible(details), details.grain.size == hierarchies.size
  require summarizes(totals, details, hierarchies, filters)
  claim is_plausible(totals) and holds_within(totals, 1)

  prove every group: List<Id>, part: Part {
    is_within(totals.held(group, part), part, max_entries)
  } by {
    scan_is_within(details, details.rows.size, hierarchies, totals.grain, filters, group, part)
  }

  prove every group: List<Id>, part: Part {
    is_within(totals.held(group, part), part, totals.held(group, :entries))
  } by {
    sum_is_within(
      details.rows.entry_list(),
      part,
      row => details.share(row.key, hierarchies, totals.grain, filters, group, part),
      row => details.share(row.key, hierarchies, totals.grain, filters, group, :entries),
    )
  }

  // Its rows count no more entries than the details do, as the grand total shows.
  spec top = hierarchies.map(_ => Depth(0))
  spec everything = hierarchies.map(_ => root)
  prove every key: List<Id> { lifted(hierarchies, key, totals.grain, top) == everything }
  rolls_up(totals, details, hierarchies, filters, top, [], everything, :entries)
}

// A stored table is safe to add up, and gives what the entries would for any query it can answer.
pub proof fn stands_in(
  source: Totals,
  details: Totals,
  hierarchies: [Hierarchy],
  to: [Depth],
  filters: [Filter],
) {
  require has_single_entries(details), has_single_amounts(details)
  require details.grain.size == hierarchies.size, details.has_real_groups(hierarchies)
  require identical(source, details) or summarizes(source, details, hierarchies, [])
  require can_answer(source.grain, to, filters)
  claim source.has_real_groups(hierarchies) and is_plausible(source)
  claim every _, entries in source.rows { entries > 0 }
  claim every group: List<Id>, part: Part {
    source.beneath(hierarchies, to, filters, group, part)
      == details.beneath(hierarchies, to, filters, group, part)
  }

  if not identical(source, details) {
    groups_are_real(source, details, hierarchies, [])
    summary_is_plausible(source, details, hierarchies, [])
    rows_follow_entries(source, details, hierarchies, [])
    prove every group: List<Id>, part: Part {
      source.beneath(hierarchies, to, filters, group, part)
        == details.beneath(hierarchies, to, filters, group, part)
    } by {
      rolls_up(source, details, hierarchies, [], to, filters, group, part)
    }
  }
}
