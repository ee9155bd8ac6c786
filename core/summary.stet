// What it means for a table to total the detailed entries, and the lemmas that the cube's proofs
// use. Nothing here runs.
//
// Some lemmas require that a list isn't too long for code. This package's own proof infers that,
// but the proof in a program that imports it doesn't (test/importer.sh). That proof also gets lost
// in the rules about single amounts, unless they and `Totals.tally` are `opaque`.

import ./fraction { Fraction }
import ./grouping {
  Filter, Grain, Level, covers, falls_in, is_above, is_key, is_selected, lifted, member_over,
}
import ./hierarchy {
  Depth, Hierarchy, Id, adding_moves_nothing, ancestor_exists, climbs_in_stages, others_stay,
}
import ./totals { Measure, Part, Totals, nothing }

// For each group, the table has the number of the entries that are beneath it and pass the filters,
// and each measure's tally of those entries.
pub spec fn summarizes(
  totals: Totals,
  details: Totals,
  hierarchies: [Hierarchy],
  filters: [Filter],
) -> Bool {
  covers(details.grain, totals.grain)
    and totals.columns.size == details.columns.size
    and every group: List<Id>, part: Part {
      totals.held(group, part) == details.beneath(hierarchies, totals.grain, filters, group, part)
    }
}

// The table summarizes all the entries, except that one measure's sums may be out of date.
pub spec fn summarizes_but_sums(
  totals: Totals,
  details: Totals,
  hierarchies: [Hierarchy],
  stale: Measure,
) -> Bool {
  covers(details.grain, totals.grain)
    and totals.columns.size == details.columns.size
    and (every _, entries in totals.rows { entries > 0 })
    and every group: List<Id>, part: Part {
      part == :sum(stale)
        or totals.held(group, part) == details.beneath(hierarchies, totals.grain, [], group, part)
    }
}

// The table has a row for just those groups that have an entry beneath them which passes the
// filters, whatever their sums.
pub spec fn has_occupied_groups(
  totals: Totals,
  details: Totals,
  hierarchies: [Hierarchy],
  filters: [Filter],
) -> Bool {
  every group: List<Id> {
    totals.rows.has(group) == any key, _ in details.rows {
      falls_in(key, hierarchies, details.grain, totals.grain, filters, group)
    }
  }
}

pub spec fn has_single_entries(details: Totals) -> Bool {
  every _, entries in details.rows { entries == 1 }
}

// Each tally is of one amount or of none.
pub spec fn has_single_amounts(details: Totals) -> Bool {
  opaque

  every key: List<Id>, measure: Measure {
    tally = details.tally(key, measure)
    tally == nothing or (tally.count == 1 and Int.min_value() <= tally.sum <= Int.max_value())
  }
}

pub spec fn has_no_empty_entries(details: Totals) -> Bool {
  opaque

  every key, _ in details.rows {
    any measure in 0..details.columns.size { details.amount(key, measure) is not none }
  }
}

// What the detailed entries hold for a key that has these amounts.
pub spec fn entry_part(amounts: [Int?], part: Part) -> Int {
  match part {
    :entries => Int(any amount in amounts { amount is not none })
    :sum(measure) => if measure < amounts.size { amounts[measure] else 0 } else { 0 }
    :count(measure) => Int(measure < amounts.size and amounts[measure] is not none)
  }
}

// A table of the grain `stored` has the detail for these groups and these filters.
pub spec fn can_answer(stored: [Depth], grain: [Depth], filters: [Filter]) -> Bool {
  stored.size == grain.size
    and (every dimension, depth in grain { depth <= stored[dimension] })
    and every filter in filters {
      filter.level.dimension < stored.size and filter.level.depth <= stored[filter.level.dimension]
    }
}

// The hierarchies are the same, apart from one member's parent.
pub spec fn moves_only(before: [Hierarchy], after: [Hierarchy], level: Level, member: Id) -> Bool {
  after.size == before.size
    and level.dimension < after.size
    and every dimension, hierarchy in after {
      if dimension == level.dimension {
        hierarchy.differs_only_at(before[dimension], level.depth, member)
      } else {
        identical(hierarchy, before[dimension])
      }
    }
}

pub proof fn rows_follow_entries(
  totals: Totals,
  details: Totals,
  hierarchies: [Hierarchy],
  filters: [Filter],
) {
  require has_single_entries(details), summarizes(totals, details, hierarchies, filters)
  claim has_occupied_groups(totals, details, hierarchies, filters)
  claim every _, entries in totals.rows { entries > 0 }

  prove every group: List<Id> {
    totals.held(group, :entries) >= 0
      and (totals.held(group, :entries) > 0) == any key, _ in details.rows {
        falls_in(key, hierarchies, details.grain, totals.grain, filters, group)
      }
  }

  // A group with no entries has no amounts either, and so no row.
  prove every group: List<Id>, measure: Measure {
    if totals.held(group, :entries) == 0 { totals.tally(group, measure) == nothing }
  } by {
    prove totals.held(group, :sum(measure)) == 0
    prove totals.held(group, :count(measure)) == 0
  }
}

pub proof fn groups_are_real(
  totals: Totals,
  details: Totals,
  hierarchies: [Hierarchy],
  filters: [Filter],
) {
  require has_single_entries(details), details.has_real_groups(hierarchies)
  require summarizes(totals, details, hierarchies, filters)
  claim totals.has_real_groups(hierarchies)

  rows_follow_entries(totals, details, hierarchies, filters)
  prove every key, _ in details.rows {
    every dimension, hierarchy in hierarchies {
      hierarchy.has(
        totals.grain[dimension],
        lifted(hierarchies, key, details.grain, totals.grain)[dimension],
      )
    }
  } by {
    ancestor_exists(hierarchy, key[dimension], details.grain[dimension], totals.grain[dimension])
  }
}

// Lifting a key to a table's grain loses nothing that a query which the table can answer needs.
proof fn lifts_in_stages(
  hierarchies: [Hierarchy],
  key: [Id],
  from: [Depth],
  middle: [Depth],
  to: [Depth],
  filters: [Filter],
) {
  require from.size == hierarchies.size,
    can_answer(from, middle, []),
    can_answer(middle, to, filters)

  spec halfway = lifted(hierarchies, key, from, middle)
  claim lifted(hierarchies, halfway, middle, to) == lifted(hierarchies, key, from, to)
  claim is_selected(hierarchies, halfway, middle, filters)
    == is_selected(hierarchies, key, from, filters)

  prove every dimension in 0..hierarchies.size {
    every depth in 0..=middle[dimension] {
      member_over(hierarchies, halfway, middle, dimension, depth)
        == member_over(hierarchies, key, from, dimension, depth)
    }
  } by {
    climbs_in_stages(
      hierarchies[dimension],
      key.get(dimension) else 0,
      from[dimension],
      middle[dimension],
      depth,
    )
  }
}

// Adding up a summary's rows gives the same as adding up the entries themselves. The summary was
// made with the filters `earlier`, and is read with `later`.
pub proof fn rolls_up(
  totals: Totals,
  details: Totals,
  hierarchies: [Hierarchy],
  earlier: [Filter],
  to: [Depth],
  later: [Filter],
  group: [Id],
  part: Part,
) {
  require has_single_entries(details), details.grain.size == hierarchies.size
  require summarizes(totals, details, hierarchies, earlier), can_answer(totals.grain, to, later)
  claim totals.beneath(hierarchies, to, later, group, part)
    == details.beneath(hierarchies, to, earlier + later, group, part)

  rows_follow_entries(totals, details, hierarchies, earlier)

  // Both sides add up the same grid, which has a cell for each row and each entry.
  spec rows = totals.rows.entry_list()
  spec entries = details.rows.entry_list()
  spec fine = details.grain
  spec middle = totals.grain
  prove every row in rows {
    totals.share(row.key, hierarchies, to, later, group, part) == entries.sum(entry => {
      if not falls_in(row.key, hierarchies, middle, to, later, group) {
        0
      } else {
        details.share(entry.key, hierarchies, middle, earlier, row.key, part)
      }
    })
  }

  prove every entry in entries {
    details.share(entry.key, hierarchies, to, earlier + later, group, part) == rows.sum(row => {
      if not falls_in(row.key, hierarchies, middle, to, later, group) {
        0
      } else {
        details.share(entry.key, hierarchies, middle, earlier, row.key, part)
      }
    })
  } by {
    lifts_in_stages(hierarchies, entry.key, fine, middle, to, later)
  }

  sum_by_rows_or_columns(
    rows,
    entries,
    (row, entry) => {
      if not falls_in(row.key, hierarchies, middle, to, later, group) {
        0
      } else {
        details.share(entry.key, hierarchies, middle, earlier, row.key, part)
      }
    },
    row => totals.share(row.key, hierarchies, to, later, group, part),
    entry => details.share(entry.key, hierarchies, to, earlier + later, group, part),
  )
}

pub proof fn has_no_more_rows(totals: Totals, details: Totals, hierarchies: [Hierarchy]) {
  require has_single_entries(details), summarizes(totals, details, hierarchies, [])
  claim totals.rows.size <= details.rows.size

  rows_follow_entries(totals, details, hierarchies, [])
  pigeonhole(
    totals.rows.keys(),
    group => group,
    details.rows.keys().map(key => lifted(hierarchies, key, details.grain, totals.grain)),
  )
}

// A new member has no entries beneath it, so it changes no total.
pub proof fn adding_keeps_sums(
  totals: Totals,
  details: Totals,
  before: [Hierarchy],
  after: [Hierarchy],
) {
  require before.size <= Size.max_items(), summarizes(totals, details, before, [])
  require every key, _ in details.rows { is_key(before, key, details.grain) }
  require after.size == before.size,
    every dimension, hierarchy in after { hierarchy.extends(before[dimension]) }
  claim summarizes(totals, details, after, [])

  prove every key, _ in details.rows {
    lifted(after, key, details.grain, totals.grain)
      == lifted(before, key, details.grain, totals.grain)
  } by {
    prove every dimension in 0..after.size {
      member_over(after, key, details.grain, dimension, totals.grain[dimension])
        == member_over(before, key, details.grain, dimension, totals.grain[dimension])
    } by {
      adding_moves_nothing(
        before[dimension],
        after[dimension],
        key[dimension],
        details.grain[dimension],
        totals.grain[dimension],
      )
    }
  }
}

// Giving one key new amounts leaves a table of detailed entries, in which no other key has changed.
pub proof fn entries_stay_single(before: Totals, after: Totals, key: [Id], amounts: [Int?]) {
  require has_single_entries(before), has_single_amounts(before), has_no_empty_entries(before)
  require after.columns.size == before.columns.size, amounts.size == before.columns.size
  require key.size <= Size.max_items()
  require every amount in amounts { Int.min_value() <= (amount else 0) <= Int.max_value() }
  require every other: List<Id>, part: Part {
    after.held(other, part)
      == if other == key { entry_part(amounts, part) } else { before.held(other, part) }
  }

  claim has_single_entries(after) and has_single_amounts(after) and has_no_empty_entries(after)
  claim every other, _ in after.rows { other == key or before.rows.has(other) }
  claim every measure, amount in amounts { after.amount(key, measure) == amount }
  claim every other: List<Id>, measure: Measure {
    other == key or after.amount(other, measure) == before.amount(other, measure)
  }

  prove every other: List<Id>, measure: Measure {
    other == key or after.tally(other, measure) == before.tally(other, measure)
  } by {
    prove other == key or after.held(other, :sum(measure)) == before.held(other, :sum(measure))
    prove other == key or after.held(other, :count(measure)) == before.held(other, :count(measure))
  }

  prove every measure: Measure {
    after.tally(key, measure).sum == entry_part(amounts, :sum(measure))
      and after.tally(key, measure).count == entry_part(amounts, :count(measure))
  } by {
    prove after.held(key, :sum(measure)) == entry_part(amounts, :sum(measure))
    prove after.held(key, :count(measure)) == entry_part(amounts, :count(measure))
  }

  prove after.held(key, :entries) == entry_part(amounts, :entries)
  prove every other: List<Id> {
    other == key or after.held(other, :entries) == before.held(other, :entries)
  }

  prove every other, _ in after.rows { other == key or before.rows.has(other) }
  prove every measure, amount in amounts { after.amount(key, measure) == amount }
}

// A new measure has no amounts, so its totals are right with nothing in them.
pub proof fn widening_keeps_sums(
  totals: Totals,
  wider: Totals,
  details: Totals,
  wider_details: Totals,
  hierarchies: [Hierarchy],
) {
  require summarizes(totals, details, hierarchies, [])
  require wider.has_widened(totals), wider_details.has_widened(details)
  claim summarizes(wider, wider_details, hierarchies, [])

  prove every group: List<Id>, part: Part {
    wider.held(group, part) == wider_details.beneath(hierarchies, wider.grain, [], group, part)
  }
}

// Dropping a measure from a table and from the entries only renumbers the others.
pub proof fn dropping_keeps_sums(
  totals: Totals,
  narrower: Totals,
  details: Totals,
  narrower_details: Totals,
  hierarchies: [Hierarchy],
  dropped: Measure,
) {
  require summarizes(totals, details, hierarchies, [])
  require narrower.has_dropped(totals, dropped), narrower_details.has_dropped(details, dropped)
  claim summarizes(narrower, narrower_details, hierarchies, [])

  prove every group: List<Id>, part: Part {
    narrower.held(group, part)
      == narrower_details.beneath(hierarchies, narrower.grain, [], group, part)
  } by {
    spec was = part_before(part, dropped)
    prove every key: List<Id> { narrower_details.held(key, part) == details.held(key, was) }
    prove narrower.held(group, part) == totals.held(group, was)
  }
}

// Which part this was before a measure was dropped.
spec fn part_before(part: Part, dropped: Measure) -> Part {
  match part {
    :entries => part
    :sum(measure) => :sum(Measure.of(measure + Int(measure >= dropped)) else measure)
    :count(measure) => :count(Measure.of(measure + Int(measure >= dropped)) else measure)
  }
}

// Changing one measure's amounts puts nothing out of date but that measure's sums.
pub proof fn scaling_keeps_the_rest(
  totals: Totals,
  before: Totals,
  after: Totals,
  hierarchies: [Hierarchy],
  scaled: Measure,
) {
  require has_single_entries(before), summarizes(totals, before, hierarchies, [])
  require after.differs_only_in_sums(before, scaled)
  claim summarizes_but_sums(totals, after, hierarchies, scaled)

  rows_follow_entries(totals, before, hierarchies, [])
  prove every group: List<Id>, part: Part {
    if part != :sum(scaled) {
      totals.held(group, part) == after.beneath(hierarchies, totals.grain, [], group, part)
    }
  }
}

// So a table is right again once those sums are.
pub proof fn new_sums_mend(
  stale: Totals,
  mended: Totals,
  details: Totals,
  hierarchies: [Hierarchy],
  scaled: Measure,
) {
  require summarizes_but_sums(stale, details, hierarchies, scaled)
  require mended.differs_only_in_sums(stale, scaled)
  require every group: List<Id> {
    mended.tally(group, scaled).sum
      == details.beneath(hierarchies, stale.grain, [], group, :sum(scaled))
  }

  claim summarizes(mended, details, hierarchies, [])
  claim summarizes_but_sums(mended, details, hierarchies, scaled)
}

// A table that counts the entries of a finer one has a row for each of them to be added to.
pub proof fn rows_are_ready(totals: Totals, finer: Totals, hierarchies: [Hierarchy]) {
  require hierarchies.size <= Size.max_items(), every _, entries in finer.rows { entries > 0 }
  require every group: List<Id> {
    totals.held(group, :entries) == finer.beneath(hierarchies, totals.grain, [], group, :entries)
  }

  claim every key, _ in finer.rows {
    totals.rows.has(lifted(hierarchies, key, finer.grain, totals.grain))
  }
}

// A key stays beneath the same member of the moved level. It only changes its group if it's beneath
// the moved member, and the groups are above that.
proof fn key_stays(
  before: [Hierarchy],
  after: [Hierarchy],
  level: Level,
  member: Id,
  key: [Id],
  from: [Depth],
  to: Grain,
) {
  require moves_only(before, after, level, member), from.size == before.size, to.size == before.size
  require to.size <= Size.max_items()

  spec dimension = level.dimension
  spec over = member_over(before, key, from, dimension, level.depth)
  claim member_over(after, key, from, dimension, level.depth) == over
  claim if over != member or not is_above(to, level) {
    lifted(after, key, from, to) == lifted(before, key, from, to)
  }

  spec start = key.get(dimension) else 0
  others_stay(
    before[dimension],
    after[dimension],
    level.depth,
    member,
    start,
    from[dimension],
    level.depth,
  )
  if over != member or not is_above(to, level) {
    others_stay(
      before[dimension],
      after[dimension],
      level.depth,
      member,
      start,
      from[dimension],
      to[dimension],
    )
  }
}

// A move changes no total of a table that doesn't group above the moved member.
pub proof fn moving_keeps_sums(
  totals: Totals,
  details: Totals,
  before: [Hierarchy],
  after: [Hierarchy],
  level: Level,
  member: Id,
  filters: [Filter],
) {
  require moves_only(before, after, level, member), details.grain.size == before.size
  require summarizes(totals, details, before, filters), not is_above(totals.grain, level)
  require every filter in filters { filter.level == level }
  claim summarizes(totals, details, after, filters)

  prove every key, _ in details.rows {
    lifted(after, key, details.grain, totals.grain)
        == lifted(before, key, details.grain, totals.grain)
      and is_selected(after, key, details.grain, filters)
        == is_selected(before, key, details.grain, filters)
  } by {
    key_stays(before, after, level, member, key, details.grain, totals.grain)
  }
}

// A table that does group above it is put right by subtracting the member's amounts before the move
// and adding them afterward.
pub proof fn shifting_keeps_sums(
  first: Totals,
  between: Totals,
  last: Totals,
  moved: Totals,
  details: Totals,
  before: [Hierarchy],
  after: [Hierarchy],
  level: Level,
  member: Id,
) {
  spec filter = Filter.only(level, member)

  require has_single_entries(details), details.grain.size == before.size
  require moves_only(before, after, level, member)
  require summarizes(first, details, before, []), summarizes(moved, details, before, [filter])
  require can_answer(moved.grain, first.grain, [filter])
  require between.has_gained(first, before, moved, [], :minus)
  require last.has_gained(between, after, moved, [], :plus)

  claim summarizes(last, details, after, [])

  spec to = first.grain
  moving_keeps_sums(moved, details, before, after, level, member, [filter])
  prove every group: List<Id>, part: Part {
    last.held(group, part) == details.beneath(after, to, [], group, part)
  } by {
    rolls_up(moved, details, before, [filter], to, [], group, part)
    rolls_up(moved, details, after, [filter], to, [], group, part)
    prove every entry in details.rows.entry_list() {
      details.share(entry.key, before, to, [], group, part)
          - details.share(entry.key, before, to, [filter], group, part)
        == details.share(entry.key, after, to, [], group, part)
          - details.share(entry.key, after, to, [filter], group, part)
    } by {
      key_stays(before, after, level, member, entry.key, details.grain, to)
    }
  }
}
