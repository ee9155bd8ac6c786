// All that a map holds, apart from its names.

import ./bounds {
  details_are_plausible, holds_within, is_plausible, is_within, stands_in, summary_is_plausible,
}
import ./fraction { Fraction }
import ./grouping {
  Filter, Grain, Level, covers, has_level, is_above, is_key, is_selected, lift, member_at, reaches,
  refine, refine_to, suffices,
}
import ./hierarchy { Hierarchy, Id }
import ./keys { Keys }
import ./summary {
  adding_keeps_sums, can_answer, dropping_keeps_sums, entries_stay_single, entry_part,
  groups_are_real, has_no_empty_entries, has_no_more_rows, has_occupied_groups, has_single_amounts,
  has_single_entries, moves_only, moving_keeps_sums, new_sums_mend, rolls_up, rows_are_ready,
  rows_follow_entries, scaling_keeps_entries, scaling_keeps_the_rest, shifting_keeps_sums,
  summarizes, summarizes_but_sums, widening_keeps_sums,
}
import ./totals { Change, Measure, Part, Sign, Tally, Totals, nothing }

// For each dimension, looking up a key can take as long as a scan takes to pass this many rows.
const rows_per_dimension = 32

pub type Cube {
  pub readonly hierarchies: List<Hierarchy>,
  pub readonly details: Totals,
  pub readonly subtotals: List<Totals>,
}
  claim @details.grain.size == @hierarchies.size and has_single_entries(@details)
  claim every dimension, hierarchy in @hierarchies {
    hierarchy.level_count() == @details.grain[dimension]
  }
  claim every key, _ in @details.rows { is_key(@hierarchies, key, @details.grain) }
  claim has_single_amounts(@details)

  // An entry goes when its last amount does.
  claim has_no_empty_entries(@details)

  // For every measure, every subtotal equals the sum of the detailed entries beneath it.
  claim every subtotal in @subtotals { summarizes(subtotal, @details, @hierarchies, []) }

  // No table is stored twice.
  claim every later, subtotal in @subtotals {
    subtotal.grain != @details.grain
      and every earlier in 0..later { @subtotals[earlier].grain != subtotal.grain }
  }

  claim every pub method { @details.grain == old @details.grain }
  claim every pub method except [add_measure, drop_measure] {
    @measure_count() == (old self).measure_count()
  }
  claim every pub method except [add_member] {
    every level: Level { @member_count(level) == (old self).member_count(level) }
  }
  claim every pub method except [keep, discard] { @kept() == (old self).kept() }

// Makes an empty cube, given the number of levels in each dimension.
pub fn Cube.new(level_counts: [Size], measure_count: Size) -> Cube {
  claim result.details.grain == level_counts and result.measure_count() == measure_count
  claim result.details.rows.is_empty() and result.subtotals.is_empty()
  claim every level: Level { result.member_count(level) == 0 }

  hierarchies = level_counts.map(count => Hierarchy.new(count))
  Cube { hierarchies, details: Totals.new(copy level_counts, measure_count), subtotals: [] }
}

pub fn Cube.has(self, level: Level, member: Id) -> Bool {
  @hierarchies.get(level.dimension) is some(hierarchy) and hierarchy.has(level.depth, member)
}

pub fn Cube.parent(self, level: Level, member: Id) -> Id {
  require @has(level, member)

  @hierarchies[level.dimension].parent(level.depth, member)
}

// Adds a member, whose id is the next one on its level.
pub fn Cube.add_member(edit self, level: Level, parent: Id) {
  require level.depth > 0, has_level(@details.grain, level), @has(level.above(), parent)
  claim @hierarchies[level.dimension].parents_at(level.depth)
    == (old @hierarchies)[level.dimension].parents_at(level.depth) + [parent]
  claim every other: Level {
    @member_count(other) == (old self).member_count(other) + Int(other == level)
  }

  claim identical(@details, old @details)
  claim every dimension, hierarchy in @hierarchies {
    hierarchy.extends((old @hierarchies)[dimension])
  }

  @hierarchies[level.dimension].add(level.depth, parent)
  prove every subtotal in @subtotals { summarizes(subtotal, @details, @hierarchies, []) } by {
    adding_keeps_sums(subtotal, @details, old @hierarchies, @hierarchies)
  }
}

pub fn Cube.entry_count(self) -> Size { @details.rows.size }

pub fn Cube.measure_count(self) -> Size { @details.columns.size }

pub fn Cube.get(self, key: [Id], measure: Measure) -> Int? {
  require measure < @measure_count()
  claim result == @details.amount(key, measure)
  claim never panics

  as_amount(@tally_at(@details.rows.position(key), measure))
}

// Returns a key's amount of each measure. They're all missing if it has no entry.
pub fn Cube.amounts(self, key: [Id]) -> List<Int?> {
  claim result.size == @measure_count()
  claim every measure, amount in result { amount == @details.amount(key, measure) }
  claim never panics

  row = @details.rows.position(key)
  List.filled_by(@measure_count(), measure => as_amount(@tally_at(row, measure)))
}

fn Cube.tally_at(self, row: Int?, measure: Measure) -> Tally {
  if row is some(at) { @details.columns[measure][at] } else { nothing }
}

// An entry's tally is of one amount, or of none if that's missing.
fn as_amount(tally: Tally) -> Int? {
  if tally.count == 0 { none } else { Int(tally.sum) }
}

// Stores an amount of each measure under a key, or removes the key's entry if they're all missing.
// allow(slow-guard): Its `require` only loops over the dimensions.
pub fn Cube.put(edit self, key: [Id], amounts: [Int?]) {
  require is_key(@hierarchies, key, @details.grain), amounts.size == @measure_count()
  claim every measure, amount in amounts { @details.amount(key, measure) == amount }
  claim every other: List<Id>, measure: Measure {
    other == key or @details.amount(other, measure) == (old @details).amount(other, measure)
  }

  claim identical(@hierarchies, old @hierarchies)
  claim never panics

  proof details_are_plausible(@details)
  change = @change_to(key, amounts) else return
  @details.add(key, change)
  proof entries_stay_single(old @details, @details, key, amounts)
  var group = List<Id>()
  for index, edit subtotal in @subtotals {
    invariant @subtotals.size == old @subtotals.size
    invariant every at in 0..index { summarizes(@subtotals[at], @details, @hierarchies, []) }
    invariant every at in index..@subtotals.size {
      summarizes(@subtotals[at], old @details, @hierarchies, [])
    }

    lift(@hierarchies, key, @details.grain, subtotal.grain, edit group)
    proof summary_is_plausible(subtotal, old @details, @hierarchies, [])
    subtotal.add(group, change)
  }
}

// Returns what to add to a key's entry to leave it with these amounts, or none if it has no entry
// and needs none.
fn Cube.change_to(self, key: [Id], amounts: [Int?]) -> Change? {
  proved require amounts.size == @measure_count()
  claim if result is some(change) {
    change.tallies.size == amounts.size and every part: Part {
      @details.held(key, part) + change.get(part) == entry_part(amounts, part)
        and is_within(change.get(part), part, 2)
    }
  } else {
    not @details.rows.has(key) and every amount in amounts { amount is none }
  }

  claim never panics

  row = @details.rows.position(key)
  needs_entry = amounts.any(amount => amount is not none)
  if row is none and not needs_entry { return none }
  prove every measure in 0..amounts.size { @tally_at(row, measure) == @details.tally(key, measure) }
  Change {
    entries: Int(needs_entry) - Int(row is not none),
    tallies: List.filled_by(amounts.size, measure => {
      as_tally(amounts[measure]).plus(@tally_at(row, measure).negated())
    }),
  }
}

fn as_tally(amount: Int?) -> Tally {
  if amount is some(sum) { Tally { sum, count: 1 } } else { nothing }
}

// Adds a last measure, which has no amounts.
pub fn Cube.add_measure(edit self) {
  claim @measure_count() == (old self).measure_count() + 1
  claim every key: List<Id>, measure: Measure {
    @details.amount(key, measure) == (old @details).amount(key, measure)
  }

  claim identical(@hierarchies, old @hierarchies)
  claim never panics

  @details.add_column()
  for index, edit subtotal in @subtotals {
    invariant every at in 0..index { @subtotals[at].has_widened((old @subtotals)[at]) }
    invariant every at in index..@subtotals.size { identical(@subtotals[at], (old @subtotals)[at]) }

    subtotal.add_column()
  }

  prove every at, subtotal in @subtotals { summarizes(subtotal, @details, @hierarchies, []) } by {
    widening_keeps_sums((old @subtotals)[at], subtotal, old @details, @details, @hierarchies)
  }
}

// Drops a measure's amounts, and the entries that hold no other. Each later measure moves up a
// place.
pub fn Cube.drop_measure(edit self, dropped: Measure) {
  require dropped < @measure_count()
  claim @measure_count() == (old self).measure_count() - 1
  claim every key: List<Id>, measure: Measure {
    @details.amount(key, measure) == (old @details).amount(key, measure + Int(measure >= dropped))
  }

  claim identical(@hierarchies, old @hierarchies)
  claim never panics

  @remove_entries_with_only(dropped)
  spec between = self
  prove every subtotal in @subtotals {
    every _, entries in subtotal.rows { entries > 0 }
  } by {
    rows_follow_entries(subtotal, @details, @hierarchies, [])
  }

  @details.drop_column(dropped)
  for index, edit subtotal in @subtotals {
    invariant every at in 0..index { @subtotals[at].has_dropped(between.subtotals[at], dropped) }
    invariant every at in index..@subtotals.size {
      identical(@subtotals[at], between.subtotals[at])
    }

    subtotal.drop_column(dropped)
  }

  prove every at, subtotal in @subtotals { summarizes(subtotal, @details, @hierarchies, []) } by {
    dropping_keeps_sums(
      between.subtotals[at],
      subtotal,
      between.details,
      @details,
      @hierarchies,
      dropped,
    )
  }

  prove every key, _ in @details.rows {
    any measure in 0..@details.columns.size { @details.amount(key, measure) is not none }
  } by {
    prove every other in 0..between.measure_count() {
      if other != dropped {
        @details.amount(key, other - Int(other > dropped)) == between.details.amount(key, other)
      }
    }
  }
}

fn Cube.remove_entries_with_only(edit self, measure: Measure) {
  claim every key, _ in @details.rows { @holds_another(key, measure) }
  claim every key: List<Id>, other: Measure {
    other == measure or @details.amount(key, other) == (old @details).amount(key, other)
  }

  claim identical(@hierarchies, old @hierarchies) and @details.grain == old @details.grain
  claim @measure_count() == (old self).measure_count() and @kept() == (old self).kept()
  claim never panics

  missing = List<Int?>.filled(@measure_count(), none)
  keys = @keys_with_only(measure)
  for at, key in keys {
    invariant identical(@hierarchies, old @hierarchies) and @details.grain == old @details.grain
    invariant @measure_count() == (old self).measure_count() and @kept() == (old self).kept()
    invariant every each: List<Id>, other: Measure {
      @details.amount(each, other)
        == if keys[..at].has(each) { none } else { (old @details).amount(each, other) }
    }

    @put(key, missing)
  }
}

// Lists the keys of the entries that hold no measure but this one.
fn Cube.keys_with_only(self, measure: Measure) -> List<List<Id>> {
  claim every key: List<Id> {
    result.has(key) == (@details.rows.has(key) and not @holds_another(key, measure))
  }

  claim never panics

  var keys = List<List<Id>>()
  for row in 0..@details.rows.size {
    has_another = any other in 0..@measure_count() {
      other != measure and @tally_at(row, other).count > 0
    }

    prove has_another == @holds_another(@details.rows.key_at(row), measure)
    if not has_another { keys.push(@details.rows.key_at(row)) }
  }

  keys
}

// Scales each amount of a measure. Returns false, and changes nothing, if one wouldn't fit.
pub fn Cube.scale(edit self, measure: Measure, fraction: Fraction) -> Bool {
  require measure < @measure_count()
  claim result == (old self).has_room_to_scale(measure, fraction)
  claim if result {
    every key: List<Id>, each: Measure {
      before = (old @details).amount(key, each)
      @details.amount(key, each)
        == if each == measure and before is some(amount) {
          fraction.rounded(amount)
        } else {
          before
        }
    }
  }

  claim if not result or fraction.numerator == fraction.denominator { identical(self, old self) }
  claim identical(@hierarchies, old @hierarchies) and identical(@details.rows, old @details.rows)
  claim never panics

  if fraction.numerator == fraction.denominator { return true }
  sums = @scaled_sums(measure, fraction) else return false

  // Rounded amounts needn't add up to their rounded sum, so a subtotal can't be scaled itself.
  @details.set_sums(measure, sums)
  proof scaling_keeps_entries(old @details, @details, measure, fraction)
  prove every subtotal in @subtotals {
    summarizes_but_sums(subtotal, @details, @hierarchies, measure)
  } by {
    scaling_keeps_the_rest(subtotal, old @details, @details, @hierarchies, measure)
  }

  add_up_again(edit @subtotals, @details, @hierarchies, measure)
  true
}

// Returns each entry's scaled amount, with 0 for one that's missing, or none if one doesn't fit.
fn Cube.scaled_sums(self, measure: Measure, fraction: Fraction) -> List<i128>? {
  proved require measure < @measure_count()
  claim (result is not none) == @has_room_to_scale(measure, fraction)
  claim if result is some(sums) {
    sums.size == @details.rows.size and every at, sum in sums {
      sum == fraction.rounded(@details.tally(@details.rows.key_at(at), measure).sum)
    }
  }

  claim never panics

  var sums = List<i128>()
  for at, tally in @details.columns[measure] {
    invariant sums.size == at and every row, sum in sums {
      amount = @details.tally(@details.rows.key_at(row), measure).sum
      sum == fraction.rounded(amount) and fraction.fits(amount)
    }

    prove tally == @details.tally(@details.rows.key_at(at), measure)
    sums.push(try fraction.times(Int(tally.sum)))
  }

  sums
}

// Puts one measure's sums right in each subtotal, from the smallest table that's finer than it.
fn add_up_again(
  edit subtotals: [Totals],
  details: Totals,
  hierarchies: [Hierarchy],
  measure: Measure,
) {
  proved require has_single_entries(details), has_single_amounts(details)
  proved require details.grain.size == hierarchies.size, details.has_real_groups(hierarchies)
  proved require measure < details.columns.size
  proved require every subtotal in subtotals {
    summarizes_but_sums(subtotal, details, hierarchies, measure)
  }

  claim every at, subtotal in subtotals {
    subtotal.grain == (old subtotals)[at].grain and summarizes(subtotal, details, hierarchies, [])
  }

  claim never panics

  order = finest_first(subtotals)
  for done, at in order {
    invariant every other, subtotal in subtotals {
      subtotal.grain == (old subtotals)[other].grain
        and summarizes_but_sums(subtotal, details, hierarchies, measure)
    }

    invariant every other in order[..done] {
      summarizes(subtotals[other], details, hierarchies, [])
    }

    source = smallest_covering(subtotals, order[..done], subtotals[at].grain) else details
    proof stands_in(source, details, hierarchies, subtotals[at].grain, [])
    proof rows_are_ready(subtotals[at], source, hierarchies)
    sums = subtotals[at].sums_from(hierarchies, source, measure)
    spec stale = subtotals[at]
    subtotals[at].set_sums(measure, sums)
    proof new_sums_mend(stale, subtotals[at], details, hierarchies, measure)
  }
}

// Of the subtotals at these positions, returns the one with the fewest rows that covers a grain.
fn smallest_covering(subtotals: [Totals], positions: [Size], grain: Grain) -> read Totals? {
  proved require every at in positions { at < subtotals.size }
  claim if result is some(found) {
    covers(found.grain, grain) and any at in positions { identical(found, subtotals[at]) }
  }

  claim never panics

  covering = positions.filter(at => covers(subtotals[at].grain, grain))
  subtotals[try covering.min_by(at => subtotals[at].rows.size)]
}

// Lists the subtotals' positions, so that each comes after all those that are finer than it.
fn finest_first(subtotals: [Totals]) -> List<Size> {
  claim every at in result { at < subtotals.size }
  claim every at in 0..subtotals.size { result.has(Size(at)) }
  claim never panics

  var order = List.filled_by(subtotals.size, at => Size(at))
  order.sort_with((a, b) => subtotals[a].grain > subtotals[b].grain)
  order
}

// Returns the coarsest grain that tells apart the members of each of these levels.
// allow(slow-guard): Its `require` only loops over the levels.
pub fn Cube.grain_of(self, levels: [Level]) -> Grain {
  require levels.all(level => has_level(@details.grain, level))
  claim never panics
  claim covers(@details.grain, result)
  claim every level in levels {
    level.dimension < result.size and level.depth <= result[level.dimension]
  }

  claim every dimension, depth in result { depth == 0 or levels.has(Level { dimension, depth }) }

  var grain: Grain = List.filled(@hierarchies.size, 0)
  for level in levels { refine(edit grain, level) }
  grain
}

// allow(slow-guard): Its `require` only loops over the dimensions.
pub fn Cube.member_at(self, group: [Id], grain: Grain, level: Level) -> Id {
  require is_key(@hierarchies, group, grain), has_level(grain, level)

  member_at(@hierarchies, group, grain, level)
}

// Returns the stored table with the fewest rows that can answer a query. No subtotal has more rows
// than the details, and of equal subtotals the first is chosen.
// allow(slow-guard): Its `require` only loops over the dimensions and the filters.
pub fn Cube.source(self, grain: Grain, filters: [Filter]) -> read Totals {
  require suffices(@details.grain, grain, filters)
  claim can_answer(result.grain, grain, filters)
  claim identical(result, @details) or any subtotal in @subtotals { identical(result, subtotal) }
  claim every subtotal in @subtotals {
    if can_answer(subtotal.grain, grain, filters) { result.rows.size <= subtotal.rows.size }
  }

  claim result.rows.size <= @details.rows.size
  claim every at, stored in @stored() {
    if identical(stored, result) {
      every earlier in @stored()[..at] {
        if can_answer(earlier.grain, grain, filters) { result.rows.size < earlier.rows.size }
      }
    }
  }

  claim never panics

  var best: Size? = none
  for index, subtotal in @subtotals {
    invariant every earlier in 0..index {
      if can_answer(@subtotals[earlier].grain, grain, filters) {
        best is some(at)
          and (@subtotals[at].rows.size, at) <= (@subtotals[earlier].rows.size, earlier)
      }
    }

    if not suffices(subtotal.grain, grain, filters) { continue }
    if best is some(at) and @subtotals[at].rows.size <= subtotal.rows.size { continue }
    best = index
  }

  prove every subtotal in @subtotals { subtotal.rows.size <= @details.rows.size } by {
    has_no_more_rows(subtotal, @details, @hierarchies)
  }

  if best is some(at) { @subtotals[at] } else { @details }
}

// Totals the entries that pass every filter, in the groups of a grain. Also returns the stored
// table that it read.
// allow(slow-guard): Its `require` only loops over the dimensions and the filters.
pub fn Cube.query(self, grain: Grain, filters: [Filter]) -> (Totals, read Totals) {
  require suffices(@details.grain, grain, filters)
  claim result.0.grain == grain and result.0.has_real_groups(@hierarchies)
  claim never panics
  claim summarizes(result.0, @details, @hierarchies, filters)
  claim has_occupied_groups(result.0, @details, @hierarchies, filters)
  claim identical(result.1, @source(grain, filters))

  // Any table that can answer gives the same totals, so only these say which one is scanned.
  claim Totals.add_all.calls.size == 1
  claim before Totals.add_all(finer: scanned) { identical(scanned, @source(grain, filters)) }

  source = @source(grain, filters)
  proof stands_in(source, @details, @hierarchies, grain, filters)
  var totals = Totals.new(grain, @measure_count())
  totals.add_all(@hierarchies, source, filters, :plus)
  proof rows_follow_entries(totals, @details, @hierarchies, filters)
  (totals, source)
}

// Starts to keep a subtotal. Returns false if a table of that grain is stored already.
// allow(slow-guard): Its `require` only loops over the dimensions.
pub fn Cube.keep(edit self, grain: Grain) -> Bool {
  require covers(@details.grain, grain)
  claim never panics
  claim identical(self, Cube { ..old self, subtotals: @subtotals })
  claim grain == @details.grain or any subtotal in @subtotals { subtotal.grain == grain }
  claim result == (grain != @details.grain and not (old self).kept().has(grain))
  claim @kept() == (old self).kept() + if result { [grain] } else { [] }

  if grain == @details.grain or @subtotals.any(subtotal => subtotal.grain == grain) { return false }
  (totals, _) = @query(grain, [])
  @subtotals.push(totals)
  true
}

// Stops keeping a subtotal. Returns false if there's none of that grain.
pub fn Cube.discard(edit self, grain: Grain) -> Bool {
  claim identical(self, Cube { ..old self, subtotals: @subtotals })
  claim result == (old @subtotals).any(subtotal => subtotal.grain == grain)
  claim @subtotals.size == old @subtotals.size - Int(result)
  claim @kept() == (old self).kept().filter(other => other != grain)
  claim never panics

  at = @subtotals.find_where(subtotal => subtotal.grain == grain) else return false
  _ = @subtotals.remove(at)
  true
}

// Gives a member a new parent. Its amounts are taken out of the subtotals above it, and put back
// once the hierarchy has changed.
pub fn Cube.move(edit self, level: Level, member: Id, parent: Id) {
  require level.depth > 1, @has(level, member), @has(level.above(), parent)
  claim never panics

  // The member has its new parent, and no entry or other parent changes. With the claim on Cube,
  // that says what every subtotal now holds.
  claim @hierarchies[level.dimension].parent_of(level.depth, member) == parent
  claim moves_only(old @hierarchies, @hierarchies, level, member)
  claim identical(@details, old @details)

  if @parent(level, member) == parent { return }
  filter = Filter { level, members: Set.of([member]) }
  moved = @amounts_to_shift(filter, member)
  prove every subtotal in @subtotals { holds_within(subtotal, 1) } by {
    summary_is_plausible(subtotal, @details, @hierarchies, [])
  }

  shift(edit @subtotals, @hierarchies, level, moved, :minus)
  spec between = @subtotals
  @hierarchies[level.dimension].set_parent(level.depth, member, parent)
  shift(edit @subtotals, @hierarchies, level, moved, :plus)

  prove every at, subtotal in @subtotals { summarizes(subtotal, @details, @hierarchies, []) } by {
    if is_above(subtotal.grain, level) {
      shifting_keeps_sums(
        (old @subtotals)[at],
        between[at],
        subtotal,
        moved,
        @details,
        old @hierarchies,
        @hierarchies,
        filter,
        member,
      )
    } else {
      moving_keeps_sums(subtotal, @details, old @hierarchies, @hierarchies, level, member, [])
    }
  }
}

// Totals what's beneath the member that a filter names, finely enough for each subtotal that its
// move changes.
fn Cube.amounts_to_shift(self, filter: Filter, member: Id) -> Totals {
  proved require reaches(@details.grain, filter.level),
    filter.level.depth > 0,
    filter.is_only(member)
  claim never panics
  claim result.has_real_groups(@hierarchies) and is_plausible(result)
  claim result.columns.size == @measure_count()
  claim every subtotal in @subtotals {
    if is_above(subtotal.grain, filter.level) {
      summarizes(result, @details, @hierarchies, [filter])
        and can_answer(result.grain, subtotal.grain, [filter])
    }
  }

  level = filter.level
  prove every subtotal in @subtotals { level.dimension < subtotal.grain.size }
  var needed = @grain_of([level])
  if not @subtotals.any(subtotal => is_above(subtotal.grain, level)) {
    return Totals.new(needed, @measure_count())
  }

  for index, subtotal in @subtotals {
    invariant covers(@details.grain, needed)
      and level.dimension < needed.size
      and needed[level.dimension] >= level.depth
    invariant every earlier in @subtotals[..index] {
      if is_above(earlier.grain, level) { covers(needed, earlier.grain) }
    }

    if is_above(subtotal.grain, level) { refine_to(edit needed, subtotal.grain) }
  }

  moved = @totals_beneath(needed, filter, member)
  proof {
    details_are_plausible(@details)
    summary_is_plausible(moved, @details, @hierarchies, [filter])
  }

  moved
}

// Gives what a query for one member would, from the same table. If the keys that the member could
// have there are far fewer than the table's rows, it looks those up instead of reading every row.
fn Cube.totals_beneath(self, grain: Grain, filter: Filter, member: Id) -> Totals {
  proved require suffices(@details.grain, grain, [filter]),
    filter.level.depth > 0,
    filter.is_only(member)
  claim result.grain == grain and result.has_real_groups(@hierarchies)
  claim summarizes(result, @details, @hierarchies, [filter])
  claim never panics

  source = @source(grain, [filter])
  most = source.rows.size / (rows_per_dimension * grain.size)
  keys = Keys.of_member(@hierarchies, source.grain, filter.level, member, most)
    else return @query(grain, [filter]).0

  proof stands_in(source, @details, @hierarchies, grain, [filter])
  totals = source.total_keys(@hierarchies, keys, grain)
  prove every key, _ in source.rows {
    keys.is_among_first(keys.count, key) == is_selected(@hierarchies, key, source.grain, [filter])
  }

  prove every group: List<Id>, part: Part {
    totals.held(group, part) == source.beneath(@hierarchies, grain, [filter], group, part)
  }

  proof groups_are_real(totals, @details, @hierarchies, [filter])
  totals
}

fn shift(
  edit subtotals: [Totals],
  hierarchies: [Hierarchy],
  level: Level,
  moved: Totals,
  sign: Sign,
) {
  proved require moved.has_real_groups(hierarchies), is_plausible(moved)
  proved require every subtotal in subtotals { holds_within(subtotal, 2) }
  claim every at, subtotal in subtotals {
    if holds_within((old subtotals)[at], 1) { holds_within(subtotal, 2) }
  }

  proved require every subtotal in subtotals {
    level.dimension < subtotal.grain.size
      and subtotal.columns.size == moved.columns.size
      and if is_above(subtotal.grain, level) { covers(moved.grain, subtotal.grain) }
  }

  claim never panics
  claim every at, subtotal in subtotals {
    if is_above((old subtotals)[at].grain, level) {
      subtotal.has_gained((old subtotals)[at], hierarchies, moved, [], sign)
    } else {
      identical(subtotal, (old subtotals)[at])
    }
  }

  for edit subtotal in subtotals {
    if is_above(subtotal.grain, level) { subtotal.add_all(hierarchies, moved, [], sign) }
  }
}

spec fn Cube.holds_another(self, key: [Id], measure: Measure) -> Bool {
  any other in 0..@measure_count() { other != measure and @details.amount(key, other) is not none }
}

pub spec fn Cube.has_room_to_scale(self, measure: Measure, fraction: Fraction) -> Bool {
  every key: List<Id> {
    if @details.amount(key, measure) is some(amount) { fraction.fits(amount) }
  }
}

// The root isn't counted, since it's on no level.
pub spec fn Cube.member_count(self, level: Level) -> Int {
  hierarchy = @hierarchies.get(level.dimension) else return 0
  if level.depth == 0 { 0 } else { hierarchy.parents_at(level.depth).size }
}

// The grains of the subtotals, in the order that they were kept.
pub spec fn Cube.kept(self) -> [Grain] { @subtotals.map(subtotal => subtotal.grain) }

pub spec fn Cube.stored(self) -> [Totals] { @subtotals + [@details] }
