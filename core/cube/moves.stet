// Moving a member to a new parent, along with its amounts. To find those, it either scans a table
// as a query does, or looks the member's keys up in it (core/keys.stet).

part of cube

// Gives a member a new parent. Its amounts are taken out of the subtotals above it, and put back
// once the hierarchy has changed.
pub fn Cube.move(edit self, level: Level, member: Id, parent: Id) {
  require level.depth > 1, @has(level, member), @has(level.above(), parent)
  claim never panics

  // The member has its new parent, and no entry or other parent changes. With the claim on Cube,
  // that says what every subtotal now holds.
  claim @hierarchies[level.dimension].parent_of(level.depth, member) == parent
  claim moves_only(old @hierarchies, @hierarchies, level, member)
  claim identical(@details, old @details)

  if @parent(level, member) == parent { return }
  moved = @amounts_to_shift(level, member)
  prove every subtotal in @subtotals { holds_within(subtotal, 1) } by {
    summary_is_plausible(subtotal, @details, @hierarchies, [])
  }

  shift(edit @subtotals, @hierarchies, level, moved, :minus)
  spec between = @subtotals
  @hierarchies[level.dimension].set_parent(level.depth, member, parent)
  shift(edit @subtotals, @hierarchies, level, moved, :plus)

  prove every at, subtotal in @subtotals { summarizes(subtotal, @details, @hierarchies, []) } by {
    if is_above(subtotal.grain, level) {
      shifting_keeps_sums(
        (old @subtotals)[at],
        between[at],
        subtotal,
        moved,
        @details,
        old @hierarchies,
        @hierarchies,
        level,
        member,
      )
    } else {
      moving_keeps_sums(subtotal, @details, old @hierarchies, @hierarchies, level, member, [])
    }
  }
}

// Totals what's beneath a member, finely enough for each subtotal that its move changes.
fn Cube.amounts_to_shift(self, level: Level, member: Id) -> Totals {
  spec filter = Filter.only(level, member)
  proved require reaches(@details.grain, level), level.depth > 0
  claim never panics
  claim result.has_real_groups(@hierarchies) and is_plausible(result)
  claim result.columns.size == @measure_count()
  claim every subtotal in @subtotals {
    if is_above(subtotal.grain, level) {
      summarizes(result, @details, @hierarchies, [filter])
        and can_answer(result.grain, subtotal.grain, [filter])
    }
  }

  prove every subtotal in @subtotals { level.dimension < subtotal.grain.size }
  var needed = @grain_of([level])
  if not @subtotals.any(subtotal => is_above(subtotal.grain, level)) {
    return Totals.new(needed, @measure_count())
  }

  for index, subtotal in @subtotals {
    invariant covers(@details.grain, needed)
      and level.dimension < needed.size
      and needed[level.dimension] >= level.depth
    invariant every earlier in @subtotals[..index] {
      if is_above(earlier.grain, level) { covers(needed, earlier.grain) }
    }

    if is_above(subtotal.grain, level) { refine_to(edit needed, subtotal.grain) }
  }

  moved = @totals_beneath(needed, level, member)
  proof {
    details_are_plausible(@details)
    summary_is_plausible(moved, @details, @hierarchies, [filter])
  }

  moved
}

// For each dimension, looking up a key can take as long as a scan takes to pass this many rows.
const rows_per_dimension = 32

// Gives what a query for one member would, from the same table. If the keys that the member could
// have there are far fewer than the table's rows, it looks those up instead of reading every row.
fn Cube.totals_beneath(self, grain: Grain, level: Level, member: Id) -> Totals {
  proved require covers(@details.grain, grain), reaches(@details.grain, level), level.depth > 0
  claim result.grain == grain and result.has_real_groups(@hierarchies)
  claim summarizes(result, @details, @hierarchies, [Filter.only(level, member)])
  claim never panics

  filter = Filter.only(level, member)
  source = @source(grain, [filter])
  most = source.rows.size / (rows_per_dimension * grain.size)
  keys = Keys.of_member(@hierarchies, source.grain, level, member, most)
    else return @query(grain, [filter]).0

  proof stands_in(source, @details, @hierarchies, grain, [filter])
  totals = keys.total_rows(@hierarchies, source, grain)
  prove every key, _ in source.rows {
    keys.is_among_first(keys.count, key) == is_selected(@hierarchies, key, source.grain, [filter])
  }

  prove every group: List<Id>, part: Part {
    totals.held(group, part) == source.beneath(@hierarchies, grain, [filter], group, part)
  }

  proof groups_are_real(totals, @details, @hierarchies, [filter])
  totals
}

// Adds the moved amounts to each subtotal that groups above the level, or subtracts them.
fn shift(
  edit subtotals: [Totals],
  hierarchies: [Hierarchy],
  level: Level,
  moved: Totals,
  sign: Sign,
) {
  proved require moved.has_real_groups(hierarchies), is_plausible(moved)
  proved require every subtotal in subtotals { holds_within(subtotal, 2) }
  claim every at, subtotal in subtotals {
    if holds_within((old subtotals)[at], 1) { holds_within(subtotal, 2) }
  }

  proved require every subtotal in subtotals {
    level.dimension < subtotal.grain.size
      and subtotal.columns.size == moved.columns.size
      and if is_above(subtotal.grain, level) { covers(moved.grain, subtotal.grain) }
  }

  claim never panics
  claim every at, subtotal in subtotals {
    if is_above((old subtotals)[at].grain, level) {
      subtotal.has_gained((old subtotals)[at], hierarchies, moved, [], sign)
    } else {
      identical(subtotal, (old subtotals)[at])
    }
  }

  for edit subtotal in subtotals {
    if is_above(subtotal.grain, level) { subtotal.add_all(hierarchies, moved, [], sign) }
  }
}
