// All that a map holds, apart from its names.

import ./grain { Filter, Grain, Level, covers, is_above, lift, member_at, refine, refine_to }
import ./hierarchy { Hierarchy, Id }
import ./totals { Sign, Total, Totals, nothing }

pub type Cube {
  hierarchies: List<Hierarchy>,
  pub readonly details: Totals,
  pub readonly subtotals: List<Totals>,
}

// Makes an empty cube, given the number of levels in each dimension.
pub fn Cube.new(level_counts: [Size]) -> Cube {
  hierarchies = level_counts.map(count => Hierarchy.new(count))
  Cube { hierarchies, details: Totals.new(copy level_counts), subtotals: [] }
}

pub fn Cube.parent(self, level: Level, member: Id) -> Id {
  @hierarchies[level.dimension].parent(level.depth, member)
}

// Adds a member, whose id is the next one on its level.
pub fn Cube.add_member(edit self, level: Level, parent: Id) {
  @hierarchies[level.dimension].add(level.depth, parent)
}

pub fn Cube.entry_count(self) -> Size { @details.rows.size }

pub fn Cube.get(self, key: [Id]) -> Int? {
  total = try @details.rows.get(key)
  Int(total.sum)
}

// Stores an amount under a key, or removes the key's entry if the amount is none.
pub fn Cube.put(edit self, key: [Id], amount: Int?) {
  wanted = if amount is some(sum) { Total { sum, entries: 1 } } else { nothing }
  change = wanted.plus(@details.of(key).negated())
  var group = List<Id>()
  for edit subtotal in @subtotals {
    lift(@hierarchies, key, @details.grain, subtotal.grain, edit group)
    subtotal.add(group, change)
  }

  @details.add(key, change)
}

// Returns the coarsest grain that tells apart the members of each of these levels.
pub fn Cube.grain_of(self, levels: [Level]) -> Grain {
  var grain: Grain = List.filled(@hierarchies.size, 0)
  for level in levels { refine(edit grain, level) }
  grain
}

pub fn Cube.member_at(self, group: [Id], grain: Grain, level: Level) -> Id {
  member_at(@hierarchies, group, grain, level)
}

// Returns the stored table with the fewest rows that can answer a query. No subtotal has more rows
// than the details, and of equal subtotals the first is chosen.
pub fn Cube.source(self, grain: Grain, filters: [Filter]) -> read Totals {
  var needed = copy grain
  for filter in filters { refine(edit needed, filter.level) }
  var best: Size? = none
  for index, subtotal in @subtotals {
    if not covers(subtotal.grain, needed) { continue }
    if best is some(at) and @subtotals[at].rows.size <= subtotal.rows.size { continue }
    best = index
  }

  if best is some(at) { @subtotals[at] } else { @details }
}

// Totals the entries that pass every filter, in the groups of a grain. Also returns the stored
// table that it read.
pub fn Cube.query(self, grain: Grain, filters: [Filter]) -> (Totals, read Totals) {
  source = @source(grain, filters)
  var totals = Totals.new(grain)
  totals.add_all(@hierarchies, source, filters, :plus)
  (totals, source)
}

// Starts to keep a subtotal. Returns false if a table of that grain is stored already.
pub fn Cube.keep(edit self, grain: Grain) -> Bool {
  if grain == @details.grain or @subtotals.any(subtotal => subtotal.grain == grain) { return false }
  (totals, _) = @query(grain, [])
  @subtotals.push(totals)
  true
}

// Stops keeping a subtotal. Returns false if there's none of that grain.
pub fn Cube.discard(edit self, grain: Grain) -> Bool {
  at = @subtotals.find_where(subtotal => subtotal.grain == grain) else return false
  _ = @subtotals.remove(at)
  true
}

// Gives a member a new parent. Its amounts are taken out of the subtotals above it, and put back
// once the hierarchy has changed.
pub fn Cube.move(edit self, level: Level, member: Id, parent: Id) {
  if @parent(level, member) == parent { return }
  moved = @amounts_to_shift(level, member)
  shift(edit @subtotals, @hierarchies, level, moved, :minus)
  @hierarchies[level.dimension].set_parent(level.depth, member, parent)
  shift(edit @subtotals, @hierarchies, level, moved, :plus)
}

// Totals what's beneath a member, finely enough for each subtotal that its move changes. This is a
// query like any other, so it only reads the details if no subtotal will do.
fn Cube.amounts_to_shift(self, level: Level, member: Id) -> Totals {
  var needed = @grain_of([level])
  if not @subtotals.any(subtotal => is_above(subtotal.grain, level)) { return Totals.new(needed) }
  for subtotal in @subtotals {
    if is_above(subtotal.grain, level) { refine_to(edit needed, subtotal.grain) }
  }

  (moved, _) = @query(needed, [Filter { level, members: Set.of([member]) }])
  moved
}

fn shift(
  edit subtotals: [Totals],
  hierarchies: [Hierarchy],
  level: Level,
  moved: Totals,
  sign: Sign,
) {
  for edit subtotal in subtotals {
    if is_above(subtotal.grain, level) { subtotal.add_all(hierarchies, moved, [], sign) }
  }
}
