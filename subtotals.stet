// A map keyed by several hierarchical dimensions, which keeps chosen subtotals up to date and
// answers each query from the smallest table that can.

pub module

import ./answer
import ./catalog { Catalog }
import ./core/cube { Cube }
import ./core/grain { Grain, Level, is_key, reaches }
import ./core/hierarchy { Id, root }
import ./core/totals { Totals }
import ./problem

pub type Answer = answer.Answer
pub type Dimension = catalog.Dimension
pub type Problem = problem.Problem
pub type Row = answer.Row
pub type StoredTable = answer.StoredTable

// Passes the entries that are beneath any of these members. With no members, it passes none.
pub data Filter { level: Text, members: List<Text> }

// A call that fails leaves the map as it was.
pub type SubtotalMap { names: Catalog, cube: Cube }
  // The names and the numbers stay in step: they have the same levels, and as many members on each.
  claim @cube.details.grain.size == @names.dimensions.size
  claim every index, dimension in @names.dimensions {
    @cube.details.grain[index] == dimension.levels.size
  }
  claim every level: Level { @names.member_count(level) == @cube.member_count(level) }

// Makes an empty map. Other calls name a level without its dimension, so no two levels may have the
// same name.
pub fn SubtotalMap.new(dimensions: [Dimension]) -> SubtotalMap fails Problem {
  names = Catalog.new(dimensions)
  SubtotalMap { cube: Cube.new(names.level_counts()), names }
}

// Declares each member of a path, such as ["France", "North", "Lille"], that isn't declared yet. A
// path starts at the coarsest level, and may stop at any. It never moves a member.
pub fn SubtotalMap.add_members(edit self, dimension: Str, path: [Str]) fails Problem {
  claim if fails { identical(self, old self) }

  levels = @names.levels_of_path(dimension, path)
  for at in 1..path.size {
    member = @names.find_member(levels[at], path[at]) else continue
    parent = @parent_name(levels[at], member)
    if parent != path[at - 1] {
      fail Problem.has_other_parent(@names.level_name(levels[at]), path[at], parent)
    }
  }

  var parent = root
  for at, level in levels { parent = @declare(level, path[at], parent) }
}

// Returns a member's id, and first adds it under this parent if it's new.
fn SubtotalMap.declare(edit self, level: Level, name: Str, parent: Id) -> Id {
  proved require @names.has_level(level)
  claim @names.dimensions == old @names.dimensions

  if @names.add_member(level, name) { @cube.add_member(level, parent) }
  @names.find_member(level, name) else panic("the member was just added")
}

// Lists a level's members, in the order that they were declared.
pub fn SubtotalMap.members(self, level: Str) -> List<Text> fails Problem {
  @names.members_of(@names.level(level)).keys()
}

// Returns the member that this one is under, or none on a dimension's coarsest level.
pub fn SubtotalMap.parent(self, level: Str, member: Str) -> Str? fails Problem {
  found = @names.level(level)
  id = @names.member(found, member)
  if found.depth == 1 { none } else { @parent_name(found, id) }
}

// Puts a member under another member of the level above. Everything that's beneath it goes along,
// and so do all their amounts.
pub fn SubtotalMap.move(edit self, level: Str, member: Str, to: Str) fails Problem {
  claim if fails { identical(self, old self) }

  found = @names.level(level)
  id = @names.member(found, member)
  if found.depth == 1 { fail Problem.no_level_above(level) }
  @cube.move(found, id, @names.member(found.above(), to))
}

fn SubtotalMap.parent_name(self, level: Level, member: Id) -> Str {
  @names.member_name(level.above(), @cube.parent(level, member))
}

pub fn SubtotalMap.entry_count(self) -> Size { @cube.entry_count() }

// Returns the amount under a key, if it has an entry. A key names a member of each dimension's
// finest level, in the order that the dimensions were declared, as in ["Lille", "Jan 1"].
pub fn SubtotalMap.get(self, key: [Str]) -> Int? fails Problem { @cube.get(@names.key(key)) }

// Stores an amount under a key, in place of any that's there. An amount of 0 is an entry too.
pub fn SubtotalMap.set(edit self, key: [Str], amount: Int) fails Problem {
  claim if fails { identical(self, old self) }

  @cube.put(@names.key(key), amount)
}

// Adds to the amount under a key. A key that has no entry gets one.
pub fn SubtotalMap.add(edit self, key: [Str], amount: Int) fails Problem {
  claim if fails { identical(self, old self) }

  ids = @names.key(key)
  sum = (@cube.get(ids) else 0).checked_add(amount) else fail Problem.amount_out_of_range
  @cube.put(ids, sum)
}

// Removes a key's entry and returns its amount, or returns none if it had no entry.
pub fn SubtotalMap.remove(edit self, key: [Str]) -> ignorable Int? fails Problem {
  claim if fails { identical(self, old self) }

  ids = @names.key(key)
  amount = try @cube.get(ids)
  @cube.put(ids, none)
  amount
}

// Starts to keep the subtotals for a combination of levels, such as ["country", "month"]. Any other
// dimension is totaled as a whole. Returns false if that table is stored already.
pub fn SubtotalMap.keep(edit self, levels: [Str]) -> ignorable Bool fails Problem {
  claim if fails { identical(self, old self) }

  @cube.keep(@grain_of(levels))
}

// Stops keeping the subtotals for a combination of levels. Returns false if they weren't kept. The
// detailed entries are never discarded.
pub fn SubtotalMap.discard(edit self, levels: [Str]) -> ignorable Bool fails Problem {
  claim if fails { identical(self, old self) }

  @cube.discard(@grain_of(levels))
}

// Lists the subtotals in the order that they were kept, and then the detailed entries.
pub fn SubtotalMap.tables(self) -> List<StoredTable> {
  @cube.subtotals.map(subtotal => @describe(subtotal)) + [@describe(@cube.details)]
}

// Totals the entries that pass every filter, in a group for each combination of the members of the
// levels `by`. With no levels, they're all in one group.
pub fn SubtotalMap.query(self, by: [Str], filters: [Filter] = []) -> Answer fails Problem {
  levels = by.map(name => @names.level(name))
  (totals, source) = @cube.query(@cube.grain_of(levels), filters.map(filter => @numbered(filter)))
  rows = totals.rows.map((group, total) => Row {
    labels: levels.map(level => @label(group, totals.grain, level)),
    sum: total.sum,
    entries: total.entries,
  })

  Answer.new(rows, @describe(source))
}

fn SubtotalMap.grain_of(self, levels: [Str]) -> Grain {
  @cube.grain_of(levels.map(name => @names.level(name)))
}

fn SubtotalMap.label(self, group: [Id], group_grain: Grain, level: Level) -> Text {
  proved require is_key(@cube.hierarchies, group, group_grain), reaches(group_grain, level)

  @names.member_name(level, @cube.member_at(group, group_grain, level))
}

fn SubtotalMap.describe(self, stored: Totals) -> StoredTable {
  var levels = List<Text>()
  for dimension, depth in stored.grain {
    if depth > 0 { levels.push(@names.level_name(Level { dimension, depth })) }
  }

  is_detailed = stored.grain == @cube.details.grain
  StoredTable { levels, row_count: stored.rows.size, is_detailed }
}

fn SubtotalMap.numbered(self, filter: Filter) -> grain.Filter {
  level = @names.level(filter.level)
  grain.Filter { level, members: Set.of(filter.members.map(name => @names.member(level, name))) }
}
