// A map keyed by several hierarchical dimensions, which keeps chosen subtotals up to date and
// answers each query from the smallest table that can.
//
// This file has the public calls. arguments.stet turns the names that they're given into numbers,
// core/cube.stet works on those, and answering.stet turns its totals back into names. The words
// that the claims use are in meaning.stet and refusals.stet.

pub module

part arguments, answering, editing, meaning, refusals, proofs/queries

import ./answer
import ./catalog { Catalog, are_valid, blames_dimensions, name_in }
import ./core/cube { Cube }
import ./core/fraction { Fraction }
import ./core/grouping {
  Grain, Level, covers, falls_in, is_key, is_selected, lifted, member_over, reaches,
}
import ./core/hierarchy { Id, climbs_in_stages, root }
import ./core/summary { has_occupied_groups, moves_only, summarizes }
import ./core/totals { Measure, Totals }
import ./measures { Measures, are_distinct_measures, blames_list, main_measure }
import ./problem

pub type Answer = answer.Answer
pub type Dimension = catalog.Dimension
pub type Problem = problem.Problem
pub type Row = answer.Row
pub type StoredTable = answer.StoredTable
pub type Tally = totals.Tally

// Passes the entries that are beneath any of these members. With no members, it passes none.
pub data Filter { level: Text, members: List<Text> }

pub type SubtotalMap { names: Catalog, measure_names: Measures, cube: Cube }
  // The names and the numbers stay in step: they have the same levels, as many members on each, and
  // as many measures.
  claim @cube.details.grain.size == @names.dimensions.size
  claim every index, dimension in @names.dimensions {
    @cube.details.grain[index] == dimension.levels.size
  }
  claim every level: Level { @names.member_count(level) == @cube.member_count(level) }
  claim @cube.measure_count() == @measure_names.names.size

  // A call that's refused changes nothing, and each of the others changes only its own part.
  claim every pub method {
    if fails { identical(self, old self) }
  }
  claim every pub method { @names.dimensions == old @names.dimensions }
  claim every pub method except [add_measure, drop_measure] {
    identical(@measure_names, old @measure_names)
  }
  claim every pub method except [add_members] { identical(@names, old @names) }
  claim every pub method except [add_members, move] {
    identical(@cube.hierarchies, old @cube.hierarchies)
  }
  claim every pub method except [
    set,
    add,
    remove,
    set_amounts,
    add_amounts,
    clear_amounts,
    add_measure,
    drop_measure,
    scale,
  ] { identical(@cube.details, old @cube.details) }
  claim every pub method except [keep, discard] { @cube.kept() == (old @cube).kept() }

  // Of the calls that change the map, only these two scan a table to add up all its measures.
  claim every pub method except [keep, move] { Totals.add_all never called }

// Makes an empty map. Other calls name a level without its dimension, so no two levels may have the
// same name. The first measure is the main one, which plain amounts and sums belong to.
pub fn SubtotalMap.new(dimensions: [Dimension], measures: [Str] = ["amount"]) -> SubtotalMap
    fails Problem {
  claim succeeds == (are_valid(dimensions) and are_distinct_measures(measures))
  claim if fails problem {
    if are_valid(dimensions) {
      blames_list(problem, measures)
    } else {
      blames_dimensions(problem, dimensions)
    }
  }

  claim if succeeds {
    result.names.dimensions == dimensions
      and result.measure_names.are(measures)
      and result.entry_count() == 0
      and result.cube.kept().is_empty()
      and every level: Level { result.names.member_count(level) == 0 }
  }

  claim never panics
  claim terminates

  names = Catalog.new(dimensions)
  measure_names = Measures.new(measures)
  SubtotalMap { cube: Cube.new(names.level_counts(), measures.size), names, measure_names }
}

// Lists the measures, in the order that they were declared.
pub fn SubtotalMap.measures(self) -> List<Text> {
  claim result.size == @measure_names.names.size
  claim every at, name in result { @measure_names.names.position(name) == at }
  claim never panics
  claim terminates

  @measure_names.names.keys()
}

// Adds a last measure, which has no amounts.
pub fn SubtotalMap.add_measure(edit self, name: Str) fails Problem {
  claim succeeds == not (old @measure_names).names.has(name)
  claim if fails problem { problem is :measure_in_use(used) and used == name }
  claim if succeeds {
    @measures() == (old self).measures() + [name] and @has_no_amounts(name)
  }

  claim @differs_only_in(old self, [])
  claim never panics
  claim terminates

  @measure_names.add(name)
  @cube.add_measure()
}

// Drops any measure but the main one, with all its amounts. Entries that held nothing else go too.
pub fn SubtotalMap.drop_measure(edit self, name: Str) fails Problem {
  spec position = (old @measure_names).names.position(name)
  claim succeeds == (position is some(at) and at != main_measure)
  claim if fails problem { @measure_names.blames_drop(problem, name) }
  claim if succeeds and position is some(at) { @measures() == (old self).measures().without(at) }
  claim @differs_only_in(old self, [name])
  claim never panics
  claim terminates

  @cube.drop_measure(@measure_names.drop(name))
}

// Multiplies each amount of a measure by a fraction, and rounds it to the nearest whole number. A
// half rounds away from zero. Sums then add up the rounded amounts, so one may differ from the old
// sum times the fraction.
pub fn SubtotalMap.scale(edit self, measure: Str, numerator: Int, denominator: Int) fails Problem {
  claim succeeds
    == (@measure_names.names.has(measure)
      and denominator > 0
      and (old self).has_room_to_scale(measure, Fraction { numerator, denominator }))
  claim if fails problem { @blames_scale(problem, measure, denominator) }
  claim if succeeds {
    @has_scaled(old self, measure, Fraction { numerator, denominator })
  }

  claim @differs_only_in(old self, [measure])
  claim identical(@cube.details.rows, old @cube.details.rows)
  claim if numerator == denominator { identical(self, old self) }
  claim never panics
  claim terminates

  found = @measure_names.find(measure)
  if denominator <= 0 { fail Problem.denominator_not_positive(denominator) }
  fraction = Fraction { numerator, denominator }
  if not @cube.scale(found, fraction) { fail Problem.measure_out_of_range(measure) }
}

// Declares each member of a path, such as ["France", "North", "Lille"], that isn't declared yet. A
// path starts at the coarsest level, and may stop at any. It never moves a member.
pub fn SubtotalMap.add_members(edit self, dimension: Str, path: [Str]) fails Problem {
  claim succeeds == any index, each in @names.dimensions {
    each.name == dimension and (old self).has_room_for(index, path)
  }

  claim every index, each in @names.dimensions {
    if succeeds and each.name == dimension {
      @has_path(index, path) and @has_only_gained(old self, index, path)
    }
  }

  claim if fails problem { @blames_path(problem, dimension, path) }
  claim @keeps_members(old self)
  claim never panics
  claim terminates

  levels = @names.levels_of_path(dimension, path)
  spec index = Size(@names.dimensions.find_where(each => each.name == dimension) else 0)
  for at in 1..path.size {
    invariant @has_room_for(index, path[..min(at, path.size)])

    member = @names.find_member(levels[at], path[at]) else continue
    parent = @parent_name(levels[at], member)
    if parent != path[at - 1] {
      fail Problem.has_other_parent(@names.level_name(levels[at]), path[at], parent)
    }
  }

  var parent = root
  for at, level in levels {
    invariant @keeps_members(old self)
    invariant @has_path(index, path[..at])
    invariant @has_only_gained(old self, index, path[..at])
    invariant if at == 0 {
      parent == root
    } else {
      parent == @names.id_of(levels[at - 1], path[at - 1])
    }

    parent = @declare(level, path[at], parent)
  }
}

// Returns a member's id, and first adds it under this parent if it's new.
fn SubtotalMap.declare(edit self, level: Level, name: Str, parent: Id) -> Id {
  proved require @names.has_level(level)
  proved require if level.depth == 1 {
    parent == root
  } else {
    parent < @names.member_count(level.above())
  }

  claim @names.dimensions == old @names.dimensions
  claim identical(@measure_names, old @measure_names)
  claim identical(@cube.details, old @cube.details) and @cube.kept() == (old @cube).kept()
  claim result == @names.id_of(level, name)
  claim (old self).has_member(level, name) or @parent_id(level, result) == parent
  claim @keeps_members(old self)
  claim every other: Level, member: Text {
    if @has_member(other, member) {
      (old self).has_member(other, member) or (other == level and member == name)
    }
  }

  claim never panics

  if @names.add_member(level, name) { @cube.add_member(level, parent) }
  @names.find_member(level, name) else panic("the member was just added")
}

// Lists a level's members, in the order that they were declared.
pub fn SubtotalMap.members(self, level: Str) -> List<Text> fails Problem {
  claim succeeds == (@names.level_named(level) is not none)
  claim if fails problem { @names.blames_level(problem, level) }
  claim if succeeds and @names.level_named(level) is some(named) {
    result.size == @names.member_count(named)
      and every id, name in result { @names.id_of(named, name) == id }
  }

  claim never panics
  claim terminates

  @names.members_of(@names.level(level)).keys()
}

// Returns the member that this one is under, or none on a dimension's coarsest level.
pub fn SubtotalMap.parent(self, level: Str, member: Str) -> Str? fails Problem {
  claim succeeds == (@names.level_named(level) is some(named) and @has_member(named, member))
  claim if succeeds and @names.level_named(level) is some(named) {
    if result is some(parent) { @is_under(named, member, parent) } else { named.depth == 1 }
  }

  claim if fails problem {
    if @names.level_named(level) is some(named) {
      @names.blames_member(problem, named, member)
    } else {
      @names.blames_level(problem, level)
    }
  }

  claim never panics
  claim terminates

  found = @names.level(level)
  id = @names.member(found, member)
  if found.depth == 1 { none } else { @parent_name(found, id) }
}

// Puts a member under another member of the level above. Everything that's beneath it goes along,
// and so do all their amounts.
pub fn SubtotalMap.move(edit self, level: Str, member: Str, to: Str) fails Problem {
  claim succeeds
    == (@names.level_named(level) is some(named)
      and named.depth > 1
      and @has_member(named, member)
      and @has_member(named.above(), to))
  claim if succeeds { @parent(level, member) == to }
  claim if succeeds
      and @names.level_named(level) is some(named)
      and @names.id_of(named, member) is some(moved) {
    moves_only(old @cube.hierarchies, @cube.hierarchies, named, Id(moved))
  }

  claim if fails problem {
    if @names.level_named(level) is some(named) {
      if named.depth == 1 {
        problem is :no_level_above(name) and name == level
      } else if @has_member(named, member) {
        @names.blames_member(problem, named.above(), to)
      } else {
        @names.blames_member(problem, named, member)
      }
    } else {
      @names.blames_level(problem, level)
    }
  }

  claim never panics
  claim terminates

  found = @names.level(level)
  if found.depth == 1 { fail Problem.no_level_above(level) }
  id = @names.member(found, member)
  @cube.move(found, id, @names.member(found.above(), to))
}

fn SubtotalMap.parent_name(self, level: Level, member: Id) -> Str {
  proved require level.depth > 1, member < @names.member_count(level)
  claim @names.id_of(level.above(), result) == @parent_id(level, member)
  claim never panics

  @names.member_name(level.above(), @cube.parent(level, member))
}

pub fn SubtotalMap.entry_count(self) -> Size {
  claim result == @cube.details.rows.size
  claim never panics
  claim terminates

  @cube.entry_count()
}

// Returns the main amount under a key, if it has one. A key names a member of each dimension's
// finest level, in the order that the dimensions were declared, as in ["Lille", "Jan 1"].
pub fn SubtotalMap.get(self, key: [Str]) -> Int? fails Problem {
  claim succeeds == @names.knows_key(key)
  claim if fails problem { @names.blames_key(problem, key) }
  claim if succeeds { @has_amount(key, @main_name(), result) }
  claim never panics
  claim terminates

  @cube.get(@ids_of(key), main_measure)
}

// Stores the main amount under a key, in place of any that's there. An amount of 0 isn't missing.
pub fn SubtotalMap.set(edit self, key: [Str], amount: Int) fails Problem {
  claim succeeds == @names.knows_key(key)
  claim if fails problem { @names.blames_key(problem, key) }
  claim if succeeds { @get(key) == amount }
  claim @differs_only_at(old self, key) and @differs_only_in(old self, [@main_name()])
  claim never panics
  claim terminates

  @edit_entry(@ids_of(key), [main_measure], :set([(unnamed, amount)]))
}

// Adds to the main amount under a key, which starts from zero if it's missing.
pub fn SubtotalMap.add(edit self, key: [Str], amount: Int) fails Problem {
  spec exact = ((old self).get(key) else 0) + amount
  claim succeeds == (@names.knows_key(key) and Int.min_value() <= exact <= Int.max_value())
  claim if fails problem {
    if @names.knows_key(key) {
      problem is :amount_out_of_range
    } else {
      @names.blames_key(problem, key)
    }
  }

  claim if succeeds { @get(key) == exact }
  claim @differs_only_at(old self, key) and @differs_only_in(old self, [@main_name()])
  claim never panics
  claim terminates

  ids = @ids_of(key)
  @edit_entry(ids, [main_measure], :add([(unnamed, amount)])) catch _ {
    fail Problem.amount_out_of_range
  }
}

// Removes a key's whole entry. Returns its main amount, or none if that was missing.
pub fn SubtotalMap.remove(edit self, key: [Str]) -> ignorable Int? fails Problem {
  claim succeeds == @names.knows_key(key)
  claim if fails problem { @names.blames_key(problem, key) }
  claim if succeeds { result == (old self).get(key) and @has_no_entry(key) }
  claim @differs_only_at(old self, key)
  claim never panics
  claim terminates

  ids = @ids_of(key)
  amount = @cube.get(ids, main_measure)
  @cube.put(ids, List<Int?>.filled(@cube.measure_count(), none))
  amount
}

// Returns a key's amount of each measure, in the order of `measures()`. A missing one is none.
pub fn SubtotalMap.get_amounts(self, key: [Str]) -> List<Int?> fails Problem {
  claim succeeds == @names.knows_key(key)
  claim if fails problem { @names.blames_key(problem, key) }
  claim if succeeds {
    result.size == @measure_names.names.size
      and every at, amount in result { @has_amount(key, @measure_names.names.key_at(at), amount) }
  }

  claim never panics
  claim terminates

  @cube.amounts(@ids_of(key))
}

// Stores amounts such as [("revenue", 120), ("units", 3)] under a key, and leaves its other
// measures alone.
pub fn SubtotalMap.set_amounts(edit self, key: [Str], amounts: [(Str, Int)]) fails Problem {
  spec named = amounts.map(each => each.0)
  claim succeeds == @can_edit(key, named)
  claim if fails problem { @blames_edit(problem, key, named) }
  claim if succeeds {
    every (name, amount) in amounts { @has_amount(key, name, amount) }
  }

  claim @differs_only_at(old self, key) and @differs_only_in(old self, named)
  claim never panics
  claim terminates

  ids = @ids_of(key)
  measures = @measure_names.find_all(amounts.map(each => each.0))
  @edit_entry(ids, measures, :set(amounts))
}

// Adds to some of a key's amounts. One that's missing starts from zero.
pub fn SubtotalMap.add_amounts(edit self, key: [Str], amounts: [(Str, Int)]) fails Problem {
  spec named = amounts.map(each => each.0)
  claim succeeds
    == (@can_edit(key, named)
      and every (name, amount) in amounts { (old self).has_room_to_add(key, name, amount) })
  claim if fails problem {
    if @can_edit(key, named) {
      @blames_range(problem, key, amounts)
    } else {
      @blames_edit(problem, key, named)
    }
  }

  claim if succeeds {
    every (name, amount) in amounts { @has_added(old self, key, name, amount) }
  }

  claim @differs_only_at(old self, key) and @differs_only_in(old self, named)
  claim never panics
  claim terminates

  ids = @ids_of(key)
  measures = @measure_names.find_all(amounts.map(each => each.0))
  @edit_entry(ids, measures, :add(amounts))
}

// Makes some of a key's amounts missing, if they aren't already. Its entry goes with its last one.
pub fn SubtotalMap.clear_amounts(edit self, key: [Str], measures: [Str]) fails Problem {
  claim succeeds == @can_edit(key, measures)
  claim if fails problem { @blames_edit(problem, key, measures) }
  claim if succeeds {
    every name in measures { @has_amount(key, name, none) }
  }

  claim @differs_only_at(old self, key) and @differs_only_in(old self, measures)
  claim never panics
  claim terminates

  @edit_entry(@ids_of(key), @measure_names.find_all(measures), :clear)
}

// Starts to keep the subtotals for a combination of levels, such as ["country", "month"]. Any other
// dimension is totaled as a whole. Returns false if that table is stored already.
pub fn SubtotalMap.keep(edit self, levels: [Str]) -> ignorable Bool fails Problem {
  spec kept = (old @cube).kept()
  claim succeeds == @knows_levels(levels)
  claim if fails problem { @blames_levels(problem, levels) }
  claim if succeeds and (old self).grain_of(levels) returns grain {
    result == (grain != @cube.details.grain and not kept.has(grain))
      and @cube.kept() == kept + if result { [grain] } else { [] }
  }

  // It scans no table but the one that a query by these levels would.
  claim Totals.add_all.calls.size <= 1
  claim before Totals.add_all(finer: scanned) { (old self).is_best(scanned, levels, []) }
  claim never panics
  claim terminates

  wanted = @grain_of(levels)
  proof source_is_best(self, wanted, levels, [], [])
  @cube.keep(wanted)
}

// Stops keeping the subtotals for a combination of levels. Returns false if they weren't kept. The
// detailed entries are never discarded.
pub fn SubtotalMap.discard(edit self, levels: [Str]) -> ignorable Bool fails Problem {
  spec kept = (old @cube).kept()
  claim succeeds == @knows_levels(levels)
  claim if fails problem { @blames_levels(problem, levels) }
  claim if succeeds and (old self).grain_of(levels) returns grain {
    result == kept.has(grain) and @cube.kept() == kept.filter(other => other != grain)
  }

  claim never panics
  claim terminates

  @cube.discard(@grain_of(levels))
}

// Lists the subtotals in the order that they were kept, and then the detailed entries.
pub fn SubtotalMap.tables(self) -> List<StoredTable> {
  claim result.size == @cube.stored().size
    and every at, stored in @cube.stored() { @describes(result[at], stored) }
  claim never panics
  claim terminates

  @cube.subtotals.map(subtotal => @describe(subtotal)) + [@describe(@cube.details)]
}

// Totals the entries that pass every filter, in a group for each combination of the members of the
// levels `by`. With no levels, they're all in one group.
pub fn SubtotalMap.query(self, by: [Str], filters: [Filter] = []) -> Answer fails Problem {
  claim succeeds == (@knows_levels(by) and every filter in filters { @knows_filter(filter) })
  claim if succeeds {
    @answers(result.rows, by, filters) and result.measures == @measures()
  }

  claim if fails problem {
    if @knows_levels(by) {
      any filter in filters { @blames_filter(problem, filter) }
    } else {
      @blames_levels(problem, by)
    }
  }

  // It scans one table, which is the best one, and the one that it names.
  claim Totals.add_all.calls.size <= 1
  claim before Totals.add_all(finer: scanned) { @is_best(scanned, by, filters) }
  claim if succeeds {
    any stored in @cube.stored() {
      @is_best(stored, by, filters) and @describes(result.source, stored)
    }
  }

  claim never panics
  claim terminates

  wanted = @grain_of(by)
  numbered = filters.map(filter => @numbered(filter))
  proof source_is_best(self, wanted, by, filters, numbered)
  (totals, source) = @totals_of(wanted, numbered)
  rows = @rows_of(totals, by.map(name => @names.level(name)))
  proof rows_answer(self, rows, totals, by, filters, numbered)
  proof rows_are_distinct(self, rows, totals, by)
  Answer.new(rows, @describe(source), @measures())
}
