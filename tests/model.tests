// A model of the map, written from the spec's words. It keeps no totals: it works each answer out
// from a list of the entries.

import subtotals { Dimension, Filter, Problem, StoredTable, Tally }

pub data Entry { key: List<Text>, amounts: Map<Text, Int> }

// What a row of an answer has to say.
pub data Group { labels: List<Text>, entries: Int, tallies: List<Tally> }

// Has the calls of a SubtotalMap, and refuses what a map should, with the same Problem.
pub data Model {
  dimensions: List<Dimension>,
  measures: List<Text> = ["amount"],
  // The keys of these two are a level and a member.
  members: Set<(Text, Text)> = Set(),
  parents: Map<(Text, Text), Text> = Map(),
  entries: List<Entry> = [],
  kept: List<List<Text>> = [],
}

pub fn Model.levels(self) -> List<Text> { @dimensions.flat_map(dimension => copy dimension.levels) }

pub fn Model.detailed(self) -> List<Text> {
  @dimensions.map(dimension => dimension.levels[dimension.levels.size - 1])
}

pub fn Model.dimension_of(self, level: Text) -> Int fails Problem {
  @dimensions.find_where(dimension => dimension.levels.has(level)) else fail :unknown_level(level)
}

// A level and those above it, from the coarsest down.
pub fn Model.levels_down_to(self, level: Text) -> List<Text> fails Problem {
  levels = @dimensions[@dimension_of(level)].levels
  copy levels[..=(levels.find(level) else panic("its dimension has it"))]
}

pub fn Model.level_above(self, level: Text) -> Text? fails Problem {
  levels = @levels_down_to(level)
  if levels.size > 1 { levels[levels.size - 2] } else { none }
}

// A member and those that it's under, from the coarsest down.
pub fn Model.path_to(self, level: Text, member: Text) -> List<Text> fails Problem {
  above = @level_above(level) else return [member]
  @path_to(above, @parents[(level, member)]) + [member]
}

fn Model.check_member(self, level: Text, member: Text) fails Problem {
  _ = @dimension_of(level)
  if not @members.has((level, member)) { fail :unknown_member(level, member) }
}

pub fn Model.add_members(edit self, name: Text, path: [Text]) fails Problem {
  dimension = @dimensions.first_where(each => each.name == name) else fail :unknown_dimension(name)
  levels = dimension.levels
  if path.size > levels.size { fail :path_too_long(name) }
  for at, member in path {
    if @parents.get((levels[at], member)) is some(parent) and parent != path[at - 1] {
      fail :has_other_parent(levels[at], member, parent)
    }
  }

  for at, member in path {
    @members.add((levels[at], member))
    if at > 0 { @parents[(levels[at], member)] = path[at - 1] }
  }
}

pub fn Model.members_of(self, level: Text) -> List<Text> fails Problem {
  _ = @dimension_of(level)
  @members.keys().filter(((of, _)) => of == level).map(((_, member)) => member)
}

pub fn Model.parent(self, level: Text, member: Text) -> Text? fails Problem {
  @check_member(level, member)
  @parents.get((level, member))
}

pub fn Model.move(edit self, level: Text, member: Text, to: Text) fails Problem {
  above = @level_above(level) else fail :no_level_above(level)
  @check_member(level, member)
  @check_member(above, to)
  @parents[(level, member)] = to
}

fn Model.held(self, key: List<Text>) -> Map<Text, Int> fails Problem {
  if key.size != @dimensions.size { fail :wrong_key_size(@dimensions.size, key.size) }
  for at, level in @detailed() { @check_member(level, key[at]) }
  @entries.first_where(entry => entry.key == key)?.amounts else Map()
}

fn Model.store(edit self, key: List<Text>, amounts: Map<Text, Int>) {
  @entries.retain(entry => entry.key != key)
  if not amounts.is_empty() { @entries.push(Entry { key, amounts }) }
}

fn Model.check_measures(self, measures: [Text]) fails Problem {
  if measures.is_empty() { fail :no_measures }
  for at, measure in measures {
    if not @measures.has(measure) { fail :unknown_measure(measure) }
    if measures[..at].has(measure) { fail :repeated_measure(measure) }
  }
}

pub fn Model.get_amounts(self, key: List<Text>) -> List<Int?> fails Problem {
  held = @held(key)
  @measures.map(measure => held.get(measure))
}

pub fn Model.set_amounts(edit self, key: List<Text>, amounts: [(Text, Int)]) fails Problem {
  var held = @held(key)
  @check_measures(amounts.map(((measure, _)) => measure))
  for (measure, amount) in amounts { held[measure] = amount }
  @store(key, held)
}

pub fn Model.add_amounts(edit self, key: List<Text>, amounts: [(Text, Int)]) fails Problem {
  var held = @held(key)
  @check_measures(amounts.map(((measure, _)) => measure))
  for (measure, amount) in amounts {
    sum = i128(held.get(measure) else 0) + amount
    held[measure] = Int.of(sum) else fail :measure_out_of_range(measure)
  }

  @store(key, held)
}

pub fn Model.clear_amounts(edit self, key: List<Text>, measures: [Text]) fails Problem {
  held = @held(key)
  @check_measures(measures)
  @store(key, held.filter((measure, _) => not measures.has(measure)))
}

pub fn Model.get(self, key: List<Text>) -> Int? fails Problem { @get_amounts(key)[0] }

pub fn Model.remove(edit self, key: List<Text>) -> Int? fails Problem {
  amount = @get(key)
  @store(key, Map())
  amount
}

pub fn Model.set(edit self, key: List<Text>, amount: Int) fails Problem {
  @set_amounts(key, [(@measures[0], amount)])
}

pub fn Model.add(edit self, key: List<Text>, amount: Int) fails Problem {
  @set(key, Int.of(i128(@get(key) else 0) + amount) else fail :amount_out_of_range)
}

pub fn Model.add_measure(edit self, measure: Text) fails Problem {
  if @measures.has(measure) { fail :measure_in_use(measure) }
  @measures.push(measure)
}

pub fn Model.drop_measure(edit self, measure: Text) fails Problem {
  at = @measures.find(measure) else fail :unknown_measure(measure)
  if at == 0 { fail :is_main_measure(measure) }
  for entry in copy @entries { @clear_amounts(entry.key, [measure]) }
  @measures.remove(at)
}

pub fn Model.scale(edit self, measure: Text, numerator: Int, denominator: Int) fails Problem {
  @check_measures([measure])
  if denominator <= 0 { fail :denominator_not_positive(denominator) }
  var scaled = copy @entries
  for edit entry in scaled {
    product = i128(entry.amounts.get(measure) else continue) * numerator
    whole = product.abs() / denominator
    nearest = if product.abs() % denominator * 2 >= denominator { whole + 1 } else { whole }
    amount = Int.of(nearest * product.sign()) else fail :measure_out_of_range(measure)
    entry.amounts[measure] = amount
  }

  @entries = scaled
}

// The finest of these levels in each dimension, which is what identifies a table.
fn Model.finest(self, levels: [Text]) -> List<Text> fails Problem {
  for level in levels { _ = @dimension_of(level) }
  @dimensions.filter_map(dimension => copy dimension.levels.last_where(level => levels.has(level)))
}

pub fn Model.stored(self) -> List<List<Text>> { @kept + [@detailed()] }

pub fn Model.keep(edit self, levels: [Text]) -> Bool fails Problem {
  is_new = not @stored().has(@finest(levels))
  if is_new { @kept.push(@finest(levels)) }
  is_new
}

pub fn Model.discard(edit self, levels: [Text]) -> Bool fails Problem {
  at = @kept.find(@finest(levels)) else return false
  _ = @kept.remove(at)
  true
}

fn Model.member_over(self, entry: Entry, level: Text) -> Text fails Problem {
  dimension = @dimension_of(level)
  @path_to(@detailed()[dimension], entry.key[dimension])[@levels_down_to(level).size - 1]
}

pub fn Model.rows(self, by: [Text], filters: [Filter]) -> List<Group> fails Problem {
  for level in by { _ = @dimension_of(level) }
  for filter in filters {
    _ = @dimension_of(filter.level)
    for member in filter.members { @check_member(filter.level, member) }
  }

  passing = @entries.filter(entry => {
    filters.all(filter => filter.members.has(@member_over(entry, filter.level)))
  })

  var rows = List<Group>()
  for labels, entries in passing.group_by(entry => by.map(level => @member_over(entry, level))) {
    tallies = @measures.map(measure => add_up(entries, measure))
    rows.push(Group { labels, entries: entries.size, tallies })
  }

  rows.sorted_by(row => row.labels)
}

fn add_up(entries: [Entry], measure: Text) -> Tally {
  amounts = entries.filter_map(entry => entry.amounts.get(measure))
  var sum: i128 = 0
  for amount in amounts { sum += amount }
  Tally { sum, count: amounts.size }
}

pub fn Model.tables(self) -> List<StoredTable> fails Problem {
  @stored().map(levels => StoredTable {
    levels,
    row_count: @rows(levels, []).size,
    is_detailed: levels == @detailed(),
  })
}

// Chooses among the tables, which the caller passes in because they're slow to work out.
pub fn Model.source(self, tables: [StoredTable], by: [Text], filters: [Filter]) -> StoredTable
    fails Problem {
  asked = copy by + filters.map(filter => filter.level)
  able = tables.filter(each => {
    asked.all(wanted => each.levels.any(level => @levels_down_to(level).has(wanted)))
  })

  able.sorted_by(each => each.row_count)[0]
}
