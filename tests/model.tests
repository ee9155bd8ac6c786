// Runs generated steps on a map and on a model, which is written from the spec's words. The model
// keeps no totals: it works each answer out from a list of the entries.

import random
import subtotals { Dimension, Filter, Row, StoredTable, SubtotalMap }

// With few names, steps often meet. Every level uses the same ones, so a mix-up of levels shows.
type Name = a | b | c

table Level | dimension: Int | depth: Int {
  country   | 0              | 1
  region    | 0              | 2
  shop      | 0              | 3
  month     | 1              | 1
  day       | 1              | 2
  product   | 2              | 1
}

const dimension_names: List<Text> = ["place", "time", "goods"]
const detailed: List<Level> = [:shop, :day, :product]

// Small amounts often cancel out, and extreme ones overflow.
table Amount | value: Int {
  zero       | 0
  one        | 1
  minus_one  | -1
  seven      | 7
  highest    | Int.max_value()
  lowest     | Int.min_value()
}

data Entry { key: [Name; 3], amount: Int }
data Condition { level: Level, members: List<Name> }

type Model {
  members: Set<(Level, Name)> = Set(),
  parents: Map<(Level, Name), Name> = Map(),
  entries: List<Entry> = [],
  kept: List<List<Level>> = [],
}

fn levels_in(dimension: Int) -> List<Level> {
  Level.all.filter(each => each.dimension == dimension)
}

fn level_above(level: Level) -> Level { levels_in(level.dimension)[level.depth - 2] }

// The finest of these levels in each dimension, which is what identifies a table.
fn finest(levels: [Level]) -> List<Level> {
  Level.all.filter(level => {
    levels.has(level)
      and not levels.any(other => other.dimension == level.dimension and other.depth > level.depth)
  })
}

fn Model.member_over(self, entry: Entry, wanted: Level) -> Name {
  var level = detailed[wanted.dimension], name = entry.key[wanted.dimension]
  while level != wanted {
    name = @parents[(level, name)]
    level = level_above(level)
  }

  name
}

fn Model.rows(self, by: [Level], conditions: [Condition]) -> List<Row> {
  passing = @entries.filter(entry => {
    conditions.all(condition => condition.members.has(@member_over(entry, condition.level)))
  })

  groups = passing.group_by(entry => by.map(level => "{@member_over(entry, level)}"))
  var rows = List<Row>()
  for labels, entries in groups {
    var sum: i128 = 0
    for entry in entries { sum += entry.amount }
    rows.push(Row { labels, sum, entries: entries.size })
  }

  rows.sorted_by(row => row.labels)
}

fn Model.describe(self, levels: [Level]) -> StoredTable {
  StoredTable {
    levels: levels.map(level => "{level}"),
    row_count: @rows(levels, []).size,
    is_detailed: levels == detailed,
  }
}

fn Model.stored(self) -> List<List<Level>> { @kept + [detailed] }

fn Model.source(self, asked: [Level]) -> StoredTable {
  able = @stored().filter(levels => asked.all(wanted => {
    levels.any(level => level.dimension == wanted.dimension and level.depth >= wanted.depth)
  }))

  able.map(levels => @describe(levels)).sorted_by(each => each.row_count)[0]
}

fn Model.amount(self, key: [Name; 3]) -> Int? {
  @entries.first_where(entry => entry.key == key)?.amount
}

fn Model.put(edit self, key: [Name; 3], amount: Int?) {
  @entries.retain(entry => entry.key != key)
  if amount is some(value) { @entries.push(Entry { key, amount: value }) }
}

fn Model.knows(self, key: [Name; 3]) -> Bool {
  every dimension, name in key { @members.has((detailed[dimension], name)) }
}

type Step =
  | declare(Level, [Name; 3])
  | set([Name; 3], Amount)
  | add([Name; 3], Amount)
  | remove([Name; 3])
  | move(Level, Name, Name)
  | keep(List<Level>)
  | discard(u8)
  | query(List<Level>, List<Condition>)

type Pair { map: SubtotalMap, model: Model }

fn names(members: [Name]) -> List<Str> { members.map(member => member.name) }

fn level_names(levels: [Level]) -> List<Str> { levels.map(level => level.name) }

// Has the members a and b on every level, and leaves c for a step to declare.
fn Pair.new() -> Pair {
  var dimensions = List<Dimension>()
  for index, name in dimension_names {
    dimensions.push(Dimension { name, levels: levels_in(index).map(level => "{level}") })
  }

  var pair = Pair { map: SubtotalMap.new(dimensions), model: Model {} }
  for level in detailed {
    pair.declare(level, [:a, :a, :a])
    pair.declare(level, [:b, :b, :b])
  }

  pair
}

fn Pair.declare(edit self, last: Level, members: [Name; 3]) {
  path = members[..last.depth]
  levels = levels_in(last.dimension)
  dimension = dimension_names[last.dimension]
  for at in 1..path.size {
    if @model.parents.get((levels[at], path[at])) is some(parent) and parent != path[at - 1] {
      expect @map.add_members(dimension, names(path)) fails :has_other_parent(_, _, _)
      return
    }
  }

  @map.add_members(dimension, names(path))
  for at, name in path {
    @model.members.add((levels[at], name))
    if at > 0 { @model.parents[(levels[at], name)] = path[at - 1] }
  }
}

fn Pair.move(edit self, level: Level, member: Name, to: Name) {
  if not @model.parents.has((level, member)) or not @model.members.has((level_above(level), to)) {
    expect @map.move(level.name, member.name, to.name) fails _
    return
  }

  @map.move(level.name, member.name, to.name)
  @model.parents[(level, member)] = to
}

fn Pair.query(self, by: [Level], conditions: [Condition]) {
  filters = conditions.map(each => Filter {
    level: each.level.name,
    members: each.members.map(member => "{member}"),
  })

  if conditions.any(each => each.members.any(name => not @model.members.has((each.level, name)))) {
    expect @map.query(level_names(by), filters) fails :unknown_member(_, _)
    return
  }

  answer = @map.query(level_names(by), filters)
  expect answer.rows == @model.rows(by, conditions)
  expect answer.source == @model.source(levels_asked(by, conditions))
  expect answer.rows.all(row => answer.sum_of(row.labels.map(label => label[..])) == row.sum)
}

fn levels_asked(by: [Level], conditions: [Condition]) -> List<Level> {
  var levels = conditions.map(each => each.level)
  levels.extend(by)
  levels
}

fn Pair.run(edit self, step: Step) {
  match step {
    :declare(level, path) => @declare(level, path)
    :set(key, _) | :add(key, _) | :remove(key) if not @model.knows(key) => {
      expect @map.set(names(key), 1) fails :unknown_member(_, _)
    }
    :set(key, amount) => {
      @map.set(names(key), amount.value)
      @model.put(key, amount.value)
    }
    :add(key, amount) => if Int.of(i128(@model.amount(key) else 0) + amount.value) is some(sum) {
      @map.add(names(key), amount.value)
      @model.put(key, sum)
    } else {
      expect @map.add(names(key), amount.value) fails :amount_out_of_range
    }
    :remove(key) => {
      expect @map.remove(names(key)) == @model.amount(key)
      @model.put(key, none)
    }
    :move(level, member, to) => @move(level, member, to)
    :keep(levels) => {
      is_new = not @model.stored().has(finest(levels))
      expect @map.keep(level_names(levels)) == is_new
      if is_new { @model.kept.push(finest(levels)) }
    }
    :discard(number) => if not @model.kept.is_empty() {
      expect @map.discard(level_names(@model.kept.remove(Int(number) % @model.kept.size)))
    }
    :query(by, conditions) => @query(by, conditions)
  }
}

// This also follows each refused call, and so shows that it changed nothing.
fn Pair.compare(self) {
  expect @map.tables() == @model.stored().map(levels => @model.describe(levels))
  for levels in @model.stored() { @query(levels, []) }
  expect @map.entry_count() == @model.entries.size
  for entry in @model.entries { expect @map.get(names(entry.key)) == entry.amount }
  for level in Level.all {
    members = @model.members.keys().filter(((of, _)) => of == level)
    expect @map.members(level.name) == members.map(((_, name)) => "{name}")
  }

  for (level, name), parent in @model.parents {
    expect @map.parent(level.name, name.name) == parent.name
  }
}

test "a map agrees with the model after every step" (steps: List<Step>) {
  var pair = Pair.new()
  for step in steps {
    pair.run(step)
    pair.compare()
  }
}

// Generated lists are short, and seldom have several tables, entries and moves all at once.
test "a map agrees with the model through a long, busy run" {
  var rng = random.new(each(0..6)), pair = Pair.new()
  for _ in 0..400 {
    pair.run(random_step(edit rng))
    pair.compare()
  }
}

fn random_step(edit rng: random.Rng) -> Step {
  key = [pick(edit rng, Name.all), pick(edit rng, Name.all), pick(edit rng, Name.all)]
  level = pick(edit rng, Level.all)
  levels = List.filled_by(rng.below(4), _ => pick(edit rng, Level.all))
  match rng.below(16) {
    0 => :declare(level, key)
    1..=2 => :set(key, pick(edit rng, Amount.all))
    3..=4 => :add(key, pick(edit rng, Amount.all))
    5..=7 => :remove(key)
    8..=11 => :move(level, key[0], key[1])
    12 => :keep(levels)
    13 => if rng.below(2) == 0 { :discard(u8(rng.below(256))) } else { :keep(levels) }
    else => :query(levels, [Condition { level, members: copy key[..rng.below(3) + 1] }])
  }
}

fn pick<T: Copy>(edit rng: random.Rng, choices: [T]) -> T { choices[rng.below(choices.size)] }
