// A map and its model, side by side. Each call is made on both, and has to end in the same way.

import subtotals { Dimension, Filter, Problem, Row, StoredTable, SubtotalMap }
import ./model { Group, Model }
import ./names { look_alikes }
import ./steps { Amount, Name, Names, Pick, Step }

// The number of levels in each dimension.
pub type Shape = List<LevelCount> where it.size <= 5
pub type LevelCount = Int where 1 <= it <= 6

// The names of its members, dimensions, levels and measures are the first few `words`.
pub type Pair { map: SubtotalMap, pub readonly model: Model, words: List<Text> }

// Has the members a and b on every level, and leaves c for a step to declare. With no count of
// measures, the map is made without a list of them.
pub fn Pair.new(shape: Shape, first_word: Int, measure_count: Size = 0) -> Pair {
  words = List.filled_by(look_alikes.size, at => look_alikes[(first_word + at) % look_alikes.size])
  dimensions = List.filled_by(shape.size, at => Dimension {
    name: words[at],
    levels: copy words[shape[..at].sum()..shape[..=at].sum()],
  })

  var pair = Pair { map: SubtotalMap.new(dimensions), model: Model { dimensions }, words }
  if measure_count > 0 {
    pair.map = SubtotalMap.new(dimensions, borrowed(words[..measure_count]))
    pair.model.measures = copy words[..measure_count]
  }

  for dimension in dimensions {
    for name in [Name.a, :b] {
      pair.declare(dimension.name, pair.spelled(List.filled(dimension.levels.size, name)))
    }
  }

  pair
}

// The names aren't declared in sorted order, so rows that are sorted by id show.
pub fn Pair.spell(self, name: Name) -> Text { @words[2 - Int(name)] }

pub fn Pair.spelled(self, names: [Name]) -> List<Text> { names.map(name => @spell(name)) }

fn Pair.key(self, names: Names) -> List<Text> { @spelled(names[..@model.dimensions.size]) }

// Now and then, this is a name that was never declared.
fn Pair.choose(self, names: [Text], pick: Pick) -> Text {
  if names.is_empty() or pick >= 250 { @words[names.size] } else { names[Int(pick) % names.size] }
}

fn Pair.level(self, pick: Pick) -> Text { @choose(@model.levels(), pick) }

fn Pair.levels(self, picks: [Pick]) -> List<Text> { picks.map(pick => @level(pick)) }

fn Pair.measure(self, pick: Pick) -> Text { @choose(@model.measures, pick) }

fn Pair.measures(self, picks: [Pick]) -> List<Text> { picks.map(pick => @measure(pick)) }

fn Pair.amounts(self, picks: [(Pick, Amount)]) -> List<(Text, Int)> {
  picks.map(((pick, amount)) => (@measure(pick), amount.value))
}

fn borrowed_amounts(amounts: [(Text, Int)]) -> List<(Str, Int)> {
  amounts.map(each => (each.0[..], each.1))
}

fn borrowed(names: [Text]) -> List<Str> { names.map(name => name[..]) }

type Outcome<T: Owned> = returned(T) | refused(Problem)

fn outcome<T: Owned>(call: fn() -> T fails Problem) -> Outcome<T> {
  :returned(call() catch problem { return :refused(problem) })
}

pub fn Pair.declare(edit self, dimension: Text, path: [Text]) {
  expect outcome(() => @map.add_members(dimension, borrowed(path)))
    == outcome(() => @model.add_members(dimension, path))
}

pub fn Pair.set(edit self, key: List<Text>, amount: Int) {
  expect outcome(() => @map.set(borrowed(key), amount)) == outcome(() => @model.set(key, amount))
}

fn Pair.add(edit self, key: List<Text>, amount: Int) {
  expect outcome(() => @map.add(borrowed(key), amount)) == outcome(() => @model.add(key, amount))
}

fn Pair.set_amounts(edit self, key: List<Text>, amounts: [(Text, Int)]) {
  expect outcome(() => @map.set_amounts(borrowed(key), borrowed_amounts(amounts)))
    == outcome(() => @model.set_amounts(key, amounts))
}

fn Pair.add_amounts(edit self, key: List<Text>, amounts: [(Text, Int)]) {
  expect outcome(() => @map.add_amounts(borrowed(key), borrowed_amounts(amounts)))
    == outcome(() => @model.add_amounts(key, amounts))
}

fn Pair.clear_amounts(edit self, key: List<Text>, measures: [Text]) {
  expect outcome(() => @map.clear_amounts(borrowed(key), borrowed(measures)))
    == outcome(() => @model.clear_amounts(key, measures))
}

fn Pair.add_measure(edit self, name: Text) {
  expect outcome(() => @map.add_measure(name)) == outcome(() => @model.add_measure(name))
}

fn Pair.drop_measure(edit self, name: Text) {
  expect outcome(() => @map.drop_measure(name)) == outcome(() => @model.drop_measure(name))
}

pub fn Pair.scale(edit self, measure: Text, numerator: Int, denominator: Int) {
  expect outcome(() => @map.scale(measure, numerator, denominator))
    == outcome(() => @model.scale(measure, numerator, denominator))
}

fn Pair.remove(edit self, key: List<Text>) {
  expect outcome(() => @map.get_amounts(borrowed(key))) == outcome(() => @model.get_amounts(key))
  expect outcome(() => @map.get(borrowed(key))) == outcome(() => @model.get(key))
  expect outcome(() => @map.remove(borrowed(key))) == outcome(() => @model.remove(key))
}

pub fn Pair.move(edit self, level: Text, member: Text, to: Text) {
  expect outcome(() => @map.members(level)) == outcome(() => @model.members_of(level))
  expect outcome(() => @map.parent(level, member).map(name => copy name))
    == outcome(() => @model.parent(level, member))

  expect outcome(() => @map.move(level, member, to))
    == outcome(() => @model.move(level, member, to))
}

pub fn Pair.keep(edit self, levels: [Text]) {
  expect outcome(() => @map.keep(borrowed(levels))) == outcome(() => @model.keep(levels))
}

fn Pair.discard(edit self, levels: [Text]) {
  expect outcome(() => @map.discard(borrowed(levels))) == outcome(() => @model.discard(levels))
}

fn Pair.query(self, tables: [StoredTable], by: [Text], filters: [Filter]) {
  rows = @model.rows(by, filters) catch problem {
    expect outcome(() => @map.query(borrowed(by), filters).rows) == :refused(problem)
    return
  }

  answer = @map.query(borrowed(by), filters)
  expect answer.source == @model.source(tables, by, filters) and answer.measures == @model.measures
  expect answer.rows.map(row => Group {
    labels: row.labels,
    entries: row.entries,
    tallies: row.tallies(),
  }) == rows

  for at, row in rows {
    labels = borrowed(row.labels)
    sum = row.tallies[0].sum
    expect answer.rows[at].sum == sum and answer.sum_of(labels) == sum
    expect @model.measures.map(measure => answer.tally_of(labels, measure) else panic("no row"))
      == row.tallies
    if @model.measures.size == 1 {
      expect answer.rows[at] == Row { labels: row.labels, sum, entries: row.entries }
    }
  }
}

pub fn Pair.run(edit self, step: Step) {
  match step {
    :declare(dimension, size, path) => @declare(
      @choose(@model.dimensions.map(each => each.name), dimension),
      @spelled(path[..Int(size) % (path.size + 1)]),
    )
    // A long path that's random nearly always goes wrong early. This one is right until its end.
    :declare_child(pick, parent, child) => {
      level = @level(pick)
      if not @model.members.has((level, @spell(parent))) { return }
      dimension = @model.dimensions[@model.dimension_of(level)].name
      @declare(dimension, @model.path_to(level, @spell(parent)) + [@spell(child)])
    }
    :set(key, amount) => @set(@key(key), amount.value)
    :add(key, amount) => @add(@key(key), amount.value)
    :remove(key) => @remove(@key(key))
    :remove_entry(pick) => if not @model.entries.is_empty() {
      @remove(@model.entries[Int(pick) % @model.entries.size].key)
    }
    :use_key_of_size(size, names) => {
      key = @spelled(names[..Int(size) % (names.size + 1)])
      @set(key, 1)
      @add(key, 1)
      @set_amounts(key, @amounts([(size, :one)]))
      @add_amounts(key, [])
      @clear_amounts(key, [@measure(size)])
      @remove(key)
    }
    :move(level, member, to) => @move(@level(level), @spell(member), @spell(to))
    :keep(levels) => @keep(@levels(levels))
    :discard(levels) => @discard(@levels(levels))
    :discard_kept(pick) => if not @model.kept.is_empty() {
      @discard(@model.kept[Int(pick) % @model.kept.size])
    }
    :query(by, conditions) => @query(
      @model.tables(),
      @levels(by),
      conditions.map(each => Filter { level: @level(each.level), members: @spelled(each.members) }),
    )
    :set_amounts(key, amounts) => @set_amounts(@key(key), @amounts(amounts))
    :add_amounts(key, amounts) => @add_amounts(@key(key), @amounts(amounts))
    :clear_amounts(key, measures) => @clear_amounts(@key(key), @measures(measures))
    :clear_entry(pick, measures) => if not @model.entries.is_empty() {
      @clear_amounts(@model.entries[Int(pick) % @model.entries.size].key, @measures(measures))
    }
    // With few names, a new measure often has the name of one that was dropped.
    :add_measure(pick) => @add_measure(@words[Int(pick) % 5])
    :drop_measure(pick) => @drop_measure(@measure(pick))
    :scale(pick, numerator, denominator) => {
      @scale(@measure(pick), numerator.value, denominator.value)
    }
  }
}

// This also follows each refused call, and so shows that it changed nothing.
pub fn Pair.compare(self) {
  tables = @model.tables()
  expect @map.tables() == tables
  for stored in tables { @query(tables, stored.levels, []) }
  expect @map.entry_count() == @model.entries.size
  expect @map.measures() == @model.measures
  for entry in @model.entries {
    amounts = @model.measures.map(measure => entry.amounts.get(measure))
    expect @map.get_amounts(borrowed(entry.key)) == amounts
    expect @map.get(borrowed(entry.key)) == amounts[0]
  }

  for level in @model.levels() { expect @map.members(level) == @model.members_of(level) }
  for (level, member), parent in @model.parents { expect @map.parent(level, member) == parent }
}
