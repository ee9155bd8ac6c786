// Runs generated steps on maps of many shapes, and compares each with the model.

import random
import subtotals { Dimension, Filter, Problem, Row, StoredTable, SubtotalMap }
import ./model { Group, Model }
import ./names { look_alikes }

// The number of levels in each dimension.
type Shape = List<LevelCount> where it.size <= 5
type LevelCount = Int where 1 <= it <= 6

// With few names, steps often meet. Every level uses the same ones, so a mix-up of levels shows.
type Name = a | b | c

// Enough names for any key or path. A step uses the first few.
type Names = [Name; 7]

// Chooses a level, a dimension or a table, by its remainder.
type Pick = u8

// Small amounts often cancel out, and extreme ones overflow.
table Amount | value: Int {
  zero       | 0
  one        | 1
  minus_one  | -1
  seven      | 7
  highest    | Int.max_value()
  lowest     | Int.min_value()
}

// A numerator or a denominator. The even ones make halves.
table Factor | value: Int {
  zero       | 0
  one        | 1
  minus_one  | -1
  two        | 2
  three      | 3
  minus_five | -5
  ten        | 10
  highest    | Int.max_value()
  lowest     | Int.min_value()
}

data Condition { level: Pick, members: List<Name> }

type Step =
  | declare(dimension: Pick, size: Pick, path: Names)
  | declare_child(level: Pick, parent: Name, child: Name)
  | set(Names, Amount)
  | add(Names, Amount)
  | remove(Names)
  | remove_entry(Pick)
  | use_key_of_size(Pick, Names)
  | move(Pick, Name, Name)
  | keep(List<Pick>)
  | discard(List<Pick>)
  | discard_kept(Pick)
  | query(List<Pick>, List<Condition>)
  | set_amounts(Names, List<(Pick, Amount)>)
  | add_amounts(Names, List<(Pick, Amount)>)
  | clear_amounts(Names, List<Pick>)
  | clear_entry(entry: Pick, measures: List<Pick>)
  | add_measure(Pick)
  | drop_measure(Pick)
  | scale(measure: Pick, numerator: Factor, denominator: Factor)

// The names of its members, dimensions, levels and measures are the first few `words`.
type Pair { map: SubtotalMap, model: Model, words: List<Text> }

// Has the members a and b on every level, and leaves c for a step to declare. With no count of
// measures, the map is made without a list of them.
fn Pair.new(shape: Shape, first_word: Int, measure_count: Size = 0) -> Pair {
  words = List.filled_by(look_alikes.size, at => look_alikes[(first_word + at) % look_alikes.size])
  dimensions = List.filled_by(shape.size, at => Dimension {
    name: words[at],
    levels: copy words[shape[..at].sum()..shape[..=at].sum()],
  })

  var pair = Pair { map: SubtotalMap.new(dimensions), model: Model { dimensions }, words }
  if measure_count > 0 {
    pair.map = SubtotalMap.new(dimensions, borrowed(words[..measure_count]))
    pair.model.measures = copy words[..measure_count]
  }

  for dimension in dimensions {
    for name in [Name.a, :b] {
      pair.declare(dimension.name, pair.spelled(List.filled(dimension.levels.size, name)))
    }
  }

  pair
}

// The names aren't declared in sorted order, so rows that are sorted by id show.
fn Pair.spell(self, name: Name) -> Text { @words[2 - Int(name)] }

fn Pair.spelled(self, names: [Name]) -> List<Text> { names.map(name => @spell(name)) }

fn Pair.key(self, names: Names) -> List<Text> { @spelled(names[..@model.dimensions.size]) }

// Now and then, this is a name that was never declared.
fn Pair.choose(self, names: [Text], pick: Pick) -> Text {
  if names.is_empty() or pick >= 250 { @words[names.size] } else { names[Int(pick) % names.size] }
}

fn Pair.level(self, pick: Pick) -> Text { @choose(@model.levels(), pick) }

fn Pair.levels(self, picks: [Pick]) -> List<Text> { picks.map(pick => @level(pick)) }

fn Pair.measure(self, pick: Pick) -> Text { @choose(@model.measures, pick) }

fn Pair.measures(self, picks: [Pick]) -> List<Text> { picks.map(pick => @measure(pick)) }

fn Pair.amounts(self, picks: [(Pick, Amount)]) -> List<(Text, Int)> {
  picks.map(((pick, amount)) => (@measure(pick), amount.value))
}

fn borrowed_amounts(amounts: [(Text, Int)]) -> List<(Str, Int)> {
  amounts.map(each => (each.0[..], each.1))
}

fn borrowed(names: [Text]) -> List<Str> { names.map(name => name[..]) }

type Outcome<T: Owned> = returned(T) | refused(Problem)

fn outcome<T: Owned>(call: fn() -> T fails Problem) -> Outcome<T> {
  :returned(call() catch problem { return :refused(problem) })
}

fn Pair.declare(edit self, dimension: Text, path: [Text]) {
  expect outcome(() => @map.add_members(dimension, borrowed(path)))
    == outcome(() => @model.add_members(dimension, path))
}

fn Pair.set(edit self, key: List<Text>, amount: Int) {
  expect outcome(() => @map.set(borrowed(key), amount)) == outcome(() => @model.set(key, amount))
}

fn Pair.add(edit self, key: List<Text>, amount: Int) {
  expect outcome(() => @map.add(borrowed(key), amount)) == outcome(() => @model.add(key, amount))
}

fn Pair.set_amounts(edit self, key: List<Text>, amounts: [(Text, Int)]) {
  expect outcome(() => @map.set_amounts(borrowed(key), borrowed_amounts(amounts)))
    == outcome(() => @model.set_amounts(key, amounts))
}

fn Pair.add_amounts(edit self, key: List<Text>, amounts: [(Text, Int)]) {
  expect outcome(() => @map.add_amounts(borrowed(key), borrowed_amounts(amounts)))
    == outcome(() => @model.add_amounts(key, amounts))
}

fn Pair.clear_amounts(edit self, key: List<Text>, measures: [Text]) {
  expect outcome(() => @map.clear_amounts(borrowed(key), borrowed(measures)))
    == outcome(() => @model.clear_amounts(key, measures))
}

fn Pair.add_measure(edit self, name: Text) {
  expect outcome(() => @map.add_measure(name)) == outcome(() => @model.add_measure(name))
}

fn Pair.drop_measure(edit self, name: Text) {
  expect outcome(() => @map.drop_measure(name)) == outcome(() => @model.drop_measure(name))
}

fn Pair.scale(edit self, measure: Text, numerator: Int, denominator: Int) {
  expect outcome(() => @map.scale(measure, numerator, denominator))
    == outcome(() => @model.scale(measure, numerator, denominator))
}

fn Pair.remove(edit self, key: List<Text>) {
  expect outcome(() => @map.get_amounts(borrowed(key))) == outcome(() => @model.get_amounts(key))
  expect outcome(() => @map.get(borrowed(key))) == outcome(() => @model.get(key))
  expect outcome(() => @map.remove(borrowed(key))) == outcome(() => @model.remove(key))
}

fn Pair.move(edit self, level: Text, member: Text, to: Text) {
  expect outcome(() => @map.members(level)) == outcome(() => @model.members_of(level))
  expect outcome(() => @map.parent(level, member).map(name => copy name))
    == outcome(() => @model.parent(level, member))

  expect outcome(() => @map.move(level, member, to))
    == outcome(() => @model.move(level, member, to))
}

fn Pair.keep(edit self, levels: [Text]) {
  expect outcome(() => @map.keep(borrowed(levels))) == outcome(() => @model.keep(levels))
}

fn Pair.discard(edit self, levels: [Text]) {
  expect outcome(() => @map.discard(borrowed(levels))) == outcome(() => @model.discard(levels))
}

fn Pair.query(self, tables: [StoredTable], by: [Text], filters: [Filter]) {
  rows = @model.rows(by, filters) catch problem {
    expect outcome(() => @map.query(borrowed(by), filters).rows) == :refused(problem)
    return
  }

  answer = @map.query(borrowed(by), filters)
  expect answer.source == @model.source(tables, by, filters) and answer.measures == @model.measures
  expect answer.rows.map(row => Group {
    labels: row.labels,
    entries: row.entries,
    tallies: row.tallies(),
  }) == rows

  for at, row in rows {
    labels = borrowed(row.labels)
    sum = row.tallies[0].sum
    expect answer.rows[at].sum == sum and answer.sum_of(labels) == sum
    expect @model.measures.map(measure => answer.tally_of(labels, measure) else panic("no row"))
      == row.tallies
    if @model.measures.size == 1 {
      expect answer.rows[at] == Row { labels: row.labels, sum, entries: row.entries }
    }
  }
}

fn Pair.run(edit self, step: Step) {
  match step {
    :declare(dimension, size, path) => @declare(
      @choose(@model.dimensions.map(each => each.name), dimension),
      @spelled(path[..Int(size) % (path.size + 1)]),
    )
    // A long path that's random nearly always goes wrong early. This one is right until its end.
    :declare_child(pick, parent, child) => {
      level = @level(pick)
      if not @model.members.has((level, @spell(parent))) { return }
      dimension = @model.dimensions[@model.dimension_of(level)].name
      @declare(dimension, @model.path_to(level, @spell(parent)) + [@spell(child)])
    }
    :set(key, amount) => @set(@key(key), amount.value)
    :add(key, amount) => @add(@key(key), amount.value)
    :remove(key) => @remove(@key(key))
    :remove_entry(pick) => if not @model.entries.is_empty() {
      @remove(@model.entries[Int(pick) % @model.entries.size].key)
    }
    :use_key_of_size(size, names) => {
      key = @spelled(names[..Int(size) % (names.size + 1)])
      @set(key, 1)
      @add(key, 1)
      @set_amounts(key, @amounts([(size, :one)]))
      @add_amounts(key, [])
      @clear_amounts(key, [@measure(size)])
      @remove(key)
    }
    :move(level, member, to) => @move(@level(level), @spell(member), @spell(to))
    :keep(levels) => @keep(@levels(levels))
    :discard(levels) => @discard(@levels(levels))
    :discard_kept(pick) => if not @model.kept.is_empty() {
      @discard(@model.kept[Int(pick) % @model.kept.size])
    }
    :query(by, conditions) => @query(
      @model.tables(),
      @levels(by),
      conditions.map(each => Filter { level: @level(each.level), members: @spelled(each.members) }),
    )
    :set_amounts(key, amounts) => @set_amounts(@key(key), @amounts(amounts))
    :add_amounts(key, amounts) => @add_amounts(@key(key), @amounts(amounts))
    :clear_amounts(key, measures) => @clear_amounts(@key(key), @measures(measures))
    :clear_entry(pick, measures) => if not @model.entries.is_empty() {
      @clear_amounts(@model.entries[Int(pick) % @model.entries.size].key, @measures(measures))
    }
    // With few names, a new measure often has the name of one that was dropped.
    :add_measure(pick) => @add_measure(@words[Int(pick) % 5])
    :drop_measure(pick) => @drop_measure(@measure(pick))
    :scale(pick, numerator, denominator) => {
      @scale(@measure(pick), numerator.value, denominator.value)
    }
  }
}

// This also follows each refused call, and so shows that it changed nothing.
fn Pair.compare(self) {
  tables = @model.tables()
  expect @map.tables() == tables
  for stored in tables { @query(tables, stored.levels, []) }
  expect @map.entry_count() == @model.entries.size
  expect @map.measures() == @model.measures
  for entry in @model.entries {
    amounts = @model.measures.map(measure => entry.amounts.get(measure))
    expect @map.get_amounts(borrowed(entry.key)) == amounts
    expect @map.get(borrowed(entry.key)) == amounts[0]
  }

  for level in @model.levels() { expect @map.members(level) == @model.members_of(level) }
  for (level, member), parent in @model.parents { expect @map.parent(level, member) == parent }
}

test "any map agrees with the model after every step" (
  shape: Shape,
  word: u8,
  measure_count: u8,
  steps: List<Step>,
) {
  var pair = Pair.new(shape, word, measure_count % 5)
  for step in steps {
    pair.run(step)
    pair.compare()
  }
}

// Generated lists are short, and seldom have several tables, entries and moves all at once.
fn run_busily(take pair: Pair, seed: Int, step_count: Int = 400) {
  var rng = random.new(u64(seed))
  for _ in 0..step_count {
    pair.run(random_step(edit rng))
    pair.compare()
  }
}

test "a map agrees with the model through a long, busy run" {
  seed = each(0..6)
  run_busily(Pair.new([3, 2, 1], first_word: 5 * seed), seed)
}

test "so does a map with no dimensions, one, many or deep ones" {
  shapes: List<Shape> = [[], [1], [6], [2, 5], [4, 1, 4], [1, 2, 1, 3, 2]]
  at = each(0..shapes.size)
  run_busily(Pair.new(shapes[at], first_word: 6 * at), seed: at)
}

test "so does a map with any of the names that look alike" {
  first_word = each(0..look_alikes.size)
  run_busily(Pair.new([3, 2], first_word), seed: first_word, step_count: 100)
}

test "so does a map whose measures are edited, added and dropped" {
  shapes: List<Shape> = [[], [2], [2, 2], [3, 2], [3, 2, 1]]
  seed = each(0..shapes.size)
  var pair = Pair.new(shapes[seed], first_word: 7 * seed, measure_count: seed)
  var rng = random.new(u64(seed))
  for _ in 0..600 {
    pair.run(if rng.below(2) == 0 { random_step(edit rng) } else { random_measure_step(edit rng) })
    pair.compare()
  }
}

test "so does a map whose measures are scaled" {
  shapes: List<Shape> = [[], [3], [2, 2], [3, 2, 1]]
  seed = each(0..shapes.size)
  var pair = Pair.new(shapes[seed], first_word: 3 * seed, measure_count: seed)
  var rng = random.new(u64(seed))
  for _ in 0..600 {
    pair.run(match rng.below(4) {
      0 => :scale(Pick(rng.below(256)), one_of(edit rng, Factor.all), one_of(edit rng, Factor.all))
      1 => random_measure_step(edit rng)
      else => random_step(edit rng)
    })

    pair.compare()
  }
}

// A move only looks its member's rows up in a table that's much larger than the runs above make.
test "so does a map whose members move among a crowd" {
  cases: List<(Shape, Int)> = [([3], 0), ([2, 2], 0), ([2, 3], 1), ([1, 2, 2], 1)]
  seed = each(0..cases.size)
  (shape, crowded) = cases[seed]
  var pair = Pair.new(shape, first_word: 0, measure_count: seed)
  var rng = random.new(u64(seed))
  dimension = copy pair.model.dimensions[crowded]
  levels = dimension.levels
  for member in 0..900 {
    pair.declare(dimension.name, pair.spelled(List.filled(levels.size - 1, :a)) + ["m{member}"])
    var key = pair.spelled(List.filled_by(shape.size, _ => one_of(edit rng, [Name.a, :b])))
    key[crowded] = "m{member}"
    pair.set(key, member)
  }

  pair.keep([levels[0]])
  for _ in 0..20 {
    for _ in 0..10 {
      pair.run(random_step(edit rng))
      pair.run(random_measure_step(edit rng))
    }

    for member in Name.all {
      pair.move(levels[levels.size - 1], pair.spell(member), pair.spell(one_of(edit rng, Name.all)))
    }

    pair.compare()
  }
}

test "any amount is scaled by any fraction as the model scales it" (
  amount: Int,
  numerator: Int,
  denominator: Int,
) {
  var pair = Pair.new([], first_word: 0)
  pair.set([], amount)
  pair.scale("amount", numerator, denominator)
  pair.compare()
}

fn random_names(edit rng: random.Rng) -> Names {
  var names: Names = [:a; 7]
  for edit name in names { name = one_of(edit rng, Name.all) }
  names
}

fn random_measure_step(edit rng: random.Rng) -> Step {
  names = random_names(edit rng)
  pick = Pick(rng.below(256))

  // Picks that are in a row name different measures, if the map has that many.
  picks = List.filled_by(one_of(edit rng, [0, 1, 1, 1, 1, 2, 2, 3]), at => pick -% Pick(at))
  amounts = picks.map(measure => (measure, one_of(edit rng, Amount.all)))
  match rng.below(16) {
    0..=4 => :set_amounts(names, amounts)
    5..=9 => :add_amounts(names, amounts)
    10 => :clear_amounts(names, picks)
    11..=12 => :clear_entry(Pick(rng.below(256)), picks)
    13..=14 => :add_measure(pick)
    else => :drop_measure(pick)
  }
}

fn random_step(edit rng: random.Rng) -> Step {
  names = random_names(edit rng)
  pick = Pick(rng.below(256))
  picks = List.filled_by(rng.below(4), _ => Pick(rng.below(256)))
  match rng.below(24) {
    0 => :declare(pick, Pick(rng.below(256)), names)
    1..=3 => :declare_child(pick, names[0], names[1])
    4..=6 => :set(names, one_of(edit rng, Amount.all))
    7..=8 => :add(names, one_of(edit rng, Amount.all))
    9..=10 => :remove(names)
    11 => :remove_entry(pick)
    12 => :use_key_of_size(pick, names)
    13..=17 => :move(pick, names[0], names[1])
    18..=19 => :keep(picks)
    20 => if rng.below(2) == 0 { :discard_kept(pick) } else { :discard(picks) }
    else => :query(picks, List.filled_by(rng.below(4), at => Condition {
      level: Pick(rng.below(256)),
      members: copy names[at..at + rng.below(4)],
    }))
  }
}

fn one_of<T: Copy>(edit rng: random.Rng, choices: [T]) -> T { choices[rng.below(choices.size)] }
