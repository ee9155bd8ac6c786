// Runs generated steps on maps of many shapes, and compares each with the model.

import random
import subtotals { Dimension, Filter, Problem, StoredTable, SubtotalMap }
import ./model { Model }
import ./names { look_alikes }

// The number of levels in each dimension.
type Shape = List<LevelCount> where it.size <= 5
type LevelCount = Int where 1 <= it <= 6

// With few names, steps often meet. Every level uses the same ones, so a mix-up of levels shows.
type Name = a | b | c

// Enough names for any key or path. A step uses the first few.
type Names = [Name; 7]

// Chooses a level, a dimension or a table, by its remainder.
type Pick = u8

// Small amounts often cancel out, and extreme ones overflow.
table Amount | value: Int {
  zero       | 0
  one        | 1
  minus_one  | -1
  seven      | 7
  highest    | Int.max_value()
  lowest     | Int.min_value()
}

data Condition { level: Pick, members: List<Name> }

type Step =
  | declare(dimension: Pick, size: Pick, path: Names)
  | declare_child(level: Pick, parent: Name, child: Name)
  | set(Names, Amount)
  | add(Names, Amount)
  | remove(Names)
  | remove_entry(Pick)
  | use_key_of_size(Pick, Names)
  | move(Pick, Name, Name)
  | keep(List<Pick>)
  | discard(List<Pick>)
  | discard_kept(Pick)
  | query(List<Pick>, List<Condition>)

// The names of its members, dimensions and levels are the first few `words`.
type Pair { map: SubtotalMap, model: Model, words: List<Text> }

// Has the members a and b on every level, and leaves c for a step to declare.
fn Pair.new(shape: Shape, first_word: Int) -> Pair {
  words = List.filled_by(look_alikes.size, at => look_alikes[(first_word + at) % look_alikes.size])
  dimensions = List.filled_by(shape.size, at => Dimension {
    name: words[at],
    levels: copy words[shape[..at].sum()..shape[..=at].sum()],
  })

  var pair = Pair { map: SubtotalMap.new(dimensions), model: Model { dimensions }, words }
  for dimension in dimensions {
    for name in [Name.a, :b] {
      pair.declare(dimension.name, pair.spelled(List.filled(dimension.levels.size, name)))
    }
  }

  pair
}

// The names aren't declared in sorted order, so rows that are sorted by id show.
fn Pair.spell(self, name: Name) -> Text { @words[2 - Int(name)] }

fn Pair.spelled(self, names: [Name]) -> List<Text> { names.map(name => @spell(name)) }

fn Pair.key(self, names: Names) -> List<Text> { @spelled(names[..@model.dimensions.size]) }

// Now and then, this is a name that was never declared.
fn Pair.choose(self, names: [Text], pick: Pick) -> Text {
  if names.is_empty() or pick >= 250 { @words[names.size] } else { names[Int(pick) % names.size] }
}

fn Pair.level(self, pick: Pick) -> Text { @choose(@model.levels(), pick) }

fn Pair.levels(self, picks: [Pick]) -> List<Text> { picks.map(pick => @level(pick)) }

fn borrowed(names: [Text]) -> List<Str> { names.map(name => name[..]) }

type Outcome<T: Owned> = returned(T) | refused(Problem)

fn outcome<T: Owned>(call: fn() -> T fails Problem) -> Outcome<T> {
  :returned(call() catch problem { return :refused(problem) })
}

fn Pair.declare(edit self, dimension: Text, path: [Text]) {
  expect outcome(() => @map.add_members(dimension, borrowed(path)))
    == outcome(() => @model.add_members(dimension, path))
}

fn Pair.set(edit self, key: List<Text>, amount: Int) {
  expect outcome(() => @map.set(borrowed(key), amount)) == outcome(() => @model.set(key, amount))
}

fn Pair.add(edit self, key: List<Text>, amount: Int) {
  expect outcome(() => @map.add(borrowed(key), amount)) == outcome(() => @model.add(key, amount))
}

fn Pair.remove(edit self, key: List<Text>) {
  expect outcome(() => @map.get(borrowed(key))) == outcome(() => @model.get(key))
  expect outcome(() => @map.remove(borrowed(key))) == outcome(() => @model.remove(key))
}

fn Pair.move(edit self, level: Text, member: Text, to: Text) {
  expect outcome(() => @map.members(level)) == outcome(() => @model.members_of(level))
  expect outcome(() => @map.parent(level, member).map(name => copy name))
    == outcome(() => @model.parent(level, member))

  expect outcome(() => @map.move(level, member, to))
    == outcome(() => @model.move(level, member, to))
}

fn Pair.keep(edit self, levels: [Text]) {
  expect outcome(() => @map.keep(borrowed(levels))) == outcome(() => @model.keep(levels))
}

fn Pair.discard(edit self, levels: [Text]) {
  expect outcome(() => @map.discard(borrowed(levels))) == outcome(() => @model.discard(levels))
}

fn Pair.query(self, tables: [StoredTable], by: [Text], filters: [Filter]) {
  rows = @model.rows(by, filters) catch problem {
    expect outcome(() => @map.query(borrowed(by), filters).rows) == :refused(problem)
    return
  }

  answer = @map.query(borrowed(by), filters)
  expect answer.rows == rows and answer.source == @model.source(tables, by, filters)
  expect rows.all(row => answer.sum_of(borrowed(row.labels)) == row.sum)
}

fn Pair.run(edit self, step: Step) {
  match step {
    :declare(dimension, size, path) => @declare(
      @choose(@model.dimensions.map(each => each.name), dimension),
      @spelled(path[..Int(size) % (path.size + 1)]),
    )
    // A long path that's random nearly always goes wrong early. This one is right until its end.
    :declare_child(pick, parent, child) => {
      level = @level(pick)
      if not @model.members.has((level, @spell(parent))) { return }
      dimension = @model.dimensions[@model.dimension_of(level)].name
      @declare(dimension, @model.path_to(level, @spell(parent)) + [@spell(child)])
    }
    :set(key, amount) => @set(@key(key), amount.value)
    :add(key, amount) => @add(@key(key), amount.value)
    :remove(key) => @remove(@key(key))
    :remove_entry(pick) => if not @model.entries.is_empty() {
      @remove(@model.entries[Int(pick) % @model.entries.size].key)
    }
    :use_key_of_size(size, names) => {
      key = @spelled(names[..Int(size) % (names.size + 1)])
      @set(key, 1)
      @add(key, 1)
      @remove(key)
    }
    :move(level, member, to) => @move(@level(level), @spell(member), @spell(to))
    :keep(levels) => @keep(@levels(levels))
    :discard(levels) => @discard(@levels(levels))
    :discard_kept(pick) => if not @model.kept.is_empty() {
      @discard(@model.kept[Int(pick) % @model.kept.size])
    }
    :query(by, conditions) => @query(
      @model.tables(),
      @levels(by),
      conditions.map(each => Filter { level: @level(each.level), members: @spelled(each.members) }),
    )
  }
}

// This also follows each refused call, and so shows that it changed nothing.
fn Pair.compare(self) {
  tables = @model.tables()
  expect @map.tables() == tables
  for stored in tables { @query(tables, stored.levels, []) }
  expect @map.entry_count() == @model.entries.size
  for entry in @model.entries { expect @map.get(borrowed(entry.key)) == entry.amount }
  for level in @model.levels() { expect @map.members(level) == @model.members_of(level) }
  for (level, member), parent in @model.parents { expect @map.parent(level, member) == parent }
}

test "any map agrees with the model after every step" (shape: Shape, word: u8, steps: List<Step>) {
  var pair = Pair.new(shape, word)
  for step in steps {
    pair.run(step)
    pair.compare()
  }
}

// Generated lists are short, and seldom have several tables, entries and moves all at once.
fn run_busily(take pair: Pair, seed: Int, step_count: Int = 400) {
  var rng = random.new(u64(seed))
  for _ in 0..step_count {
    pair.run(random_step(edit rng))
    pair.compare()
  }
}

test "a map agrees with the model through a long, busy run" {
  seed = each(0..6)
  run_busily(Pair.new([3, 2, 1], first_word: 5 * seed), seed)
}

test "so does a map with no dimensions, one, many or deep ones" {
  shapes: List<Shape> = [[], [1], [6], [2, 5], [4, 1, 4], [1, 2, 1, 3, 2]]
  at = each(0..shapes.size)
  run_busily(Pair.new(shapes[at], first_word: 6 * at), seed: at)
}

test "so does a map with any of the names that look alike" {
  first_word = each(0..look_alikes.size)
  run_busily(Pair.new([3, 2], first_word), seed: first_word, step_count: 100)
}

fn random_step(edit rng: random.Rng) -> Step {
  var names: Names = [:a; 7]
  for edit name in names { name = one_of(edit rng, Name.all) }
  pick = Pick(rng.below(256))
  picks = List.filled_by(rng.below(4), _ => Pick(rng.below(256)))
  match rng.below(24) {
    0 => :declare(pick, Pick(rng.below(256)), names)
    1..=3 => :declare_child(pick, names[0], names[1])
    4..=6 => :set(names, one_of(edit rng, Amount.all))
    7..=8 => :add(names, one_of(edit rng, Amount.all))
    9..=10 => :remove(names)
    11 => :remove_entry(pick)
    12 => :use_key_of_size(pick, names)
    13..=17 => :move(pick, names[0], names[1])
    18..=19 => :keep(picks)
    20 => if rng.below(2) == 0 { :discard_kept(pick) } else { :discard(picks) }
    else => :query(picks, List.filled_by(rng.below(4), at => Condition {
      level: Pick(rng.below(256)),
      members: copy names[at..at + rng.below(4)],
    }))
  }
}

fn one_of<T: Copy>(edit rng: random.Rng, choices: [T]) -> T { choices[rng.below(choices.size)] }
