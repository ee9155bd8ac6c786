// Totals a member's rows of a table by looking up each key that the member could have, which spares
// a move from reading the other rows. The keys are numbered, so that a loop can try each one.

import ./bounds { is_plausible, is_within, max_entries, sum_is_within }
import ./grouping { Grain, Level, covers, is_key, lifted, reaches }
import ./hierarchy { Depth, Hierarchy, Id }
import ./totals { Part, Scratch, Totals, fits_in_row }

// Some members of one level, whose ids are in a row.
data Span { first: Id, count: Size }

// Each combination of one member from every dimension's span.
pub type Keys { spans: List<Span>, pub readonly count: Size }
  claim @count == combinations(@spans, 0)
  claim @count == 0 or every span in @spans { span.first + span.count <= 1 << 32 }

// Returns the keys of a grain that have this member. Returns none if the grain is by another level
// of that dimension, or there would be more than `most` keys.
internal fn Keys.of_member(
  hierarchies: [Hierarchy],
  grain: Grain,
  level: Level,
  member: Id,
  most: Size,
) -> Keys? {
  proved require grain.size == hierarchies.size, reaches(grain, level), most <= 1 << 32
  proved require every dimension, depth in grain { depth <= hierarchies[dimension].level_count() }
  claim if result is some(keys) {
    grain[level.dimension] == level.depth and every key: List<Id> {
      if is_key(hierarchies, key, grain) { keys.has(key) == (key[level.dimension] == member) }
    }
  }

  claim never panics

  if grain[level.dimension] != level.depth { return none }
  spans = List.filled_by(grain.size, dimension => if dimension == level.dimension {
    Span { first: member, count: 1 }
  } else {
    Span { first: 0, count: hierarchies[dimension].member_count(grain[dimension]) }
  })

  var count: Size = 1
  for dimension, span in reverse spans {
    invariant count == combinations(spans, dimension)
    invariant count == 0 or every at in dimension..spans.size { spans[at].count <= most }

    product = try count.checked_mul(span.count)
    if product > most { return none }
    count = product
  }

  Keys { spans, count }
}

// Totals the rows of a finer table that have one of these keys, in the groups of the grain `to`.
internal fn Keys.total_rows(self, hierarchies: [Hierarchy], finer: Totals, to: Grain) -> Totals {
  proved require finer.has_real_groups(hierarchies), covers(finer.grain, to), is_plausible(finer)
  claim result.grain == to and result.columns.size == finer.columns.size
  claim every group: List<Id>, part: Part {
    result.held(group, part) == @sum_of_first(@count, finer, hierarchies, to, group, part)
  }

  claim never panics

  var totals = Totals.new(to, finer.columns.size)
  var key = List<Id>(), scratch = Scratch.new(finer.columns.size)
  for number in 0..@count {
    invariant totals.grain == to and totals.columns.size == finer.columns.size
    invariant scratch.change.tallies.size == finer.columns.size
    invariant every group: List<Id>, part: Part {
      totals.held(group, part) == @sum_of_first(number, finer, hierarchies, to, group, part)
    }

    @write(number, edit key)
    prove every group: List<Id>, part: Part {
      @sum_of_first(number + 1, finer, hierarchies, to, group, part)
        == @sum_of_first(number, finer, hierarchies, to, group, part)
          + finer.share(key, hierarchies, to, [], group, part)
    } by {
      one_more_key(self, number, key, finer, hierarchies, to, group, part)
    }

    at = finer.rows.position(key) else continue
    spec coarse = lifted(hierarchies, key, finer.grain, to)
    prove every part: Part {
      fits_in_row(totals.held(coarse, part) + finer.held(key, part), part)
    } by {
      lookups_are_within(self, number + 1, finer, hierarchies, to, coarse, part)
    }

    totals.add_row(hierarchies, finer, at, :plus, edit scratch)
  }

  totals
}

// Overwrites `key` with the one that has this number. The caller provides the list, so that a loop
// doesn't allocate one for each key.
fn Keys.write(self, number: Size, edit key: List<Id>) {
  proved require number < @count
  claim @has(key) and every other: List<Id> {
    if @has(other) { (@number_of(other) == number) == (other == key) }
  }

  claim never panics

  key.clear()
  var rest = number
  for dimension, span in @spans {
    invariant key.size == dimension and rest < combinations(@spans, dimension)
    invariant every other: List<Id> {
      if @has(other) {
        (@number_of(other) == number)
          == (other[..dimension] == key and number_from(@spans, other, dimension) == rest)
      }
    }

    key.push(Id(span.first + rest % span.count))
    rest /= span.count
  }
}

spec fn Span.has(self, member: Id) -> Bool { @first <= member < @first + @count }

pub spec fn Keys.has(self, key: [Id]) -> Bool {
  key.size == @spans.size and every dimension, span in @spans { span.has(key[dimension]) }
}

pub spec fn Keys.number_of(self, key: [Id]) -> Int {
  claim if @has(key) { 0 <= result < @count } by { numbers_fit(self, key, 0) }

  number_from(@spans, key, 0)
}

pub spec fn Keys.is_among_first(self, count: Int, key: [Id]) -> Bool {
  @has(key) and @number_of(key) < count
}

// Adds up the rows that have one of the first `count` keys, and are beneath a group of the grain
// `to`.
pub spec fn Keys.sum_of_first(
  self,
  count: Int,
  finer: Totals,
  hierarchies: [Hierarchy],
  to: [Depth],
  group: [Id],
  part: Part,
) -> Int {
  finer.rows.entry_list().sum(row => {
    if @is_among_first(count, row.key) {
      finer.share(row.key, hierarchies, to, [], group, part)
    } else {
      0
    }
  })
}

// How many ways there are to choose the members of this dimension and the later ones.
spec fn combinations(spans: [Span], dimension: Int) -> Int {
  decreases spans.size - dimension
  claim result >= 0

  span = spans.get(dimension) else return 1
  span.count * combinations(spans, dimension + 1)
}

// Which of those ways a key has. Each member is a digit, and the first is the lowest.
spec fn number_from(spans: [Span], key: [Id], dimension: Int) -> Int {
  decreases spans.size - dimension

  span = spans.get(dimension) else return 0
  (key.get(dimension) else 0) - span.first + span.count * number_from(spans, key, dimension + 1)
}

proof fn numbers_fit(keys: Keys, key: [Id], dimension: Int) {
  decreases keys.spans.size - dimension
  require dimension >= 0
  claim if keys.has(key) {
    0 <= number_from(keys.spans, key, dimension) < combinations(keys.spans, dimension)
  }

  if dimension < keys.spans.size { numbers_fit(keys, key, dimension + 1) }
}

proof fn one_more_key(
  keys: Keys,
  number: Int,
  key: [Id],
  finer: Totals,
  hierarchies: [Hierarchy],
  to: [Depth],
  group: [Id],
  part: Part,
) {
  require keys.has(key),
    every other: List<Id> {
      if keys.has(other) { (keys.number_of(other) == number) == (other == key) }
    }

  claim keys.sum_of_first(number + 1, finer, hierarchies, to, group, part)
    == keys.sum_of_first(number, finer, hierarchies, to, group, part)
      + finer.share(key, hierarchies, to, [], group, part)
}

// The rows that some lookups find add up to no more than a full map could.
proof fn lookups_are_within(
  keys: Keys,
  count: Int,
  finer: Totals,
  hierarchies: [Hierarchy],
  to: [Depth],
  group: [Id],
  part: Part,
) {
  require is_plausible(finer)
  claim is_within(keys.sum_of_first(count, finer, hierarchies, to, group, part), part, max_entries)

  sum_is_within(
    finer.rows.entry_list(),
    part,
    row => if keys.is_among_first(count, row.key) {
      finer.share(row.key, hierarchies, to, [], group, part)
    } else {
      0
    },
    row => row.value,
  )
}
