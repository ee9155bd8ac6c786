// The keys that a member could have in a table. They're numbered, so that a loop can try each one.

import ./grain { Grain, Level, is_key, reaches }
import ./hierarchy { Hierarchy, Id }

// Some members of one level, whose ids are in a row.
data Span { first: Id, count: Size } where first + count <= 1 << 32

// Each combination of one member from every dimension's span.
pub type Keys { spans: List<Span>, pub readonly count: Size }
  claim @count == combinations(@spans, 0)

// Returns the keys of a grain that have this member. Returns none if the grain is by another level
// of that dimension, or there would be more than `most` keys.
internal fn Keys.of_member(
  hierarchies: [Hierarchy],
  grain: Grain,
  level: Level,
  member: Id,
  most: Size,
) -> Keys? {
  proved require grain.size == hierarchies.size, reaches(grain, level)
  claim never panics

  if grain[level.dimension] != level.depth { return none }
  spans = List.filled_by(grain.size, dimension => if dimension == level.dimension {
    Span { first: member, count: 1 }
  } else {
    Span { first: 0, count: hierarchies[dimension].member_count(grain[dimension]) }
  })

  var count: Size = 1
  for span in reverse spans {
    product = try count.checked_mul(span.count)
    if product > most { return none }
    count = product
  }

  Keys { spans, count }
}

// Overwrites `key` with the one that has this number. The caller provides the list, so that a loop
// doesn't allocate one for each key.
internal fn Keys.write(self, number: Size, edit key: List<Id>) {
  proved require number < @count
  claim never panics

  key.clear()
  var rest = number
  for span in @spans {
    key.push(Id(span.first + rest % span.count))
    rest /= span.count
  }
}

spec fn combinations(spans: [Span], from: Int) -> Int {
  decreases spans.size - from

  if 0 <= from < spans.size { spans[from].count * combinations(spans, from + 1) } else { 1 }
}
