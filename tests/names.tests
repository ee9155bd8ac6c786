// Names are compared and sorted byte by byte, so none of these may be taken for another.

import subtotals { Dimension, Filter, SubtotalMap }

const long_name = "long ".repeat(60)

// In byte order. Neighbors differ in ways that code might ignore: case, spaces, accents, leading
// zeros, a separator, or the end of a long name.
pub const look_alikes: List<Text> = [
  "",
  "\0",
  "\t",
  " ",
  " shop",
  "/",
  "09",
  "10",
  "9",
  "SHOP",
  "Shop",
  "Shop ",
  "Z",
  "_",
  "a",
  "a\0",
  "a b",
  "a,",
  "a/",
  "a/a",
  "aa",
  "e",
  "e\u{301}",
  long_name + "1",
  long_name + "2",
  "shop",
  "shop ",
  "shops",
  "z",
  "É",
  "é",
  "\u{ff5e}",
  "\u{1f3ea}",
]

expect every at in 1..look_alikes.size { look_alikes[at - 1].bytes < look_alikes[at].bytes }

test "rows are sorted by their first label's bytes and then their second's, and each is found" {
  var map = SubtotalMap.new([
    Dimension { name: "from", levels: ["sender"] },
    Dimension { name: "to", levels: ["receiver"] },
  ])

  for name in reverse look_alikes {
    map.add_members("from", [name])
    map.add_members("to", [name])
  }

  pairs = look_alikes.flat_map(first => look_alikes.map(second => [first, second]))
  for at, pair in reverse pairs { map.set([pair[0], pair[1]], at) }

  answer = map.query(["sender", "receiver"])
  expect answer.rows.size == pairs.size
  for at, pair in pairs {
    expect answer.rows[at].labels == pair and answer.sum_of([pair[0], pair[1]]) == at
  }
}

test "dimensions and levels may have names that look alike" {
  var map = SubtotalMap.new(look_alikes.map(name => Dimension { name, levels: [name] }))
  for name in look_alikes { map.add_members(name, [name]) }
  for name in look_alikes { expect map.members(name) == [name] }
  expect map.tables()[0].levels == look_alikes
}

test "a name that only looks like a declared one is refused" {
  name = look_alikes[each(0..look_alikes.size)]
  var map = SubtotalMap.new([Dimension { name, levels: [name] }])
  map.add_members(name, [name])
  map.set([name], 1)
  expect map.query([name]).sum_of([name]) == 1

  for other in look_alikes {
    if other == name { continue }
    filter = Filter { level: name, members: [other] }
    expect map.add_members(other, []) fails :unknown_dimension(named) and named == other
    expect map.members(other) fails :unknown_level(named) and named == other
    expect map.get([other]) fails :unknown_member(level, named) and level == name and named == other
    expect map.query([], [filter]) fails :unknown_member(_, named) and named == other
    expect map.query([name]).sum_of([other]) is none
  }
}
