# subtotals

A Stet package for a map that's keyed by several hierarchical dimensions. It keeps the subtotals
that you choose up to date through every edit, and answers each query from the smallest stored
table that can. Add it to your program with `stet add PATH/TO/THIS/FOLDER local/subtotals`.

```stet
import local/subtotals { Dimension, Filter, SubtotalMap }

fn main() {
  var sales = SubtotalMap.new([
    Dimension { name: "place", levels: ["country", "region", "shop"] },
    Dimension { name: "time", levels: ["month", "day"] },
  ])

  sales.add_members("place", ["France", "North", "Lille"])
  sales.add_members("place", ["Belgium", "Flanders", "Ghent"])
  sales.add_members("time", ["2027-01", "2027-01-04"])
  sales.keep(["country", "month"])

  sales.add(["Lille", "2027-01-04"], 120)
  sales.add(["Ghent", "2027-01-04"], 70)
  sales.move("shop", "Lille", to: "Flanders")

  answer = sales.query(["country"], [Filter { level: "month", members: ["2027-01"] }])
  for row in answer.rows { Console.print("{row.labels[0]}: {row.sum}") }  // Belgium: 190
  Console.print("from {answer.source.levels.join(" and ")}")  // from country and month
}
```

demo/main.stet is a longer example, which `stet run demo/main.stet` builds and runs.

## The calls

| Call | What it does |
|-|-|
| `SubtotalMap.new(dimensions)` | Makes an empty map. Each dimension lists its levels, coarsest first. |
| `add_members(dimension, path)` | Declares the members of a path that are new. The path starts at the coarsest level. |
| `move(level, member, to)` | Puts a member under a new parent, along with all its amounts. |
| `members(level)`, `parent(level, member)` | Read the hierarchy. |
| `set(key, amount)`, `add(key, amount)` | Replace an entry's amount, or add to it. Both create the entry if it's missing. |
| `get(key)`, `remove(key)` | Return an entry's amount, or none if there's no entry. |
| `entry_count()` | Counts the entries. |
| `keep(levels)`, `discard(levels)` | Start or stop keeping a table of subtotals, at any time. |
| `tables()` | Lists the stored tables and their sizes. |
| `query(by, filters)` | Groups by any levels. An entry counts if it's beneath some member of every filter. |

- A key names a member of each dimension's finest level, in the order of the dimensions.
- No two levels may share a name, and nor may two members of one level. So call a month "2027-01",
  and not "January".
- A dimension that `keep` or `query` doesn't mention is totaled as a whole.
- An answer has `rows`, sorted by their labels, and the `source` table that they came from. A row
  has `labels`, a `sum` and its number of `entries`. `answer.sum_of(labels)` looks one up.
- Amounts are Ints and sums are i128s, so a sum can't overflow.
- A call that's refused, such as one with a name that was never declared, fails with a `Problem`
  (problem.stet).

## What it costs

An edit updates one row of each stored table. A query reads every row of the table that it uses,
even if it has a filter. A move makes one query for the member's amounts, so if you move shops
often, keep a table that's by shop. These are rough times for a million entries and two tables of
subtotals, from test/million.stet.

| Call | Time |
|-|-|
| An edit | 0.5 µs |
| A query from a table of 100 rows | 5 µs |
| A query or a move that reads all the entries | 15 ms |
| A move that reads a table of 34,000 rows | 0.4 ms |
| A query that returns a million rows | 1 s |

## What's proved

These are proved of core/, where levels and members are numbers, for every call that returns.
- Every subtotal has the sum and the number of the entries beneath it, after any edit, move or new
  member.
- A query's totals are those of the entries that pass its filters, whichever table it reads.
- A query has a row for a group exactly when such an entry is beneath it, even if the sum is zero.
- A query reads a stored table that can answer it, and no other that can has fewer rows.
- Setting or removing an entry does just that, and leaves the other entries alone.
- A move gives the member its new parent, and changes no entry and no other parent.

It's also proved that each of the calls above leaves the map as it was if it's refused.

The rest is only tested: turning names into numbers and back, `add`'s arithmetic, which calls are
refused, the order of rows, and how the source is described. Besides examples, generated runs of
calls are compared with a model that keeps no totals (tests/model.tests). Indexes and arithmetic
that aren't proved safe are checked at run time.
