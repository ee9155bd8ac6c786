# subtotals

This Stet package stores detailed amounts, such as sales by shop and day, and answers questions
about their totals, such as sales by country and month. You choose which subtotals it keeps. It
keeps them right through every edit, even when a shop moves to another region, and it answers each
query from the smallest table that can. A dashboard then needn't add up every sale for each report.

Start with [the words](#the-words-that-this-page-uses) and [a first program](#a-first-program), and
read [the warnings](#warnings) before you store real data. The rest of this page has
[the calls](#the-calls), [what's proved](#whats-proved), [what's only tested](#whats-only-tested)
and [what it costs](#what-it-costs).

## The words that this page uses

- A **dimension** is one way to divide the amounts up, such as by place or by time.
- A **level** is one degree of detail in a dimension. The levels of place might be country, region
  and shop, from the coarsest to the finest.
- A **member** is one thing on a level, as Lille is a shop. Unless it's on the coarsest level, it
  has a **parent** on the level above. Lille is under the region North, which is under France.
- A **key** names a member of each dimension's finest level, in the order of the dimensions, as in
  `["Lille", "2027-01-04"]`.
- A **measure** is a kind of amount, such as revenue or cost. Amounts are whole numbers.
- An **entry** is what's stored under one key. It holds an amount of one or more measures.
- A **table** holds the totals for one combination of levels, such as country and month. It has a
  **row** for each **group** of members that has entries beneath it, such as France in January. The
  entries themselves are the most detailed table. The others, which you choose to keep, are
  **subtotals**.

A `SubtotalMap`, or a **map** for short, holds all of these.

## A first program

Make an empty program, and add this package to it.

```sh
stet new dashboard tool empty
cd dashboard
stet add PATH/TO/THIS/FOLDER local/subtotals
```

Replace src/main.stet with this.

```stet
import local/subtotals { Dimension, Filter, SubtotalMap }

fn main() {
  // Each dimension lists its levels, coarsest first.
  var sales = SubtotalMap.new([
    Dimension { name: "place", levels: ["country", "region", "shop"] },
    Dimension { name: "time", levels: ["month", "day"] },
  ])

  // Declare members before you use them, and choose the subtotals to keep.
  sales.add_members("place", ["France", "North", "Lille"])
  sales.add_members("place", ["Belgium", "Flanders", "Ghent"])
  sales.add_members("time", ["2027-01", "2027-01-04"])
  sales.keep(["country", "month"])

  // Store two entries. Lille then moves to a region of Belgium, and takes its amount along.
  sales.add(["Lille", "2027-01-04"], 120)
  sales.add(["Ghent", "2027-01-04"], 70)
  sales.move("shop", "Lille", to: "Flanders")

  // Ask for January's totals by country.
  answer = sales.query(["country"], [Filter { level: "month", members: ["2027-01"] }])
  for row in answer.rows { Console.print("{row.labels[0]}: {row.sum}") }
  Console.print("from {answer.source.levels.join(" and ")}")
}
```

Run it with `stet run`. France has no entries left, so it has no row. The last line names the table
that gave the answer.

```text
Belgium: 190
from country and month
```

For a longer example, run `stet run demo/main.stet` in this package's folder.

### Several measures

That map had one measure, but a map can have several. The first is its **main measure**, which
`set`, `add`, `get` and a row's `sum` are about. This program prints `cost 25 over 1`, because only
one of France's two entries has a cost.

```stet
import local/subtotals { Dimension, SubtotalMap }

fn main() {
  place = Dimension { name: "place", levels: ["country", "shop"] }
  var sales = SubtotalMap.new([place], measures: ["revenue", "units", "cost"])
  sales.add_members("place", ["France", "Lille"])
  sales.add_members("place", ["France", "Paris"])

  sales.add_amounts(["Lille"], [("revenue", 120), ("units", 3)])
  sales.add_amounts(["Paris"], [("revenue", 70), ("units", 2), ("cost", 25)])

  // Lille's cost is missing, and not zero, so it isn't counted.
  if sales.query(["country"]).tally_of(["France"], "cost") is some(cost) {
    Console.print("cost {cost.sum} over {cost.count}")
  }
}
```

## Warnings

- **A member can't be removed or renamed.** Check a path before you add it, since one of just
  `["Nice"]`, with the country left out, lists Nice as a country from then on.
- **Don't make members of things that keep coming and going,** such as orders. A member takes
  [memory](#memory) even if it has no entries, and only a new map gets that back.
- **Scaling down can lose a whole total for good.** At 1/100, a million amounts of 40 cents each
  become 0, so their sum goes from 40,000,000 to 0. That isn't refused, and scaling back up doesn't
  undo it. Keep amounts in the small unit, such as cents, and divide the sums for display.
- **Make a long list, such as accounts, a dimension and not a list of measures.** Each measure takes
  [memory](#memory) in every row, even where it's missing. In a dimension, only the amounts that
  exist take room.
- **A query reads every row of the table that it uses,** even if it has a filter. So do
  [some moves](#moves). Keep subtotals that suit the ones that you make often.

## The calls

A call that's refused, such as one with a name that was never declared, changes nothing and fails
with a `Problem`. problem.stet lists the reasons.

### Making a map and its members

| Call | What it does |
|-|-|
| `SubtotalMap.new(dimensions, measures)` | Makes an empty map. If `measures` is left out, there's one, named "amount". |
| `add_members(dimension, path)` | Declares the members of a path that are new. The path starts at the coarsest level. |
| `move(level, member, to)` | Puts a member under a new parent, along with all its amounts. |
| `members(level)` | Lists a level's members, in the order that they were declared. |
| `parent(level, member)` | Returns a member's parent, or none on the coarsest level. |

No two levels may share a name, and nor may two members of one level. So call a month "2027-01", and
not "January".

### Storing and reading entries

| Call | What it does |
|-|-|
| `set(key, amount)`, `add(key, amount)`, `get(key)` | Set, add to or read the main measure's amount alone. |
| `set_amounts(key, amounts)`, `add_amounts(key, amounts)` | Replace the amounts of the named measures, or add to them. |
| `get_amounts(key)` | Lists a key's amounts in the order of `measures()`, with none for each that's missing. |
| `clear_amounts(key, measures)` | Makes those measures' amounts missing. An entry goes when its last amount does. |
| `remove(key)` | Removes the whole entry. Returns its main amount, or none if that's missing. |
| `entry_count()` | Counts the entries. |

Adding to a missing amount starts from zero. An edit that takes a list of measures has to name at
least one, and none twice. It's made whole, or refused whole.

### Keeping subtotals

| Call | What it does |
|-|-|
| `keep(levels)`, `discard(levels)` | Start or stop keeping a table of subtotals, at any time. |
| `tables()` | Lists the subtotals in the order that they were kept, and then the entries, each with its number of rows. |

A dimension that `levels` doesn't mention is totaled as a whole. If it has several levels of one
dimension, the finest counts.

### Asking for totals

| Call | What it does |
|-|-|
| `query(by, filters)` | Groups the entries by any levels, and returns an `Answer`. A dimension that `by` doesn't mention is totaled as a whole. |
| `answer.sum_of(labels)` | Looks up the main measure's sum in one row. |
| `answer.tally_of(labels, measure)` | Looks up any measure's `Tally` in one row. |
| `row.tallies()` | Lists a row's `Tally` for each of `answer.measures`. |

A `Filter` names a level and some of its members. An entry counts in the answer if it's beneath some
member of every filter.

A table can answer a query if, in each dimension, it's at least as fine as every level that the
query groups or filters by. Which members a filter names makes no difference. Of those tables, the
query uses the one with the fewest rows, or in a tie the first in `tables()`.

An answer has `rows`, sorted by their labels, and the `source` table that they came from. A row's
`labels` name its member of each level in `by`. It also has the main measure's `sum`, and its number
of `entries`. Amounts are Ints and sums are i128s, so a sum can't overflow.

A `Tally` has one measure's `sum`, and the `count` of the row's entries that hold that measure.
Divide by that count for an average, and mind that it may be 0.

### Changing the measures

| Call | What it does |
|-|-|
| `measures()` | Lists the measures, in the order that they were declared. |
| `add_measure(name)` | Adds a last measure, which has no amounts. |
| `drop_measure(name)` | Drops any measure but the main one, with its amounts and the entries that held nothing else. |
| `scale(measure, numerator, denominator)` | Multiplies each of a measure's amounts by a fraction, and rounds it to the nearest whole number. A half rounds away from zero. |

No two measures may share a name, but one may have the name of a level or a member.

`scale("budget", 103, 100)` raises a budget by 3%. The denominator has to be positive, and each
rounded amount has to fit in an Int. A missing amount stays missing. A sum then adds up the rounded
amounts, so it may not be the old sum times the fraction. At 103/100, 50 and 50 become 52 and 52,
and their sum is 104, not 103.

## What's proved

These rules are proved of the calls above, for any dimensions, measures and names.
- After any call, every subtotal matches the entries beneath it. It has the right number of entries,
  and the right sum and count for each measure.
- There's an entry under a key exactly when it has an amount of some measure.
- Each row of an answer matches the entries that are beneath its labels and pass the filters. A
  group has a row exactly when it has such an entry, even if its sums are zero.
- Measures never mix. A measure's sums and counts come from its own amounts alone, and changing,
  adding or dropping another measure leaves them as they were.
- Rows are sorted by their labels, and no two have the same ones. `sum_of` and `tally_of` find the
  row that has the given labels, or return none if there isn't one.
- A query picks the table with the fewest rows that can answer it, and names it as its source. In a
  tie, it picks the first in `tables()`. `keep` picks the table that it adds up in the same way.
- `set`, `add`, `remove`, `set_amounts`, `add_amounts` and `clear_amounts` do to their entry what
  "The calls" says, and leave the other entries alone.
- `add_measure` puts its measure last, with no amounts. `drop_measure` drops just the one that it's
  given, and keeps the others in order. No other call changes the measures.
- `scale` multiplies each amount exactly, and rounds it to the nearest whole number, with a half
  going away from zero. A missing amount stays missing, and no count changes. With a fraction that
  equals 1, it changes nothing.
- `add_members` declares its path, and adds or moves no other member. `move` gives the member its
  new parent, and changes no other parent. Neither changes an entry.
- `keep` and `discard` add or drop just the table that they're given. No other call changes which
  tables are kept.
- `get`, `get_amounts`, `entry_count`, `measures`, `members`, `parent` and `tables` report what the
  map holds.
- A call is refused exactly when one of the reasons in problem.stet applies, and then it changes
  nothing. If several arguments are wrong, its `Problem` is about the first.
- Every call returns or is refused. None panics or loops forever, and no sum overflows.

The proofs stop at these points.
- They assume that memory doesn't run out, and that a map has fewer than 2^32 entries, and fewer
  than 2^32 members on each level.
- They say nothing about time. A query or a `keep` should read only the table that it picks, and an
  edit of an entry, `add_members` or `discard` should scan none. That's proved only of the package's
  usual way to scan, `Totals.add_all`. A scan that's written another way would go unnoticed.
- A call that's added to the package later has to keep the subtotals right, and not panic
  (proofs/no_panics.stet). If it's a method, it also has to change nothing if it's refused. It needs
  claims of its own for the rest, including that it comes to an end.

The first two rules are claimed in core/cube.stet, and the rest in subtotals.stet and answer.stet.
Their terms are defined in meaning.stet, refusals.stet, measures.stet and core/fraction.stet.

## What's only tested

Tests check these on some inputs, and no proof covers them.
- Each `Problem` has the right words, and names the right fault if one argument has several.
- A map that's made without a list of measures has one named "amount". With one measure, a row
  equals `Row { labels, sum, entries }`.
- On a million keys, one map of three measures loads faster than three maps, in at most three
  quarters of their memory (test/three_measures.stet).
- On a million entries, an `add` takes at most a twentieth as long as a scan of them. So does a
  query, a `keep` or a move that a small table can serve (test/million.stet). Only such times show
  which table a move reads. The figures under "What it costs" were measured, and aren't checked.
- Moving 100,000 of a million customers, or 1,000 shops of 1,000 entries each, takes under 2 s
  (test/many_moves.stet). In drawn maps of up to four dimensions, a move takes at most five times as
  long among 20,000 members as among ten (test/crowded_moves.stet).
- Scaling takes at most twice as long with the tables kept in one order as in another, and no longer
  than loading with them kept (test/many_tables.stet, test/million.stet).
- A new program that adds the package can run the examples above, and prove claims of its own that
  rest on the package's, including `claim never panics` (test/importer.sh). The stricter line
  `must not panic` is refused in a program that edits or queries a map.

Besides examples, generated runs of calls (tests/runs.tests) are compared with a model that keeps no
totals (tests/model.tests). They use up to five dimensions of up to six levels, up to five measures,
and names that differ only in case, spaces or accents. One has enough members for moves to look
their rows up. Another compares each measure with a map that holds it alone (tests/tallies.tests).

Some indexes and sums are still checked at run time too, though the proofs show that those checks
can't fail.

## What it costs

### Time

These are rough times for a million entries and two tables of subtotals, from test/million.stet.
The map has one measure.

| Call | Time |
|-|-|
| An edit | 0.5 µs |
| A query from a table of 100 rows | 5 µs |
| A query that reads all the entries | 15 ms |
| A move that looks up a shop's 1,000 entries | 0.3 ms |
| A move that looks up its 34 rows by month | 20 µs |
| Scaling every entry | 60 ms |
| A query that returns a million rows | 1 s |

- An edit updates one row of each stored table. It takes time for every measure, even those that it
  doesn't name, which came to about 25 µs in a map of 1,000 measures.
- A query reads every row of the table that it uses.
- `drop_measure` looks at every entry.
- `scale` reads each entry's amount of its measure. Then it adds that measure up again for each
  subtotal, from the smallest finer one, or else from the entries. Other measures cost it nothing,
  and the order in which the tables were kept makes no difference. It takes no longer than loading
  the entries would, with the same tables already kept.

### Memory

**Plan on 50 bytes for each measure in each row** of each table, even where the measure is missing.
`add_measure` makes that room at once. The numbers take 24 bytes, but the measured peak is up to
twice that while tables grow. With 1,000 measures, 100,000 entries of one amount each peaked at
4.2 GB.

A few measures are still cheaper in one map than in several. With three measures on each of a
million keys, one map loads in about 0.6 s and takes 140 MB. Three maps take 1.5 s and 290 MB
(test/three_measures.stet).

A member with a short name takes about 70 bytes. Ten million orders, each a member, took about
650 MB, though only 1,000 had an entry at any time.

### Moves

A move needs the member's amounts, in enough detail for every subtotal that's by a level above the
member. If there's no such subtotal, it reads nothing. Otherwise it takes them from the table that a
query for them would use.

Usually it looks up each key that the member could have in that table, so other members' entries
cost it nothing. That's 1,000 keys for a shop in a table by shop and 1,000 days, even if the shop
has no entries. It's one key for a customer in a map of one dimension, so moving 100,000 of a
million customers takes about 0.1 s (test/many_moves.stet).

Two kinds of move read the whole table instead, which takes about as long as a query that reads it.
- A move reads it all if the table is by a finer level than the member's, as when a region moves and
  no subtotal by region will do. That never happens to a member of a dimension's finest level.
- A move also reads it all if the member could have so many keys that lookups might be slower.
  Lookups are used if the table has 32 rows for each key and each dimension, which is 64 rows a key
  in two dimensions. So it's read whole if there are only a few dozen shops, or if nearly all keys
  are unused, as with a million sales by customer, product and day.

If such moves are frequent, keep one table that's by the member's level and by the other levels of
the subtotals above it. Beside `["country", "month"]`, that's `["region", "month"]` for regions, and
`["shop", "month"]` for shops.
