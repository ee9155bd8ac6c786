# Notes

## Open questions
- Can an entry hold several measures, such as revenue and units? The spec says "measures" and
  "amounts". Here a key holds one whole number, so two measures take two maps.
- Does inserting under a key that's in use replace its amount or add to it? There's a call for
  each: `set` and `add`.
- Does a move rewrite the past? Here it does: all of a shop's amounts go to its new region,
  whatever their day.
- How fast does a move have to be? Here it reads a whole table, which is all the entries unless a
  suitable subtotal is kept (README.md), so moving many members is slow on a large map. An index of
  each member's entries would avoid that, at a cost in memory and on every edit.

## Rules that must always hold
1. Every subtotal equals the sum of the detailed entries beneath it, after any edit.
2. A query's answer is what adding up the detailed entries would give, whichever tables are kept.
3. A query uses the stored table with the fewest rows that can answer it, and says which.
4. A group disappears when its last entry does, and a group that sums to zero stays.
5. A member that moves takes its amounts with it. None is lost or counted twice.
6. A call that's refused changes nothing.
7. A call that breaks no rule is accepted, and no call panics.

## Other rules
- If tables tie for the fewest rows, a subtotal is used before the detailed entries, and the
  subtotal that was kept first before a later one.
- A table can answer a query if, in each dimension, it's at least as fine as every level that the
  query groups or filters by. Which members a filter names makes no difference.
- A query that no entry passes has no rows, even if it groups by nothing.
- A filter with no members passes nothing.
- An amount of 0 is an entry like any other. Only `remove` takes an entry away.
- `add` is refused if the entry's own amount would leave the range of an Int.
- `get`, `remove` and filters refuse a member that was never declared, so that a typo isn't taken
  for missing data.
- `add_members` never moves a member. A path that gives one a different parent is refused, even if
  that was its parent before a move.
- A member stays declared when its entries are gone. Members can't be removed or renamed.
- A dimension's levels form one chain, so weeks and months can't both be above days.
- If `keep` or `discard` is given several levels of one dimension, the finest counts.
- Names are compared and sorted byte by byte.
