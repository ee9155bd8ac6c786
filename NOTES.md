# Notes

## Open questions
- **Do moves have to be quick in very sparse maps too?** The ticket "Mend slow moves and slow
  scaling" asks for it in maps like its own two, and lets README.md name the moves that still read a
  whole table. They include a customer's move among sales by customer, product and day, unless a
  coarser table by customer will do. Mending that takes an index of each member's entries. At 8
  bytes an entry for each dimension, the ticket's fifth more memory would cover only two dimensions.

## Rules that must always hold
1. For every measure, every subtotal equals the sum of the entries beneath it, after any call.
2. A query's answer is what adding up the detailed entries would give, whichever tables are kept.
3. A query uses the stored table with the fewest rows that can answer it, and says which.
4. A group disappears when its last entry does, and a group that sums to zero stays.
5. A member that moves takes its amounts with it, in every measure. None is lost or counted twice.
6. A call that's refused changes nothing, in any measure.
7. A call that breaks no rule is accepted, and no call panics.
8. Measures never mix. Each one's sums and counts are what a map that held it alone would give,
   whatever is done to the others.
9. A missing amount isn't zero. An entry holds at least one amount, and goes when its last one does.
10. Scaling a measure changes no other measure, and no count.
11. Scaling by a fraction that equals 1 changes nothing.

## Other rules
- If tables tie for the fewest rows, a subtotal is used before the detailed entries, and the
  subtotal that was kept first before a later one.
- A table can answer a query if, in each dimension, it's at least as fine as every level that the
  query groups or filters by. Which members a filter names makes no difference.
- A query that no entry passes has no rows, even if it groups by nothing.
- A filter with no members passes nothing.
- An amount of 0 is held like any other, and keeps its entry.
- Adding is refused if one of the entry's own amounts would leave the range of an Int. `add_amounts`
  names that measure. The plain `add` names none, and fails with `amount_out_of_range` on any map.
- An edit's key is checked first, then its measures' names, and then the range. If several measures
  are at fault, the refusal names the first that the call lists.
- Scaling is refused for an unknown measure, then for a denominator that isn't positive, and then
  for an amount that would leave the range of an Int. The denominator is checked even if the measure
  has no amounts.
- Looking up an unknown measure in an answer is refused even if no row has those labels.
- An answer keeps the measures that the map had when it was queried.
- A move rewrites the past: all of a shop's amounts go to its new region, whatever their day.
- `get`, `remove` and filters refuse a member that was never declared, so that a typo isn't taken
  for missing data.
- `add_members` never moves a member. A path that gives one a different parent is refused, even if
  that was its parent before a move.
- A dimension's levels form one chain, so weeks and months can't both be above days.
- If `keep` or `discard` is given several levels of one dimension, the finest counts.
- Names are compared and sorted byte by byte.
