# Notes

## Rules that must always hold
1. For every measure, every subtotal equals the sum of the entries beneath it, after any call. So a
   query's answer is what adding up the entries would give, whichever tables are kept.
2. A query uses the stored table with the fewest rows that can answer it, and says which.
3. A group disappears when its last entry does, and a group that sums to zero stays.
4. A missing amount isn't zero, and an amount of 0 is held like any other. An entry holds at least
   one amount, and goes when its last one does.
5. A member that moves takes all its amounts with it, in every measure, and even those of past days.
   None is lost or counted twice.
6. Measures never mix. Each one's sums and counts are what a map that held it alone would give,
   whatever is done to the others. Scaling one changes only its own amounts and sums, and no count.
   If the fraction equals 1, it changes nothing.
7. A call that breaks no rule is accepted, and one that's refused changes nothing. No call panics.

## Other rules
- A query that no entry passes has no rows, even if it groups by nothing. No entry passes a filter
  that has no members.
- An answer keeps the measures that the map had when it was queried. Looking up any other is
  refused, even if no row has those labels.
- An edit is refused for its key, then for its measures' names, and then for an amount of the entry
  that would leave the range of an Int. If several measures are at fault, the refusal names the
  first that the call lists. The plain `add` names none, and fails with `amount_out_of_range`.
- Scaling is refused for an unknown measure, then for a denominator that isn't positive, and then
  for the range. The denominator is checked even if the measure has no amounts.
- `get`, `remove` and filters refuse a member that was never declared, so that a typo isn't taken
  for missing data.
- `add_members` refuses a path that gives a member a different parent, even if that was its parent
  before a move.
- A dimension's levels form one chain, so weeks and months can't both be above days.
- Names are compared and sorted byte by byte.
