# Notes

## Open questions
- Can an entry hold several measures, such as revenue and units? The spec says "measures" and
  "amounts". Here a key holds one whole number, so two measures take two maps.
- Does inserting under a key that's in use replace its amount or add to it? There's a call for
  each: `set` and `add`.
- Does a move rewrite the past? Here it does: all of a shop's amounts go to its new region,
  whatever their day.

## Rules that must always hold
1. Every subtotal equals the sum of the detailed entries beneath it, after any edit.
2. A query's answer is what adding up the detailed entries would give, whichever tables are kept.
3. A query uses the stored table with the fewest rows that can answer it, and says which.
4. A group disappears when its last entry does, and a group that sums to zero stays.
5. A member that moves takes its amounts with it. None is lost or counted twice.
6. A call that's refused changes nothing.
