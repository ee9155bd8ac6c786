# Reviews

## 2027-01-07, at 3816feb: no bug found

### What was tried
- A program that imports the package was compared with a new model, written in Python with exact
  fractions. Over 2,000 maps and 960,000 calls, every row, source table and refusal agreed. The runs
  mixed all the calls, on maps of zero to four dimensions. They had tied tables, repeated levels,
  empty filters, the highest and lowest amounts and fractions, and copies that were edited apart.
  Names were empty, long, alike but for case or accents, or had NULs or emoji.
- Maps of a million entries were timed: 1,000 shops by 1,000 days with up to 15 subtotals, a million
  customers in one dimension, and 6 and 20 dimensions. Removing and setting every entry again, a
  million refused edits, a filter of a million members and a `drop_measure` that empties the map
  each took under a second.
- Slips were made in a copy. The proofs caught a `keep` that keeps nothing and a query that loses
  its rows, though `--list-claims` calls both functions' claims "weak". They caught a new call that
  can panic. They passed a query that also reads every entry, a gap that README.md names.

### For the owner to decide
README.md or NOTES.md names each of these, and each could hurt a user.
1. **Scaling down can lose much of a total, with no warning.** A million amounts of 40 cents sum to
   40,000,000. After `scale` by 1/100 the sum is 0, where the ticket asks for 400,000. Cents to
   euros is one of the ticket's own examples. SPEC.md's rule that a subtotal equals its entries
   rules out the ticket's figure, so this is the open question in NOTES.md.
2. **Scaling can take longer than loading, which the ticket rules out,** if many tables are kept
   after the load. A million entries loaded in 230 ms, keeping 15 tables took 700 ms more, and
   scaling took 370 ms. With those tables kept first, loading took 780 ms and scaling 390 ms.
3. **A query for one member reads its whole table.** With no subtotal by shop, asking for each of
   1,000 shops in turn took 11 s on a million entries. With `["shop", "month"]` kept, it took 0.2 s.
4. **So does a move, and in a single dimension no subtotal can help.** With a million customers
   totaled by segment, moving 1,000 of them took 9 s, so 100,000 would take about 15 minutes.
   Discarding the subtotal, moving 100,000 and keeping it again took 60 ms, which README.md doesn't
   suggest. The ticket on several measures settled that moves need no index.
