# Reviews

## 2027-01-07, at 3816feb: no bug found

### What was tried
- A program that imports the package was compared with a new model, written in Python with exact
  fractions. Over 2,000 maps and 960,000 calls, every row, source table and refusal agreed. The runs
  mixed all the calls, on maps of zero to four dimensions. They had tied tables, repeated levels,
  empty filters, the highest and lowest amounts and fractions, and copies that were edited apart.
  Names were empty, long, alike but for case or accents, or had NULs or emoji.
- Maps of a million entries were timed: 1,000 shops by 1,000 days with up to 15 subtotals, a million
  customers in one dimension, and 6 and 20 dimensions. Removing and setting every entry again, a
  million refused edits, a filter of a million members and a `drop_measure` that empties the map
  each took under a second.
- Slips were made in a copy. The proofs caught a `keep` that keeps nothing and a query that loses
  its rows, though `--list-claims` calls both functions' claims "weak". They caught a new call that
  can panic. They passed a query that also reads every entry, a gap that README.md names.

### For the owner to decide
README.md or NOTES.md names each of these, and each could hurt a user.
1. **Scaling down can lose much of a total, with no warning.** A million amounts of 40 cents sum to
   40,000,000. After `scale` by 1/100 the sum is 0, where the ticket asks for 400,000. Cents to
   euros is one of the ticket's own examples. SPEC.md's rule that a subtotal equals its entries
   rules out the ticket's figure, so this is the open question in NOTES.md.
2. **Scaling can take longer than loading, which the ticket rules out,** if many tables are kept
   after the load. A million entries loaded in 230 ms, keeping 15 tables took 700 ms more, and
   scaling took 370 ms. With those tables kept first, loading took 780 ms and scaling 390 ms.
3. **A query for one member reads its whole table.** With no subtotal by shop, asking for each of
   1,000 shops in turn took 11 s on a million entries. With `["shop", "month"]` kept, it took 0.2 s.
4. **So does a move, and in a single dimension no subtotal can help.** With a million customers
   totaled by segment, moving 1,000 of them took 9 s, so 100,000 would take about 15 minutes.
   Discarding the subtotal, moving 100,000 and keeping it again took 60 ms, which README.md doesn't
   suggest. The ticket on several measures settled that moves need no index.

## 2027-01-07, at d35222d: no bug found

This review looked where the one above didn't.

### What was tried
- An importer was run as a development build, as a release and as JavaScript, and printed the same
  in each. It edited a map by its own rows and tables, kept `Frozen` versions for undo, and made
  calls with several faults. Eight tasks added, moved and queried through one shared port, and lost
  nothing. `stet release` of the package passes too.
- `scale` was given all 125,000 combinations of 50 amounts, numerators and denominators, most of
  them near 2^31, 2^32, 2^53 or 2^63. Natively and as JavaScript, every amount, sum and refusal
  agreed with Python's exact fractions.
- A map of one measure was compared with the package as it was before measures (3fa6095). On a
  million entries, edits take about as long, moves about a quarter longer, and memory is 104 MB
  against 88 MB.
- Long runs didn't slow down much or leak: 5 million entries through a window of 131 days, and 1,000
  rounds of adding, scaling and dropping a measure. Nor did keys in regular strides, or 500,000
  labels in five orders, make a load or a sort slow.

### For the owner to decide
The four points above are still open. README.md or NOTES.md names each of these too, or its cause.

5. **The order in which tables were kept can make scaling 20 times slower.** This is point 2, at a
   much larger size. A million entries, in four dimensions of three levels, loaded in 0.4 s. Then
   all 255 subtotals were kept. If the finest came first, scaling took 0.5 s. If the coarsest did,
   it took 9 to 14 s, and 9 s even for a measure with no amounts. The ticket asks that it be no
   slower than the load. `keep` itself took 13 to 15 s in that order, against 0.7 s. README.md
   doesn't advise an order.
6. **Many measures are costly, even if they're mostly missing.** With 1,000 measures, such as one
   for each account, 100,000 entries of one amount each peaked at 4 GB. README.md's 24 bytes a row
   would give 2.4 GB. An edit or a `tally_of` also takes time for every measure, though it names
   just one. With 3,000 measures, adding 300,000 amounts one at a time took 22 s.
7. **Members are never freed.** Ten million orders, each a member, were added and removed so that
   the map held about 1,000 at a time. It peaked at 630 MB, against 13 MB for the first 1,000. Nor
   can a mistaken member be taken back: `add_members("place", ["Nice"])`, with the country left out,
   is accepted, and lists Nice as a country for good.
8. **Keeping one more subtotal can make every move read all the entries.** This adds to point 4.
   With `["country", "month"]` and `["shop", "month"]` kept, as README.md advises, 1,000 moves of
   shops took 0.2 s on a million entries. After `keep(["country", "day"])` they took 8 s, and about
   as long for shops with no entries. The table that would help is the entries themselves.
