# subtotals

A map keyed by several hierarchical dimensions, which keeps chosen subtotals up to date and answers
each query from the smallest table that can.
