# Notes

## Open questions about the spec
- **Is a change of package a change of price?** An item has one unit price in a month: all the yen
  paid for it, divided by all that was bought. That's how a shrunken package raises the index. But
  it also means that moving to a bulk bag or a cheaper shop lowers it, though no shelf price moved.
  These are taken to be her own prices. To keep two bags or two shops apart, give them two names.
- **How few items are "too few"?** Fewer than three, unless `--min-shared` says otherwise.
- **What does the ledger look like?** The spec doesn't say, so it's a CSV file, as README.md shows.

## Rules that must always hold
1. Each month's spending is what my ledger adds up to, to the yen.
2. If no unit price changes, my index stays flat, however much or little I buy.
3. A month that shares too few items with the others gets no index, and moves no other month's.
4. Grams are never compared with milliliters, nor bags with pieces.
5. The index tells one story: the change between two months is the same from any base month.
6. What's put down to prices, to buying more and to the rest adds up to the change in my spending.
7. A package is only said to have shrunk if it got smaller and I now pay more for each unit.
