# Notes

## Open questions about the spec
- **Are 500 g and 1袋 of tomatoes two sizes of one item?** They're taken to be two items, in the Items
  column and for `--min-shared`, because their units can't be compared. Only sizes in one kind of
  unit count as one item.
- **Should three sizes that are bought in turn count as packages?** They're taken for weighed goods,
  since only the last two sizes are remembered. Take tea at ¥100 for 350 ml, ¥120 for 500 ml and ¥180
  for 2 L, all bought on one day each month. Going from counts of 1, 1 and 10 to 10, 1 and 1 shows a
  rise of 123.6% in tea, though no price moved. Rule 9 allows that, but SPEC.md promises a flat index.
  Remembering more sizes would mend it, and would take more weighed goods for packages.
- **Should a package that shrinks back to an earlier size be listed?** 400 g, then 500 g, then 400 g
  again, all for ¥200, isn't listed and doesn't raise the index. Each size is taken to have one
  stretch on sale. The alternative is to start a new stretch after a long absence.
- **Should a rise that's only rounding be listed as a shrink?** 300 g for ¥594, twice, and then 255 g
  for ¥505 is listed, at 0.0%. The alternative is to ask for more than a yen's difference.

## Rules that must always hold
1. Each month's spending is what my ledger adds up to, to the yen.
2. If no unit price changes, my index stays flat, however much or little I buy.
3. A month that shares too few items with the others gets no index. It affects another month only by
   helping to decide what shrank and what's sold by weight.
4. Grams are never compared with milliliters, nor bags with pieces.
5. The index tells one story: the change between two months is the same from any base month.
6. What's put down to prices, to buying more and to the rest adds up to the change in my spending.
7. A package is only said to have shrunk if it got smaller and I now pay more for each unit.
8. The order of my rows, even within a day, never changes my index.
9. If every package keeps its price, weighed goods keep their unit price, and nothing is listed as
   shrunk, my index stays flat, whichever sizes I buy. Packages that are taken for weighed goods are
   the one exception.
10. A package that's listed as shrunk is still compared with the size that it replaced.
11. Several sizes of one item never count as several shared items.

## Other rules
- A row with no size, or with zero or negative yen, counts as spending but has no unit price. So a
  discount on a row of its own doesn't lower the item's price.
- An item that's bought in two kinds of unit counts as two items.
- A size is the amount in the package, so `350ml×6` and `2.1L` are one size.
- What a change of size costs or saves is put down to Quantity, unless it's listed as a shrink or the
  item is sold by weight.
- Sizes and counts have at most three decimal places, and yen have none. A year has four digits.
- A multipack has its size first, as in `45g×3` or `350ml×6本`. `5箱×150組` is refused as unclear.
- A ledger with any mistake gets no report. Shift JIS is refused, with advice on saving it as UTF-8.
- Months with no rows aren't listed. A ledger of one month has no index.
- Every comparison between months that share enough items counts equally in the average.
- If the months fall into groups with no link between them, only the largest is rated. A tie goes to
  the one that reaches the latest month. The base has to be a rated month.
- The headline runs from the base to the last rated month, or from the first if the base is the last.
- An item's purchases on one day are taken in order of size, then count, then yen, smallest first.
- A new size replaces the nearest old one that's within a factor of two, and is never bought more than
  31 days after the new one first is. The new one has to be first bought, and last bought, on later days
  than the old. Of two that are equally near, the one that was bought first is replaced. A size that was
  bought on just one day is ignored, unless that's the item's first or last day.
- The new size is listed if it's smaller and dearer for each unit, and either the package costs no less
  or it lost at most a quarter. Each price is the median of the five purchases nearest the change.
- An item is taken to be sold by weight, and never listed as shrunk, if under a quarter of its purchases
  after the first repeat the size of one of the two before. Three purchases or fewer, all at one price
  for each package, count as a package.
- A ledger that's overwritten in place during a run may be read as part old and part new, with no warning.
- If an index, or the yen put down to prices, doesn't fit in 64 bits, the report is refused.
