# Notes

## Open questions about the spec
None.

## Rules that must always hold
1. Each month's spending is what my ledger adds up to, to the yen.
2. If no unit price changes, my index stays flat, however much or little I buy. It stays flat whichever
   sizes I buy too, so long as every package keeps its price, weighed goods keep their unit price, and
   nothing is listed as shrunk. Packages that are taken for weighed goods are the one exception to that.
3. A month that shares too few items with the others gets no index, and several sizes of one item never
   count as several. Such a month affects another only by helping to decide what shrank and what's sold
   by weight.
4. Grams are never compared with milliliters, nor bags with pieces.
5. The index tells one story. The change between two months is the same from any base month, for any
   order of my rows, even within a day, and in both the monthly report and `--why`.
6. What's put down to prices, to buying more and to the rest adds up to the change in my spending.
7. A package is only said to have shrunk if it got smaller and I now pay more for each unit. It's then
   still compared with the size that it replaced.
8. The items' points add up exactly to Total, and so do the categories'.
9. An item whose unit prices never change gets no points, however much I buy.
10. A discount lowers what I paid for the item that it names, and for no other.
11. A multipack with a word that README.md doesn't list is refused, and never guessed at.
12. An item that I bought in just one month never changes what's put down to Prices. With `--discounts`,
    that means a name that I bought in just one month, since a name's units share its discount.

## Other rules
### Reading the ledger
- A size is the amount in the package, so `350ml×6` and `2.1L` are one size.
- Sizes and counts have at most three decimal places, and yen have none. A year has four digits.
- Categories and discounts are matched by name just as items are. The zero-width spaces are U+200B and U+FEFF,
  and a name with nothing else in it is blank. In a size, a date or a number, they're a mistake.
- A heading that's repeated exactly is a mistake, even `category`. `category` beside `費目` is fine.
- A ledger with any mistake gets no report. Shift JIS is refused, with advice on saving it as UTF-8.

### The monthly report
- Months with no rows aren't listed. A ledger of one month has no index.
- Every comparison between months that share enough items counts equally in the average.
- If the months fall into groups with no link between them, only the largest is rated. A tie goes to
  the one that reaches the latest month. The base has to be a rated month.
- The headline runs from the base to the last rated month, or from the first if the base is the last.
- What a change of size costs or saves is put down to Quantity, unless it's listed as a shrink or the
  item is sold by weight.
- If an index, or the yen put down to prices, doesn't fit in 64 bits, the report is refused.

### Shrinks and weighed goods
- An item's purchases on one day are taken in order of size, then count, then yen, smallest first.
- A new size replaces the nearest old one that's within a factor of two, and is never bought more than
  31 days after the new one first is. The new one has to be first bought, and last bought, on later days
  than the old. Of two that are equally near, the one that was bought first is replaced. A size that was
  bought on just one day is ignored, unless that's the item's first or last day.
- Whether a size was only tried goes by whether it's listed as what another shrank to. It may still shrink,
  or be replaced, itself.
- The new size is listed if it's smaller and dearer for each unit, and either the package costs no less
  or it lost at most a quarter. Each price is the median of the five purchases nearest the change.
- An item is taken to be sold by weight, and never listed as shrunk, if under a quarter of its purchases
  after the first repeat the size of one of the two before. Three purchases or fewer, all at one price
  for each package, count as a package.

### With `--why`
- The change in prices between two years is the geometric mean of the paired months' index ratios.
- A pair's yen are what its later month shows in the monthly report, with `--base` at its earlier.
- The comparisons keep their weights when an item's part is worked out. If the percentage change is zero,
  the parts are scaled by 100.
- Total is the percentage to the nearest hundredth, and a half goes away from zero. Items are rounded down
  to a hundredth, and those with the largest remainders are raised until they add up to it. Remainders
  within 0.0000000001 of a point are a tie, since floats can't be trusted to tell them apart.
- If prices rise so absurdly that floats lose whole hundredths, the item furthest from zero makes up the
  difference.
- Items at 0.00 are left out. Which are listed, and their order, go by their rounded points. Others is
  shown whenever an item that isn't at 0.00 goes unlisted, even if those add up to 0.00.
- For two years, Unit price pools each year's paired months.
- Only an item's rows that have a unit price and a category, in all rated months, decide its category.
  With no such row it's `(none)`, and a cell that says `(none)` is that same category.
- A category is shown as it was first typed in a row with a unit price, as an item is.
- Every tie goes by name, then unit, in Unicode order. That's the name as it's matched, in lower case and
  ordinary widths, so `apple` comes before `Zucchini`.
- The report is refused if the paired months' figures, or an item's or Total's hundredths, don't fit in
  64 bits. Nothing else has to fit, so an absurd month doesn't refuse a question about others.
- Periods that are malformed, of two kinds or out of order are refused before the ledger is read, as is a
  `--top` that's below 1 or has no `--why`. Then come the ledger's mistakes, the base, and having no rated pair.

### With `--discounts`
- Purchases share a day's discounts in whole yen. They're taken in order of unit, size, count, yen and, with
  `--why`, category as typed, and the running total of their shares is rounded down. So each row, and each
  size, is less than a yen from its exact share.
- What's left of a discount once the purchases are free is put down to Other.
- The lower amounts decide an item's category too. A purchase that became free counts neither for that nor
  for what shrank.
