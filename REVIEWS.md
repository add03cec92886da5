# Reviews

## 2027-01-09, after `--discounts` (commit 3bc5e49)
**No bug was found.**

### What was tried
- 3,000 generated ledgers against a model written for this review, with and without `--discounts`. Spending,
  rated months, the index, Prices, Other, shrinks and the points of `--why` all agreed. They had mixed units,
  shuffled rows and columns, full-width text, quotes, CRLF, and discounts larger than the purchase.
- 12,000 more, most with damaged bytes. The fast and plain readers gave the same report or the same mistakes.
- By hand: ways to write a discount and its name, returns, free rows, the largest numbers, odd options, names
  such as `Total`, a ledger twice over, one inside a memo cell, one cut short, and Shift JIS.
- A link, pipes, the report piped back in, and a file that was replaced during the run.
- Eight shapes of ledger with fifty years or one day, and 240,000 rows. With `--discounts`, most took 0.2 to
  0.4 s, and one with long full-width names took 0.7 s. A century and 1.2 million rows took 1 s.

### For the owner to decide
These all follow the ticket, README.md or NOTES.md, so they aren't counted as bugs. But each can give a
misleading answer with no warning. Each ledger also has ¥2,330 a month of steady rice, eggs and tofu, so the
percentages are larger than a full ledger's would be.

With `--discounts`:
1. **A small discount can turn packages into weighed goods.** Oil is 1000 g for ¥500 in January, with ¥10 off,
   and 300 g for ¥500 in February. Prices "rose 23.9%". Without the option they're unchanged. The ticket's
   yogurt case asks for this.
2. **A discount lowers other sizes and units of the same name.** These are the open questions in NOTES.md.
   Milk is 1 L for ¥200, with a ¥100 carton of 200 ml made free by `-100`. When the litre is ¥200 again, `--why`
   shows milk at +50.4%. Likewise ¥200 off a ¥400 bag of tomatoes lowers ¥400 of tomatoes by weight, which then
   show +33.3%, although they count as another item.
3. **It also takes the discount of a row with no size.** Pork is 500 g for ¥1,000 and a pack with no size for
   ¥2,000, with ¥900 off the pack. All of it comes off the 500 g, and next month prices "rose 48.2%".
4. **A nearly free purchase swings the index.** With ¥999 off ¥1,000 of pork, next month's prices "rose 182.5%".
   With ¥1,000 off, they're unchanged.
5. **A launch offer can hide a shrink.** Yogurt goes from 450 g to 400 g at ¥180, with ¥30 off two of the first
   three tubs. It's listed as shrunk without the option, and isn't with it.
6. **A discount whose name differs,** as `pork値引` for `pork`, stays in Other, and nothing says so.

With or without it:

7. **Choosing sizes can move the index, though no price changes.** Oil bought in turn as 1000 g for ¥500, 600 g
   for ¥420 and 300 g for ¥300, for nine months, is taken for weighed goods. Prices "rose 10.7%", and `--why`
   shows oil at +100.0%. SPEC.md says that the index stays flat if no unit price changes. The first and last
   of those bottles, once each, give 10.6%, and a further 300 g in an unrated month takes that back to 0.
8. **Real rises can be missed.** Pork at 300 g for ¥300 twice, and then 500 g for ¥1,000 twice, is "unchanged".
   So is yogurt that goes from 400 g to 450 g and back to 400 g at ¥160, measured from a 450 g month.
9. **A chosen size can be called a shrink.** Moving from 1000 g for ¥500 to 800 g for ¥450 is listed, and prices
   "rose 2.0%".
10. **A seldom-bought item counts for little.** Mikan double from ¥1,000 between January and December, and prices
    "rose 4.5%". Without the ten months between, which have no mikan, the same purchases give 30.2%.
11. **A ledger that's overwritten in place during a run** was read as part old and part new in all 40 tries,
    with exit code 0. One that was replaced by a rename never was.
