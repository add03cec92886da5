# Reviews

## 2027-01-09, after `--discounts` (commit 3bc5e49)
**No bug was found.**

### What was tried
- 3,000 generated ledgers against a model written for this review, with and without `--discounts`. Spending,
  rated months, the index, Prices, Other, shrinks and the points of `--why` all agreed. They had mixed units,
  shuffled rows and columns, full-width text, quotes, CRLF, and discounts larger than the purchase.
- 12,000 more, most with damaged bytes. The fast and plain readers gave the same report or the same mistakes.
- By hand: ways to write a discount and its name, returns, free rows, the largest numbers, odd options, names
  such as `Total`, a ledger twice over, one inside a memo cell, one cut short, and Shift JIS.
- A link, pipes, the report piped back in, and a file that was replaced during the run.
- Eight shapes of ledger with fifty years or one day, and 240,000 rows. With `--discounts`, most took 0.2 to
  0.4 s, and one with long full-width names took 0.7 s. A century and 1.2 million rows took 1 s.

### For the owner to decide
These all follow the ticket, README.md or NOTES.md, so they aren't counted as bugs. But each can give a
misleading answer with no warning. Each ledger also has ¥2,330 a month of steady rice, eggs and tofu, so the
percentages are larger than a full ledger's would be.

With `--discounts`:
1. **A small discount can turn packages into weighed goods.** Oil is 1000 g for ¥500 in January, with ¥10 off,
   and 300 g for ¥500 in February. Prices "rose 23.9%". Without the option they're unchanged. The ticket's
   yogurt case asks for this.
2. **A discount lowers other sizes and units of the same name.** These are the open questions in NOTES.md.
   Milk is 1 L for ¥200, with a ¥100 carton of 200 ml made free by `-100`. When the litre is ¥200 again, `--why`
   shows milk at +50.4%. Likewise ¥200 off a ¥400 bag of tomatoes lowers ¥400 of tomatoes by weight, which then
   show +33.3%, although they count as another item.
3. **It also takes the discount of a row with no size.** Pork is 500 g for ¥1,000 and a pack with no size for
   ¥2,000, with ¥900 off the pack. All of it comes off the 500 g, and next month prices "rose 48.2%".
4. **A nearly free purchase swings the index.** With ¥999 off ¥1,000 of pork, next month's prices "rose 182.5%".
   With ¥1,000 off, they're unchanged.
5. **A launch offer can hide a shrink.** Yogurt goes from 450 g to 400 g at ¥180, with ¥30 off two of the first
   three tubs. It's listed as shrunk without the option, and isn't with it.
6. **A discount whose name differs,** as `pork値引` for `pork`, stays in Other, and nothing says so.

With or without it:

7. **Choosing sizes can move the index, though no price changes.** Oil bought in turn as 1000 g for ¥500, 600 g
   for ¥420 and 300 g for ¥300, for nine months, is taken for weighed goods. Prices "rose 10.7%", and `--why`
   shows oil at +100.0%. SPEC.md says that the index stays flat if no unit price changes. The first and last
   of those bottles, once each, give 10.6%, and a further 300 g in an unrated month takes that back to 0.
8. **Real rises can be missed.** Pork at 300 g for ¥300 twice, and then 500 g for ¥1,000 twice, is "unchanged".
   So is yogurt that goes from 400 g to 450 g and back to 400 g at ¥160, measured from a 450 g month.
9. **A chosen size can be called a shrink.** Moving from 1000 g for ¥500 to 800 g for ¥450 is listed, and prices
   "rose 2.0%".
10. **A seldom-bought item counts for little.** Mikan double from ¥1,000 between January and December, and prices
    "rose 4.5%". Without the ten months between, which have no mikan, the same purchases give 30.2%.
11. **A ledger that's overwritten in place during a run** was read as part old and part new in all 40 tries,
    with exit code 0. One that was replaced by a rename never was.

## 2027-01-09, a second review (commit cf05e63)
**Two bugs were found.** Each gives a wrong answer with exit code 0 and no warning.

### Bugs
**A. Trying another size hides a real shrink, or lists the wrong package.** Add these rows to example.csv, whose
yogurt goes from 450 g (last on 2023-05-12) to 400 g (first on 2023-06-12), both at ¥158:

    2023-05-20,ヨーグルト,500g,1,228
    2023-05-27,ヨーグルト,500g,1,228

- *Right:* `450 g for ¥158`, `400 g for ¥158`, `+12.5%` is listed, as it is without those rows or with just the
  first. NOTES.md says that a new size replaces the nearest old one. 450 g meets every condition there, and is
  nearer to 400 g than 500 g is.
- *Seen:* "No package was seen to shrink." Prices "rose 10.8%" where they had risen 11.2%, and yogurt's +1.03
  points are gone from `--why 2023-01..2024-01`. With ¥180 for ¥228 in both rows, it lists `500 g for ¥180`,
  `400 g for ¥158`, `+9.7%`, though the 500 g tub never shrank.
- The test "a new size is compared with the one that it replaced" expects a size that has shrunk not to be
  replaced a second time. NOTES.md doesn't give that rule either.

**B. A dozen is read as one.** With `--min-shared 1`:

    date,item,size,count,yen
    2024-01-10,beer,350ml,12,2400
    2024-02-10,beer,350ml×1ダース,1,2400

- *Right:* no rise, or else the size is refused as unclear, as `5箱×150組` is. ダース is a dozen, so both months
  paid ¥200 a can, and SPEC.md says that the index then stays flat. The size has the form that NOTES.md gives
  for a multipack.
- *Seen:* "Your prices rose 1100.0%", with ¥2,200 put down to Prices. In example.csv, with a ¥200 can in each
  month of 2023 and that dozen in 2024-01, prices "rose 51.2%". Written as `350ml×12本`, they rose 11.0%.

### What was tried
- 2,000 long ledgers against a new model: up to 170 months, with gaps, seasons and unlinked groups, on one to four
  cores. 948 were large enough to be divided among cores. With `--base` and `--min-shared` varied, every column,
  the headline and 11,270 shrinks agreed. So did 2,575 `--why` reports on months and years, with their unit
  prices, categories and `--top`. The model replaces each size only once, as the program does, so it couldn't see A.
- About fifty pairs of spellings of a size or a name, a byte-order mark in the middle, blank columns and UTF-16.
- Standard input that's partly read, closed or a folder, and output that's full or closed.
- 240,000 rows typed in six styles, such as half-width katakana or all in full width. The slowest run, with
  `--discounts --why`, took 0.8 s.
- 240,000 different names, and 2,400 months that are only linked in a chain, took under 2 s. One item in tens of
  thousands of sizes took 3 to 6 s, with any options, but no household has that ledger.

### For the owner to decide
These go on from the list above, and aren't counted as bugs. Unless it says otherwise, each is a change to
example.csv, whose prices "rose 11.2%".

12. **One shopping trip can decide the headline.** Add milk, eggs and yogurt on sale on 2024-02-01, for ¥454 in
    all, and prices "fell 22.2%". Any ledger that's kept up to date ends in such a part of a month.
13. **A one-off purchase is put down to Prices.** A ¥150,000 fridge with the size `1台` takes January's Prices from
    +897 to +15,973, though it's compared with nothing. With a blank size, it goes to Other.
14. **A returned purchase still moves the index.** Televisions for ¥30,000 in 2023-01 and ¥90,000 in 2024-01 give
    "rose 28.4%", even if the second is returned that day, with its size, for -90,000.
15. **One stray purchase erases a shrink.** A 450 g yogurt on 2023-09-20, or a 400 g one on 2023-02-20, gives "No
    package was seen to shrink" and 10.8%. A mistyped year does it too: with March typed as 2032, prices "rose
    2.3% from 2023-01 to 2032-03".
16. **A case is read as one can.** `350ml×1ケース` for ¥4,400, in place of the dozen in B, gives "rose 96.7%".
    Unlike a dozen, it doesn't say how many it holds. `100g×2oz` and `30cm×20mm` are taken for multipacks too.
17. **Seasons can look like a rise in `--why`.** In another ledger, strawberries fall from ¥900 to ¥400 between
    January and April, at the same prices in both years, and more are bought early in the second. Their Unit price
    is +40.5%, and prices "rose 0.3%".
18. **Spellings that look alike are silently kept apart:** `5kg` and `5キロ`, `お〜いお茶` and `お～いお茶`, or a
    name with a zero-width space. Cubic meters, as in `20㎥`, are refused, though README.md allows any other unit.
19. **An exact half can round either way.** One item that goes from 105 g to 80 g at ¥150 "rose 31.3%", and "rose
    31.2%" with `--base` at the later month.
