#!/usr/bin/env python3
"""Checks that $PROGRAM --discounts answers as if the lower amounts had been written, on fifty years.

The second ledger is rewritten by a slow model of the rules, and is run without the option.
"""
import os
import random
import subprocess
import unicodedata
from collections import defaultdict, namedtuple

Row = namedtuple("Row", "date item grams count yen category")


def make_rows(rng):
    """Some items shrink, some come in two sizes and some are weighed."""
    rows = []
    for month in range(600):
        for _ in range(320):
            date, item = f"{1975 + month // 12}/{month % 12 + 1}/{rng.randint(1, 6)}", rng.randrange(200)
            grams = [450 if month > item + 99 else 500, rng.choice([200, 900]), rng.randint(150, 600)]
            count = rng.randint(1, 3)
            yen = (100 + item + month // 3) * count
            rows.append(Row(date, f"item{item}", grams[item % 3], count, yen, f"kind{rng.randrange(4)}"))
            while rng.random() < 0.21:
                # Most are discounts. The others have a size, another day or another name.
                off = Row(date, rng.choice(["item", "Ｉｔｅｍ"]) + str(item), None, 9, -rng.randint(1, 150), "off")
                others = [off._replace(grams=500), off._replace(date=date[:-1] + "28"), off._replace(item="points")]
                rows.append(rng.choice([off] * 9 + others))
    rng.shuffle(rows)
    return rows


def rewritten(rows):
    by_day = defaultdict(list)
    for row in rows:
        by_day[row.date, unicodedata.normalize("NFKC", row.item).lower()].append(row)
    for of_day in by_day.values():
        purchases = sorted(row for row in of_day if row.grams and row.yen > 0)
        discounts = [row for row in of_day if not row.grams and row.yen < 0 and purchases]
        yield from (row for row in of_day if row not in purchases + discounts)
        paid, off = sum(row.yen for row in purchases), -sum(row.yen for row in discounts)
        for at, row in enumerate(purchases):
            before = sum(earlier.yen for earlier in purchases[:at])
            yield row._replace(yen=row.yen - (off * (before + row.yen) // paid - off * before // paid))


def save(path, rows):
    with open(path, "w", encoding="utf-8") as file:
        file.write("date,item,size,count,yen,category\n")
        for date, item, grams, count, yen, category in rows:
            file.write(f"{date},{item},{f'{grams}g' if grams else ''},{count},{yen},{category}\n")


def run(*arguments):
    command = [os.environ["PROGRAM"], *arguments]
    return subprocess.run(command, capture_output=True, encoding="utf-8", check=True).stdout


rows = make_rows(random.Random(1))
assert len(rows) >= 240_000, len(rows)
save("receipts.csv", rows)
save("lowered.csv", rewritten(rows))
assert "Packages that shrank" in run("receipts.csv", "--discounts")
for options in [[], ["--base", "2000-06", "--min-shared", "120"], ["--why", "1975..2024", "--top", "200"]]:
    report = run("receipts.csv", "--discounts", *options)
    assert report == run("lowered.csv", *options), options
    assert report != run("receipts.csv", *options), options
