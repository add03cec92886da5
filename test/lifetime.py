#!/usr/bin/env python3
"""Runs $PROGRAM on a made-up ledger of 30 years, and compares its report with a slow model's.

The ledger has seasonal foods, sales, meat by weight, packages that shrink once or twice, bulk bags,
and two months abroad.
"""
import math
import os
import random
import subprocess
from collections import defaultdict

MONTHS = [(year, month) for year in range(1995, 2025) for month in range(1, 13)]
ABROAD = {(2001, 8), (2013, 3)}
BULK = 2000
rng = random.Random(1)


def make_ledger():
    """Returns rows of (month, day, item, grams, count, yen), and an item's name for each shrink."""
    rows, shrunk = [], []
    for number in range(200):
        item = f"品{number}"
        price, growth = rng.uniform(100, 900), rng.uniform(0, 0.003)
        season = rng.randrange(12) if number % 3 == 0 else None
        is_weighed = number % 10 == 1
        has_bulk = number % 4 == 0
        shrinks_at = [rng.randrange(40, 160)] if number % 10 == 2 else []
        if number % 30 == 12:
            shrinks_at.append(rng.randrange(200, 320))
        shrunk += [item] * len(shrinks_at)
        for at, month in enumerate(MONTHS):
            if season is not None and (month[1] - season) % 12 > 3:
                continue
            if month in ABROAD and number not in (4, 5):
                continue
            for _ in range(rng.randrange(4)):
                usual = (500, 400, 360)[sum(at >= when for when in shrinks_at)]
                grams = rng.randrange(200, 500) if is_weighed else usual
                count, each = rng.randint(1, 3), price * (1 + growth) ** at
                each *= (grams / 300 if is_weighed else 1) * (0.9 if rng.random() < 0.1 else 1)
                if has_bulk and rng.random() < 0.3:
                    grams, each = BULK, 3 * each * 1.001**at
                rows.append((month, rng.randint(1, 28), item, grams, count, round(each) * count))
    rows += [(month, 28, "gas", None, 1, rng.randint(3000, 9000)) for month in MONTHS]
    rng.shuffle(rows)
    return rows, shrunk


def model_index(rows):
    yen, grams = defaultdict(lambda: defaultdict(int)), defaultdict(lambda: defaultdict(int))
    for month, _, item, size, count, paid in rows:
        if size:
            # An item's other sizes were all weighed, or shrank from one another.
            kind = (item, size == BULK)
            yen[month][kind] += paid
            grams[month][kind] += size * count
    price = {m: {kind: yen[m][kind] / grams[m][kind] for kind in yen[m]} for m in MONTHS}

    links = defaultdict(dict)
    for at, b in enumerate(MONTHS):
        for a in MONTHS[:at]:
            shared = price[a].keys() & price[b].keys()
            if len({item for item, _ in shared}) >= 3:
                total_a, total_b = (sum(yen[m][kind] for kind in shared) for m in (a, b))
                links[b][a] = sum(
                    (yen[a][i] / total_a + yen[b][i] / total_b) / 2 * math.log(price[b][i] / price[a][i])
                    for i in shared
                )
                links[a][b] = -links[b][a]

    # Each month takes the mean of what the others say, until they settle.
    level = dict.fromkeys(links, 0.0)
    for _ in range(20):
        for b in level:
            level[b] = sum(level[a] + change for a, change in links[b].items()) / len(links[b])
    return {month: 100 * math.exp(level[month] - level[MONTHS[0]]) for month in level}


rows, shrunk = make_ledger()
ledger = "日付,品名,内容量,個数,金額\n" + "".join(
    f"{year}/{month}/{day},{item},{f'{grams}g' if grams else ''},{count},{yen}\n"
    for (year, month), day, item, grams, count, yen in rows
)


def run(*arguments, **options):
    command = [os.environ["PROGRAM"], *arguments]
    return subprocess.run(command, capture_output=True, encoding="utf-8", **options)


def run_on_file(text, **options):
    with open("ledger.csv", "w", encoding="utf-8", newline="") as file:
        file.write(text)
    return run("ledger.csv", **options)


report = run(input=ledger, check=True).stdout
_, table, _, shrinks = report.split("\n\n")

spent = defaultdict(int)
for month, *_, yen in rows:
    spent[month] += yen
index = model_index(rows)
assert set(MONTHS) - index.keys() == ABROAD

lines = [line.split() for line in table.splitlines()[1:]]
assert [line[0] for line in lines] == [f"{year}-{month:02}" for year, month in MONTHS]
for month, line in zip(MONTHS, lines):
    assert line[1] == f"{spent[month]:,}", line
    assert line[3] == (f"{index[month]:.1f}" if month in index else "unrated"), line

found = sorted(line.split()[1] for line in shrinks.splitlines()[2:])
assert found == sorted(shrunk), (found, shrunk)

# The report is the same however the ledger arrives, and however many cores read it.
assert run_on_file(ledger).stdout == report
with open("ledger.csv", "rb") as redirected:
    assert run(stdin=redirected).stdout == report
for cores in ("1", "3"):
    assert run("ledger.csv", env={**os.environ, "STET_CORES": cores}).stdout == report
header, *ledger_lines = ledger.splitlines()
assert run_on_file("\r\n".join([header, *sorted(ledger_lines)])).stdout == report

# A note in quotes may look like a row, to a core that starts reading in the middle of it.
noted = [f'{line},"\n2000/1/1,gas,,,1,\n"' for line in ledger_lines]
assert run_on_file("\n".join([f"{header},note", *noted])).stdout == report

mistaken = run_on_file(f"{ledger}2023/2/29,gas,,,1\n")
assert (mistaken.returncode, mistaken.stdout) == (1, "")
assert mistaken.stderr.startswith(f"price-index: line {len(rows) + 2}: date"), mistaken.stderr
