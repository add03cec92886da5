#!/usr/bin/env python3
"""Compares $PROGRAM's --why reports with a slow model's, and then runs one on fifty years.

The model follows the words of the rules: it puts each item's terms through the averaging by
themselves. Every item is a package that never shrinks, so each of its sizes has its own price.
"""
import math
import os
import random
import subprocess
from collections import Counter, defaultdict, namedtuple

Row = namedtuple("Row", "month item grams count yen category")


def make_rows(rng, years, item_count, rows_a_month):
    """Items are in season for half the year, or all of it. Some months are thin."""
    rows = []
    for item in range(item_count):
        # Sizes that repeat aren't taken for weighed goods, and these are too far apart to be shrinks.
        rows += [Row((years[0] - 1, 1), f"item{item}", 200, 1, 100, "")] * 12
    for year in years:
        for month in range(1, 13):
            in_season = [item for item in range(item_count) if item % 2 or (month + item) % 12 < 6]
            for item in rng.choices(in_season, k=rows_a_month()):
                grams, count = rng.choice([200, 900]), rng.randint(1, 4)
                each = grams if item == 1 else rng.randint(grams, 2 * grams) + 9 * (year - years[0])
                category = rng.choice(["", "", f"kind{item % 3}", f"kind{item % 4}"])
                rows.append(Row((year, month), f"item{item}", grams, count, each * count, category))
    rng.shuffle(rows)
    return rows


def basket(rows):
    """Returns the yen and the unit price of each size of each item."""
    yen, grams = Counter(), Counter()
    for row in rows:
        yen[row.item, row.grams] += row.yen
        grams[row.item, row.grams] += row.grams * row.count
    return {size: (yen[size], yen[size] / grams[size]) for size in yen}


def terms(before, after):
    """Returns the sum of each item's terms in the comparison of two baskets."""
    shared, by_item = sorted(before.keys() & after.keys()), defaultdict(float)
    spent = [sum(side[size][0] for size in shared) for side in (before, after)]
    for size in shared:
        weight = (before[size][0] / spent[0] + after[size][0] / spent[1]) / 2
        by_item[size[0]] += weight * math.log(after[size][1] / before[size][1])
    return by_item


def largest_group(links):
    groups = []
    for month in links:
        group, new = set(), {month}
        while new:
            group |= new
            new = {other for each in new for other in links[each]} - group
        groups.append(group)
    return sorted(max(groups, key=lambda group: (len(group), max(group))))


def levels_by_item(links, rated, items):
    """Makes each month's level the mean of what its linked months say, by Gaussian elimination."""
    equations = [[float(month == rated[0]) for month in rated] + [0.0] * len(items)]
    for month in rated[1:]:
        left = [len(links[month]) if other == month else -(other in links[month]) for other in rated]
        equations.append(left + [sum(each[item] for each in links[month].values()) for item in items])
    for at in range(len(rated)):
        pivot = [value / equations[at][at] for value in equations[at]]
        equations = [[a - row[at] * b for a, b in zip(row, pivot)] for row in equations]
        equations[at] = pivot
    return {month: dict(zip(items, row[len(rated) :])) for month, row in zip(rated, equations)}


def signed(number, places, suffix=""):
    text = f"{number:+.{places}f}"
    return (text[1:] if float(text) == 0 else text) + suffix


def model_tables(rows, pairs, min_shared, top):
    """Returns the words on each line of the tables of points, or None if no pair is rated."""
    baskets = {month: basket(r for r in rows if r.month == month) for month in {r.month for r in rows}}
    links = {
        month: {
            other: found
            for other in baskets
            if other != month and len(found := terms(baskets[other], baskets[month])) >= min_shared
        }
        for month in baskets
    }
    rated, items = largest_group(links), sorted({row.item for row in rows})
    pairs = [pair for pair in pairs if set(pair) <= set(rated)]
    if not pairs:
        return None

    levels = levels_by_item(links, rated, items)
    part = {item: sum(levels[b][item] - levels[a][item] for a, b in pairs) / len(pairs) for item in items}
    change = sum(part.values())
    exact = {item: part[item] * 10_000 * math.expm1(change) / change for item in items}
    total, points = round(10_000 * math.expm1(change)), {item: math.floor(exact[item]) for item in items}
    for item in sorted(items, key=lambda item: -(exact[item] % 1))[: total - sum(points.values())]:
        points[item] += 1

    category, by_category = {}, Counter()
    for item in items:
        yen = Counter()
        for row in rows:
            if row.item == item and row.category and row.month in rated:
                yen[row.category] += row.yen
        category[item] = max(sorted(yen), key=yen.get, default="(none)")
        by_category[category[item]] += points[item]

    def unit_price(item):
        pools = [basket(r for r in rows if r.item == item and r.month in side) for side in zip(*pairs)]
        return [signed(100 * math.expm1(each), 1, "%") for each in terms(*pools).values()]

    def line(amount, *cells):
        return [*cells, signed(amount / 100, 2)]

    furthest = sorted((item for item in items if points[item]), key=lambda item: -abs(points[item]))
    listed, rest = sorted(furthest[:top], key=lambda item: (-points[item], item)), furthest[top:]
    kinds = sorted(by_category, key=lambda name: (-by_category[name], name))
    return [
        [line(by_category[name], name) for name in kinds if by_category[name]] + [line(total, "Total")],
        [line(points[item], item, "g", category[item], *unit_price(item)) for item in listed]
        + ([line(sum(points[item] for item in rest), "Others")] if rest else [])
        + [line(total, "Total")],
    ]


def save(rows):
    with open("ledger.csv", "w", encoding="utf-8") as file:
        file.write("date,item,size,count,yen,category\n")
        for (year, month), item, grams, count, yen, category in rows:
            file.write(f"{year}/{month}/1,{item},{grams}g,{count},{yen},{category}\n")


def run(*arguments, **options):
    command = [os.environ["PROGRAM"], "ledger.csv", *map(str, arguments)]
    return subprocess.run(command, capture_output=True, encoding="utf-8", **options)


def tables_in(report):
    return [[line.split() for line in table.splitlines()[1:]] for table in report.split("\n\n")[2:4]]


compared = 0
for seed in range(40):
    rng = random.Random(seed)
    rows = make_rows(rng, range(2022, 2025), 12, lambda: rng.choice([0, 2, 8, 14, 20]))
    save(rows)
    min_shared, top = rng.randint(1, 4), rng.randint(1, 12)
    first, last = (2022, rng.randint(1, 12)), (2023, rng.randint(1, 12))
    for periods, pairs in [
        ("2022..2024", [((2022, month), (2024, month)) for month in range(1, 13)]),
        (f"2022-{first[1]:02}..2023-{last[1]:02}", [(first, last)]),
    ]:
        expected = model_tables(rows, pairs, min_shared, top)
        done = run("--why", periods, "--min-shared", min_shared, "--top", top)
        assert done.returncode == (0 if expected else 2), (seed, periods, done.stderr)
        assert tables_in(done.stdout) == (expected or []), (seed, periods, done.stdout, expected)
        compared += bool(expected)
assert compared >= 40, compared

# Fifty years and over 240,000 rows get the same report on any number of cores, and it all adds up.
save(make_rows(random.Random(0), range(1975, 2025), 500, lambda: 400))
report = run("--why", "1975..2024", check=True).stdout
assert run("--why", "1975..2024", env={**os.environ, "STET_CORES": "1"}).stdout == report
for table in tables_in(report):
    *hundredths, total = [int(line[-1].replace(".", "")) for line in table]
    assert sum(hundredths) == total != 0, report
headline = run("--why", "1975-01..2024-12", check=True).stdout.splitlines()[0]
assert headline == run("--base", "1975-01", check=True).stdout.splitlines()[0]
