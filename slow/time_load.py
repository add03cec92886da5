#!/usr/bin/env python3
"""Times builds of price-index on twenty lifelong ledgers, and checks that their reports agree.

    slow/time_load.py tmp/old tmp/main
    slow/time_load.py tmp/main --why=1975..2024

Each ledger has 50 years of 400 rows a month, in about 11 MB. They're made once, in tmp/load.
"""
import calendar
import os
import random
import statistics
import subprocess
import sys
import time
from dataclasses import dataclass

MONTHS, ROWS_A_MONTH, ITEMS = 600, 400, 1500
BRANDS = ["", *"国産 有機 北海道 徳用 特選 冷凍 生 新 大 小 上 特 並 京".split()]
GOODS = """
    牛乳 卵 食パン 米 豆腐 納豆 ヨーグルト 豚こま切れ 鶏もも肉 合いびき肉 鮭 さば キャベツ にんじん
    玉ねぎ じゃがいも トマト きゅうり ほうれん草 バナナ りんご みかん いちご しょうゆ みそ 砂糖 塩
    サラダ油 マヨネーズ ケチャップ うどん そば スパゲッティ カレールー ハム ベーコン ウインナー チーズ
    バター コーヒー 緑茶 麦茶 ビール オレンジジュース せんべい チョコレート アイスクリーム ティッシュ
    トイレットペーパー 洗濯洗剤 シャンプー のり わかめ ちくわ かまぼこ こんにゃく もやし しめじ 大根 白菜
""".split()
OPTIONS = [word for word in sys.argv[1:] if word.startswith("--")]
SHOPS = "西友 イオン ライフ 八百屋 生協".split()


@dataclass
class Item:
    name: str
    popularity: float
    kind: str
    unit: str
    size: int
    price: float
    growth: float
    season: int | None
    shrinks_at: int


def make_item(rng, rank, name):
    kind = rng.choice(["weighed", "two sizes", "shrinks"] + ["plain"] * 7)
    unit = "g" if kind == "weighed" else rng.choice(["g", "g", "ml", "個", "枚"])
    sizes = [100, 150, 200, 300, 500, 750, 1000] if unit in ("g", "ml") else [6, 8, 10, 12, 30]
    season = rng.randrange(12) if rng.random() < 1 / 3 else None
    price, growth = rng.uniform(80, 900), rng.uniform(0, 0.002)
    shrinks_at = rng.randrange(24, MONTHS - 24)
    return Item(name, 1 / (rank + 6), kind, unit, rng.choice(sizes), price, growth, season, shrinks_at)


def purchase(rng, item, month):
    """Returns the cells for the item, its size, the count and the yen."""
    size, price = item.size, item.price * (1 + item.growth) ** month
    if item.kind == "weighed":
        size = rng.randint(150, 600)
        price *= size / 300
    elif item.kind == "two sizes" and rng.random() < 0.4:
        size, price = 3 * size, 2.6 * price
    elif item.kind == "shrinks" and month >= item.shrinks_at:
        size = size * 9 // 10
    if rng.random() < 0.1:
        price *= 0.8
    count = rng.randint(1, 3)
    return f"{item.name},{size}{item.unit},{count},{round(price) * count}"


def make_ledger(seed):
    rng = random.Random(seed)
    names = [brand + goods + grade for brand in BRANDS for goods in GOODS for grade in ("", "A")]
    items = [make_item(rng, rank, name) for rank, name in enumerate(rng.sample(names, ITEMS))]
    rows = ["日付,店,品名,内容量,個数,金額\n"]
    for at in range(MONTHS):
        year, month = 1975 + at // 12, at % 12 + 1
        on_sale = [item for item in items if item.season is None or (month - item.season) % 12 < 4]
        bought = rng.choices(on_sale, [item.popularity for item in on_sale], k=ROWS_A_MONTH)
        days = sorted(rng.randint(1, calendar.monthrange(year, month)[1]) for _ in bought)
        for day, item in zip(days, bought):
            is_discount = rng.random() < 1 / 25
            cells = f"値引き,,,{-rng.randint(10, 200)}" if is_discount else purchase(rng, item, at)
            rows.append(f"{year}/{month}/{day},{rng.choice(SHOPS)},{cells}\n")
    return "".join(rows)


def ledger_paths():
    os.makedirs("tmp/load", exist_ok=True)
    paths = [f"tmp/load/{seed}.csv" for seed in range(20)]
    for seed, path in enumerate(paths):
        if not os.path.exists(path):
            with open(path, "w", encoding="utf-8") as file:
                file.write(make_ledger(seed))
    return paths


def milliseconds(program, path):
    start = time.perf_counter()
    subprocess.run([program, path, *OPTIONS], stdout=subprocess.DEVNULL, check=True)
    return 1000 * (time.perf_counter() - start)


def report_and_megabytes(program, path):
    command = ["/usr/bin/time", "-f", "%M", program, path, *OPTIONS]
    run = subprocess.run(command, capture_output=True, check=True)
    return run.stdout, int(run.stderr) / 1024


if __name__ == "__main__":
    programs = [word for word in sys.argv[1:] if word not in OPTIONS]
    times, memory = ({program: [] for program in programs} for _ in range(2))
    for path in ledger_paths():
        reports = set()
        for program in programs:
            report, megabytes = report_and_megabytes(program, path)
            reports.add(report)
            memory[program].append(megabytes)
            times[program] += [milliseconds(program, path) for _ in range(3)]
        assert len(reports) <= 1, f"the reports on {path} differ"
    for program in programs:
        print(f"{program}: {statistics.median(times[program]):.1f} ms and", end=" ")
        print(f"{statistics.median(memory[program]):.1f} MB for each ledger")
