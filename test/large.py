#!/usr/bin/env python3
"""Checks the built program's answers and its speed on 200,000 made-up listings."""
import os
import random
import subprocess
import time

import shops

COUNT = 200_000
HEADER = "name,price,weight,space,waterproofing"
MAX_SECONDS = 10


def market(rng):
    """Lighter, roomier and drier tents cost more, and each shop adds its own markup."""
    for number in range(COUNT):
        grams = rng.randrange(800, 6000, 50)
        space = rng.randrange(150, 1200, 25)
        water = rng.randrange(1000, 5000, 1000)
        fair_cents = 20_000_000 // grams + 10 * space + water
        cents = int(fair_cents * rng.uniform(1, 12))
        yield f"Tent {number},{cents / 100:.2f},{grams},{space / 100:.2f},{water}"


def penalties(row):
    """The four measures, on scales where less is better."""
    price, weight, space, water = map(float, row.split(",")[1:])
    return price, weight, -space, -water


def unbeaten(rows, rivals):
    is_beaten = shops.judge(map(penalties, rivals))
    return [row for row in rows if not is_beaten(penalties(row))]


def run(title, rows, *options):
    with open("tents.csv", "w") as file:
        file.write("\n".join([HEADER, *rows, ""]))
    start = time.monotonic()
    output = subprocess.check_output([os.environ["PROGRAM"], "tents.csv", *options], text=True)
    seconds = time.monotonic() - start
    lines = output.splitlines()
    print(f"{title}: {len(lines)} lines in {seconds:.2f} s")
    assert seconds < MAX_SECONDS, "too slow"
    return lines


rows = list(market(random.Random(1)))
printed = run("a market", rows)
finalists = printed[1:]
assert printed[0] == HEADER
assert 700 <= len(finalists) <= 1500

# Beating carries over, so only the true shortlist is exactly what it leaves unbeaten.
assert sorted(unbeaten(rows, finalists)) == sorted(finalists)

assert run("best first", sorted(rows, key=penalties)) == printed
assert run("worst first", sorted(rows, key=penalties, reverse=True)) == printed

loser = next(row for row in reversed(rows) if row not in finalists)
winner = next(row for row in finalists if not unbeaten([loser], [row]))
labels = [f"{row.split(',')[0]} (line {rows.index(row) + 2})" for row in (winner, loser)]
assert run("why", rows, "--why", loser.split(",")[0])[0] == " beats ".join(labels) + ":"

twins = [f"Twin {number:06},100,2000,3,3000" for number in range(COUNT)]
assert run("all tied", twins)[1:] == twins

shops.check(COUNT, MAX_SECONDS)
shops.check_dialects(COUNT // 4)
shops.check_odd_rows()
