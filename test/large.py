#!/usr/bin/env python3
"""Checks the built program's answers and its speed on 200,000 made-up listings."""
import os
import random
import subprocess
import time

import shops

COUNT = 200_000
HEADER = "name,price,weight,space,waterproofing"
MAX_SECONDS = 10


def market(rng):
    """Lighter, roomier and drier tents cost more, and each shop adds its own markup."""
    for number in range(COUNT):
        grams = rng.randrange(800, 6000, 50)
        space = rng.randrange(150, 1200, 25)
        water = rng.randrange(1000, 5000, 1000)
        fair_cents = 20_000_000 // grams + 10 * space + water
        cents = int(fair_cents * rng.uniform(1, 12))
        yield f"Tent {number},{cents / 100:.2f},{grams},{space / 100:.2f},{water}"


def penalties(row):
    """The four measures, on scales where less is better."""
    price, weight, space, water = map(float, row.split(",")[1:])
    return price, weight, -space, -water


def counted(row):
    """The same, if 2000 is light enough and dry enough."""
    price, weight, space, water = penalties(row)
    return price, max(weight, 2000), space, max(water, -2000)


def unbeaten(rows, rivals):
    is_beaten = shops.judge(map(penalties, rivals))
    return [row for row in rows if not is_beaten(penalties(row))]


def run(title, rows, *options, stderr=None):
    with open("tents.csv", "w") as file:
        file.write("\n".join([HEADER, *rows, ""]))
    start = time.monotonic()
    command = [os.environ["PROGRAM"], "tents.csv", *options]
    output = subprocess.check_output(command, stderr=stderr, text=True)
    seconds = time.monotonic() - start
    lines = output.splitlines()
    print(f"{title}: {len(lines)} lines in {seconds:.2f} s")
    assert seconds < MAX_SECONDS, "too slow"
    return lines


rows = list(market(random.Random(1)))
printed = run("a market", rows)
finalists = printed[1:]
assert printed[0] == HEADER
assert 700 <= len(finalists) <= 1500

# Beating carries over, so only the true shortlist is exactly what it leaves unbeaten.
assert sorted(unbeaten(rows, finalists)) == sorted(finalists)

assert run("best first", sorted(rows, key=penalties)) == printed
assert run("worst first", sorted(rows, key=penalties, reverse=True)) == printed

loser = next(row for row in reversed(rows) if row not in finalists)
winner = next(row for row in finalists if not unbeaten([loser], [row]))
labels = [f"{row.split(',')[0]} (line {rows.index(row) + 2})" for row in (winner, loser)]
assert run("why", rows, "--why", loser.split(",")[0])[0] == " beats ".join(labels) + ":"

# The program probes for a few names, and reads every row closely for many.
for count in (100, 20_000):
    asked = random.Random(count).choices(range(COUNT), k=count)
    names = [word for number in asked for word in ("--why", f"tent  {number}")]
    verdicts = [line for line in run(f"why, {count} names", rows, *names) if line[0] != " "]
    assert len(verdicts) == count
    for number, verdict in zip(asked, verdicts):
        assert f"Tent {number} (line {number + 2})" in verdict

# A win on real amounts is also one on counted amounts, or else it settles their tie.
needs = "--max-price 600 --min-space 3 --light-enough 2000 --dry-enough 2000".split()
suited = run("needs", rows, *needs)[1:]
fitting = [row for row in rows if penalties(row)[0] <= 600 and penalties(row)[2] <= -3]
is_beaten_as_counted = shops.judge(map(counted, suited))
standing = [row for row in unbeaten(fitting, suited) if not is_beaten_as_counted(counted(row))]
assert sorted(standing) == sorted(suited)
assert 100 <= len(suited) and suited == [row for row in finalists if row in suited]

# With the whole shortlist sold out, the next best tents take its place.
gone = {row.split(",")[0] for row in finalists}
sold_out = [word for name in sorted(gone) for word in ("--sold-out", name.upper())]
on_sale = [row for row in rows if row.split(",")[0] not in gone]
next_best = run("finalists sold out", rows, *sold_out)[1:]
assert sorted(unbeaten(on_sale, next_best)) == sorted(next_best)

# A tent that would beat all the others is in every piece that a core reads.
haunted = [listed for row in rows for listed in ("Ghost,0,0,99,99999", row)]
assert run("the best sold out", haunted, "--sold-out", "ghost") == printed

twins = [f"Twin {number:06},100,2000,3,3000" for number in range(COUNT)]
assert run("all tied", twins)[1:] == twins
assert run("all tied, with needs", twins, *needs)[1:] == twins
assert run("nothing fits", twins, *needs, "--max-price", "99") == [HEADER]
assert run("why, with all tied", [*twins, "Dud,101,2000,3,3000"], "--why", "Dud")[0] == (
    f"Twin 000000 (line 2) beats Dud (line {COUNT + 2}):"
)

lent = [twin.replace(",100,", ",0,") for twin in twins]
with open("warnings", "w") as file:
    assert run("all lent", lent, stderr=file)[1:] == lent
with open("warnings") as file:
    assert list(file) == [
        f"tents: Twin {number:06} (line {number + 2}) has a price of 0, which may mean unknown\n"
        for number in range(COUNT)
    ]

shops.check(COUNT, MAX_SECONDS)
shops.check_dialects(COUNT // 4)
shops.check_odd_rows()
