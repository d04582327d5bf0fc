#!/usr/bin/env python3
"""Checks the built program's answers and its speed on 200,000 made-up listings."""
import random

import checks
from lists import MARKET_HEADER, market, write_lines
from program import run

COUNT = 200_000


def penalties(row):
    """The four measures, on scales where less is better."""
    price, weight, space, water = map(float, row.split(",")[1:])
    return price, weight, -space, -water


def counted(row):
    """The same, if 2000 is light enough and dry enough."""
    price, weight, space, water = penalties(row)
    return price, max(weight, 2000), space, max(water, -2000)


def unbeaten(rows, rivals):
    is_beaten = checks.judge(map(penalties, rivals))
    return [row for row in rows if not is_beaten(penalties(row))]


def printed_for(title, rows, *options):
    return run(write_lines([MARKET_HEADER, *rows]), *options, title=title).stdout.splitlines()


rows = list(market(COUNT))
printed = printed_for("a market", rows)
finalists = printed[1:]
assert printed[0] == MARKET_HEADER
assert 700 <= len(finalists) <= 1500

# Beating carries over, so only the true shortlist is exactly what it leaves unbeaten.
assert sorted(unbeaten(rows, finalists)) == sorted(finalists)

assert printed_for("best first", sorted(rows, key=penalties)) == printed
assert printed_for("worst first", sorted(rows, key=penalties, reverse=True)) == printed

loser = next(row for row in reversed(rows) if row not in finalists)
winner = next(row for row in finalists if not unbeaten([loser], [row]))
labels = [f"{row.split(',')[0]} (line {rows.index(row) + 2})" for row in (winner, loser)]
assert printed_for("why", rows, "--why", loser.split(",")[0])[0] == " beats ".join(labels) + ":"

# The program probes for a few names, and reads every row closely for many.
for count in (100, 20_000):
    asked = random.Random(count).choices(range(COUNT), k=count)
    names = [word for number in asked for word in ("--why", f"tent  {number}")]
    answers = printed_for(f"why, {count} names", rows, *names)
    verdicts = [line for line in answers if line[0] != " "]
    assert len(verdicts) == count
    for number, verdict in zip(asked, verdicts):
        assert f"Tent {number} (line {number + 2})" in verdict

# A win on real amounts is also one on counted amounts, or else it settles their tie.
needs = "--max-price 600 --min-space 3 --light-enough 2000 --dry-enough 2000".split()
suited = printed_for("needs", rows, *needs)[1:]
fitting = [row for row in rows if penalties(row)[0] <= 600 and penalties(row)[2] <= -3]
is_beaten_as_counted = checks.judge(map(counted, suited))
standing = [row for row in unbeaten(fitting, suited) if not is_beaten_as_counted(counted(row))]
assert sorted(standing) == sorted(suited)
assert 100 <= len(suited) and suited == [row for row in finalists if row in suited]

# With the whole shortlist sold out, the next best tents take its place.
gone = {row.split(",")[0] for row in finalists}
sold_out = [word for name in sorted(gone) for word in ("--sold-out", name.upper())]
on_sale = [row for row in rows if row.split(",")[0] not in gone]
next_best = printed_for("finalists sold out", rows, *sold_out)[1:]
assert sorted(unbeaten(on_sale, next_best)) == sorted(next_best)

# A tent that would beat all the others is in every piece that a core reads.
haunted = [listed for row in rows for listed in ("Ghost,0,0,99,99999", row)]
assert printed_for("the best sold out", haunted, "--sold-out", "ghost") == printed

twins = [f"Twin {number:06},100,2000,3,3000" for number in range(COUNT)]
assert printed_for("all tied", twins)[1:] == twins
assert printed_for("all tied, with needs", twins, *needs)[1:] == twins
assert printed_for("nothing fits", twins, *needs, "--max-price", "99") == [MARKET_HEADER]
assert printed_for("why, with all tied", [*twins, "Dud,101,2000,3,3000"], "--why", "Dud")[0] == (
    f"Twin 000000 (line 2) beats Dud (line {COUNT + 2}):"
)

lent = [twin.replace(",100,", ",0,") for twin in twins]
result = run(write_lines([MARKET_HEADER, *lent]), title="all lent")
assert result.stdout.splitlines()[1:] == lent
assert result.stderr == "".join(
    f"tents: Twin {number:06} (line {number + 2}) has a price of 0, which may mean unknown\n"
    for number in range(COUNT)
)

checks.check_shops(COUNT)
checks.check_dialects(COUNT // 4)
checks.check_odd_rows()
