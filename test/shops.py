"""Makes up the shop listings that the program is tuned on, and checks its answers for them."""
import bisect
import csv
import io
import os
import random
import subprocess
import time

HEADER = ["name", "price", "weight", "space", "waterproofing", "shop"]
BRANDS = ["Alpine", "Ridgeline", "Nordic", "Trailhead", "Summit", "Basecamp", "Kestrel", "Fjell"]
SHOPS = ["Tent Barn", "Big Outdoors", "Camp Co", "Gram Counters", "Hike Hub", "Peak"]
RATINGS = [1000, 1500, 2000, 3000, 5000, 10000]


def listings(count):
    """Lighter, roomier and drier tents tend to cost more, and some are sold by several shops."""
    rng = random.Random(1)
    copies_left = 0
    for number in range(count):
        if copies_left == 0:
            copies_left = rng.choice([1, 1, 1, 2, 3])
            name = f"{rng.choice(BRANDS)} {number}"
            if rng.random() < 0.01:
                name += rng.choice([", 2 doors", ' "XL"'])
            weight, space = rng.randrange(60, 800) / 100, rng.randrange(150, 1200) / 100
            rating = rng.choice(RATINGS)
            price = (30 + 300 / weight + 30 * space + rating / 60) * rng.lognormvariate(0, 0.15)

        copies_left -= 1
        amounts = [f"{amount:.2f}" for amount in (price * rng.uniform(1, 1.1), weight, space)]
        cells = [name, *amounts, str(rating), rng.choice(SHOPS)]
        if rng.random() < 0.001:
            cells[rng.randrange(len(cells))] = ""
        yield cells


def penalties(cells):
    return float(cells[1]), float(cells[2]), -float(cells[3]), -float(cells[4])


def judge(rivals):
    """Returns a test of whether a rival beats a point. It compares each pair, a bit for a rival."""
    points = list(set(rivals))
    own_bit = {point: 1 << at for at, point in enumerate(points)}
    scales = []
    for measure in range(4):
        best_first = sorted(points, key=lambda point: point[measure])
        prefixes = [0]
        for point in best_first:
            prefixes.append(prefixes[-1] | own_bit[point])
        scales.append(([point[measure] for point in best_first], prefixes))

    def is_beaten(point):
        as_good = ~own_bit.get(point, 0)
        for value, (values, prefixes) in zip(point, scales):
            as_good &= prefixes[bisect.bisect_right(values, value)]
        return as_good != 0

    return is_beaten


def check(count, max_seconds):
    """Writes shops.csv in the working folder, and checks all that $PROGRAM says about it."""

    def run(*arguments, stdin=None):
        start = time.monotonic()
        command = [os.environ["PROGRAM"], *arguments]
        done = subprocess.run(command, stdin=stdin, capture_output=True, text=True, check=True)
        seconds = time.monotonic() - start
        print(f"{count} listings, {' '.join(arguments)}: {seconds:.3f} s")
        assert seconds < max_seconds, "too slow"
        return done.stdout.splitlines(), done.stderr.splitlines()

    with open("shops.csv", "w", newline="") as file:
        writer = csv.writer(file, lineterminator="\n")
        writer.writerow(HEADER)
        writer.writerows(listings(count))

    printed, warned = run("shops.csv")
    header, *finalists = csv.reader(printed)
    assert header == HEADER

    # Beating carries over, so only the true shortlist is exactly what it leaves unbeaten.
    is_beaten = judge(map(penalties, finalists))
    unbeaten, lines, warnings = [], {}, []
    for line, cells in enumerate(listings(count), 2):
        if "" in cells[:5]:
            label = f"{cells[0]} (line {line})" if cells[0] else f"line {line}"
            blank = HEADER[cells.index("")]
            warnings.append(f"tents: {label} wasn't compared, because it has no {blank}")
        elif is_beaten(penalties(cells)):
            loser, loser_line = cells, line
        else:
            unbeaten.append(cells)
            lines.setdefault(tuple(cells), line)
    assert sorted(unbeaten) == sorted(finalists)
    assert warned == warnings

    winner = next(cells for cells in finalists if judge([penalties(cells)])(penalties(loser)))
    verdict = f"{winner[0]} (line {lines[tuple(winner)]}) beats {loser[0]} (line {loser_line}):"
    assert verdict in run("shops.csv", "--why", loser[0].upper())[0]

    with open("shops.csv") as file:
        assert run("-", stdin=file) == (printed, warned)
    with subprocess.Popen(["cat", "shops.csv"], stdout=subprocess.PIPE) as pipe:
        assert run("-", stdin=pipe.stdout) == (printed, warned)


def check_dialects(count):
    """The same listings have the same shortlist, however their CSV is written."""
    rows = [HEADER, *listings(count)]

    def shortlist(table, **dialect):
        with open("dialect.csv", "w", newline="") as file:
            csv.writer(file, **dialect).writerows(table)
        command = [os.environ["PROGRAM"], "dialect.csv"]
        done = subprocess.run(command, capture_output=True, check=True)
        printed = csv.DictReader(io.StringIO(done.stdout.decode(), newline=""))
        return sorted([row[heading] for heading in HEADER] for row in printed)

    expected = shortlist(rows, lineterminator="\n")
    assert shortlist(rows, lineterminator="\r\n") == expected
    assert shortlist(rows, quoting=csv.QUOTE_ALL) == expected
    assert shortlist(row[::-1] for row in rows) == expected
    assert shortlist([row[5], *row[:5]] for row in rows) == expected
    assert shortlist(["é" * 70, *row] for row in rows) == expected

    # These lines would beat every tent, if a core took them for listings.
    assert shortlist([*row, "\nDecoy,0,0,99,99999,Peak,\n"] for row in rows) == expected
