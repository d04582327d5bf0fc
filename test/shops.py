"""Makes up the shop listings that the program is tuned on, and checks its answers for them."""
import bisect
import csv
import io
import os
import random
import subprocess
import time

HEADER = ["name", "price", "weight", "space", "waterproofing", "shop"]
BRANDS = ["Alpine", "Ridgeline", "Nordic", "Trailhead", "Summit", "Basecamp", "Kestrel", "Fjell"]
SHOPS = ["Tent Barn", "Big Outdoors", "Camp Co", "Gram Counters", "Hike Hub", "Peak"]
RATINGS = [1000, 1500, 2000, 3000, 5000, 10000]
DITTO = "a quote by itself looks like a ditto mark, so write out what it stands for"


def listings(count):
    """Lighter, roomier and drier tents tend to cost more, and some are sold by several shops."""
    rng = random.Random(1)
    copies_left = 0
    for number in range(count):
        if copies_left == 0:
            copies_left = rng.choice([1, 1, 1, 2, 3])
            name = f"{rng.choice(BRANDS)} {number}"
            if rng.random() < 0.01:
                name += rng.choice([", 2 doors", ' "XL"'])
            weight, space = rng.randrange(60, 800) / 100, rng.randrange(150, 1200) / 100
            rating = rng.choice(RATINGS)
            price = (30 + 300 / weight + 30 * space + rating / 60) * rng.lognormvariate(0, 0.15)

        copies_left -= 1
        amounts = [f"{amount:.2f}" for amount in (price * rng.uniform(1, 1.1), weight, space)]
        cells = [name, *amounts, str(rating), rng.choice(SHOPS)]
        if rng.random() < 0.001:
            cells[rng.randrange(len(cells))] = ""
        yield cells


def penalties(cells):
    return float(cells[1]), float(cells[2]), -float(cells[3]), -float(cells[4])


def judge(rivals):
    """Returns a test of whether a rival beats a point. It compares each pair, a bit for a rival."""
    points = list(set(rivals))
    own_bit = {point: 1 << at for at, point in enumerate(points)}
    scales = []
    for measure in range(4):
        best_first = sorted(points, key=lambda point: point[measure])
        prefixes = [0]
        for point in best_first:
            prefixes.append(prefixes[-1] | own_bit[point])
        scales.append(([point[measure] for point in best_first], prefixes))

    def is_beaten(point):
        as_good = ~own_bit.get(point, 0)
        for value, (values, prefixes) in zip(point, scales):
            as_good &= prefixes[bisect.bisect_right(values, value)]
        return as_good != 0

    return is_beaten


def check(count, max_seconds):
    """Writes shops.csv in the working folder, and checks all that $PROGRAM says about it."""

    def run(*arguments, stdin=None):
        start = time.monotonic()
        command = [os.environ["PROGRAM"], *arguments]
        done = subprocess.run(command, stdin=stdin, capture_output=True, text=True, check=True)
        seconds = time.monotonic() - start
        print(f"{count} listings, {' '.join(arguments)}: {seconds:.3f} s")
        assert seconds < max_seconds, "too slow"
        return done.stdout.splitlines(), done.stderr.splitlines()

    with open("shops.csv", "w", newline="") as file:
        writer = csv.writer(file, lineterminator="\n")
        writer.writerow(HEADER)
        writer.writerows(listings(count))

    printed, warned = run("shops.csv")
    header, *finalists = csv.reader(printed)
    assert header == HEADER

    # Beating carries over, so only the true shortlist is exactly what it leaves unbeaten.
    is_beaten = judge(map(penalties, finalists))
    unbeaten, lines, warnings = [], {}, []
    for line, cells in enumerate(listings(count), 2):
        if "" in cells[:5]:
            label = f"{cells[0]} (line {line})" if cells[0] else f"line {line}"
            blank = HEADER[cells.index("")]
            warnings.append(f"tents: {label} wasn't compared, because it has no {blank}")
        elif is_beaten(penalties(cells)):
            loser, loser_line = cells, line
        else:
            unbeaten.append(cells)
            lines.setdefault(tuple(cells), line)
    assert sorted(unbeaten) == sorted(finalists)
    assert warned == warnings

    winner = next(cells for cells in finalists if judge([penalties(cells)])(penalties(loser)))
    verdict = f"{winner[0]} (line {lines[tuple(winner)]}) beats {loser[0]} (line {loser_line}):"
    assert verdict in run("shops.csv", "--why", loser[0].upper())[0]

    with open("shops.csv") as file:
        assert run("-", stdin=file) == (printed, warned)
    with subprocess.Popen(["cat", "shops.csv"], stdout=subprocess.PIPE) as pipe:
        assert run("-", stdin=pipe.stdout) == (printed, warned)


def check_dialects(count):
    """The same listings have the same shortlist, however their CSV is written."""
    rows = [HEADER, *listings(count)]

    def shortlist(table, **dialect):
        with open("dialect.csv", "w", newline="") as file:
            csv.writer(file, **dialect).writerows(table)
        command = [os.environ["PROGRAM"], "dialect.csv"]
        done = subprocess.run(command, capture_output=True, check=True)
        printed = csv.DictReader(io.StringIO(done.stdout.decode(), newline=""))
        return sorted([row[heading] for heading in HEADER] for row in printed)

    expected = shortlist(rows, lineterminator="\n")
    assert shortlist(rows, lineterminator="\r\n") == expected
    assert shortlist(rows, quoting=csv.QUOTE_ALL) == expected
    assert shortlist(row[::-1] for row in rows) == expected
    assert shortlist([row[5], *row[:5]] for row in rows) == expected
    assert shortlist(["é" * 70, *row] for row in rows) == expected

    # These lines would beat every tent, if a core took them for listings.
    assert shortlist([*row, "\nDecoy,0,0,99,99999,Peak,\n"] for row in rows) == expected


def check_odd_rows():
    """One odd row among beaten ones is noticed, in each lane of the real vector instructions."""
    header = ",".join(HEADER)
    champion, loser = "Champion,10.5,1.25,9.5,5000,a", "Loser,20,2,3,999,b"

    def run(odd_row, line, *options):
        rows = [header, champion, *[loser] * (line - 3), odd_row, *[loser] * 100, ""]
        with open("odd.csv", "w", encoding="utf-8", errors="surrogateescape") as file:
            file.write("\n".join(rows))
        command = [os.environ["PROGRAM"], "odd.csv", *options]
        done = subprocess.run(command, capture_output=True, encoding="utf-8")
        return done.returncode, done.stdout.splitlines(), done.stderr.removeprefix("tents: ")

    # One core reads the first eight of these lines, and any core may read the rest.
    for line in [*range(2000, 2008), *range(20_000, 20_008)]:
        for cell in ["2O", "20.1.", "-20", "2 0", "20/", "20:", "20.0000001", "20000000x"]:
            assert run(f"Odd,{cell},2,3,999,b", line) == (1, [], (
                f'line {line}: price is "{cell}", but should be a plain number from 0 to '
                "9223372036854.775807, with at most 6 decimal places\n"
            ))

        for row, message in [
            ("Odd,20,2,3,999", f"line {line}: found 5 cells, but the header has 6"),
            ("Odd,20,2,3,999,b,", f"line {line}: found 7 cells, but the header has 6"),
            ('Odd,20,2,3,999,b"c', f"line {line}: an unquoted cell contains a quote"),
            ("Odd,20,2,3,999,b\rc", f"line {line}: a CR isn't followed by an LF"),
            ('Odd,20,2,3,999,"\nBest,1,1,99,9999,"', f"line {line}: {DITTO}"),
            ("Odd,20,2,3,999,\udcff", "the list isn't UTF-8 text"),
        ]:
            assert run(row, line) == (1, [], message + "\n")

        for row, label, blank in [
            (" ,20,2,3,999,b", f"line {line}", "name"),
            ("\u00ad\u200f,20,2,3,999,b", f"line {line}", "name"),
            ("Odd,20,2,,999,b", f"Odd (line {line})", "space"),
        ]:
            warning = f"{label} wasn't compared, because it has no {blank}\n"
            assert run(row, line) == (0, [header, champion], warning)

        # A twin stays, and so does a tent with the smallest edge on one measure.
        for row in [
            "Twin,10.50,1.250,9.5,5000.,b",
            "Odd,20,1.249999,3,999,b",
            "Odd,20,1.\u200b2,3,999,b",
            "Odd,20,2,9.500001,999,b",
            "Odd,20,2,3,5000.001,b",
            "Odd,20,2,3,5000.000001,b",
        ]:
            assert run(row, line) == (0, [header, champion, row], "")
        cheaper = "Odd,10.49999,2,3,999,b"
        assert run(cheaper, line) == (0, [header, cheaper, champion], "")

        for name, asked in [
            ("Loser 2", "LOSER 2"),
            ("Base Cafe\u0301", "base café"),
            ("Losers  2", "Losers 2"),
            ("Loser\t2", "Loser  2"),
            ("Lo\u00adser\u00a02", "Loser 2"),
        ]:
            code, printed, warned = run(f"{name},20,2,3,999,b", line, "--why", asked)
            shown = name.replace("\t", "\ufffd")
            verdict = f"Champion (line 2) beats {shown} (line {line}):"
            assert (code, printed[0], len(printed), warned) == (0, verdict, 5, "")
