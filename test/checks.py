"""Checks the built program's answers for the shop listings that it's tuned on."""
import bisect
import csv
import io
import itertools
import subprocess

from lists import SHOP_HEADER, shop_listings, write_lines, write_table
from program import run

DITTO = "a quote by itself looks like a ditto mark, so write out what it stands for"


def penalties(cells):
    return float(cells[1]), float(cells[2]), -float(cells[3]), -float(cells[4])


def judge(rivals):
    """Returns a test of whether a rival beats a point. It compares each pair, a bit for a rival."""
    points = list(set(rivals))
    own_bit = {point: 1 << at for at, point in enumerate(points)}
    scales = []
    for measure in range(4):
        best_first = sorted(points, key=lambda point: point[measure])
        prefixes = [0]
        for point in best_first:
            prefixes.append(prefixes[-1] | own_bit[point])
        scales.append(([point[measure] for point in best_first], prefixes))

    def is_beaten(point):
        as_good = ~own_bit.get(point, 0)
        for value, (values, prefixes) in zip(point, scales):
            as_good &= prefixes[bisect.bisect_right(values, value)]
        return as_good != 0

    return is_beaten


def check_shops(count):
    """Writes a list in the working folder, and checks all that the program says about it."""
    path = write_table(itertools.chain([SHOP_HEADER], shop_listings(count)), lineterminator="\n")
    result = run(path, title=f"{count} listings")
    header, *finalists = csv.reader(result.stdout.splitlines())
    assert header == SHOP_HEADER

    # Beating carries over, so only the true shortlist is exactly what it leaves unbeaten.
    is_beaten = judge(map(penalties, finalists))
    unbeaten, lines, warnings = [], {}, []
    for line, cells in enumerate(shop_listings(count), 2):
        if "" in cells[:5]:
            label = f"{cells[0]} (line {line})" if cells[0] else f"line {line}"
            blank = SHOP_HEADER[cells.index("")]
            warnings.append(f"tents: {label} wasn't compared, because it has no {blank}")
        elif is_beaten(penalties(cells)):
            loser, loser_line = cells, line
        else:
            unbeaten.append(cells)
            lines.setdefault(tuple(cells), line)
    assert sorted(unbeaten) == sorted(finalists)
    assert result.stderr.splitlines() == warnings

    winner = next(cells for cells in finalists if judge([penalties(cells)])(penalties(loser)))
    verdict = f"{winner[0]} (line {lines[tuple(winner)]}) beats {loser[0]} (line {loser_line}):"
    why = run(path, "--why", loser[0].upper(), title=f"{count} listings, with --why")
    assert verdict in why.stdout.splitlines()

    with open(path) as file:
        assert run("-", stdin=file, title=f"{count} listings, redirected") == result
    with subprocess.Popen(["cat", path], stdout=subprocess.PIPE) as pipe:
        assert run("-", stdin=pipe.stdout, title=f"{count} listings, piped") == result


def check_dialects(count):
    """The same listings have the same shortlist, however their CSV is written."""
    rows = [SHOP_HEADER, *shop_listings(count)]

    def shortlist(table, **dialect):
        result = run(write_table(table, **dialect))
        printed = csv.DictReader(io.StringIO(result.stdout, newline=""))
        return sorted([row[heading] for heading in SHOP_HEADER] for row in printed)

    expected = shortlist(rows, lineterminator="\n")
    assert shortlist(rows, lineterminator="\r\n") == expected
    assert shortlist(rows, quoting=csv.QUOTE_ALL) == expected
    assert shortlist(row[::-1] for row in rows) == expected
    assert shortlist([row[5], *row[:5]] for row in rows) == expected
    assert shortlist(["é" * 70, *row] for row in rows) == expected

    # These lines would beat every tent, if a core took them for listings.
    assert shortlist([*row, "\nDecoy,0,0,99,99999,Peak,\n"] for row in rows) == expected


def check_odd_rows():
    """One odd row among beaten ones is noticed, in each lane of the real vector instructions."""
    header = ",".join(SHOP_HEADER)
    champion, loser = "Champion,10.5,1.25,9.5,5000,a", "Loser,20,2,3,999,b"

    def with_row(odd_row, line):
        return write_lines([header, champion, *[loser] * (line - 3), odd_row, *[loser] * 100])

    def shortlist(*rows):
        return "\n".join([header, *rows, ""])

    # One core reads the first eight of these lines, and any core may read the rest.
    for line in [*range(2000, 2008), *range(20_000, 20_008)]:
        for cell in ["2O", "20.1.", "-20", "2 0", "20/", "20:", "20.0000001", "20000000x"]:
            assert run(with_row(f"Odd,{cell},2,3,999,b", line), exit_code=1) == ("", (
                f'tents: line {line}: price is "{cell}", but should be a plain number from 0 to '
                "9223372036854.775807, with at most 6 decimal places\n"
            ))

        for row, message in [
            ("Odd,20,2,3,999", f"line {line}: found 5 cells, but the header has 6"),
            ("Odd,20,2,3,999,b,", f"line {line}: found 7 cells, but the header has 6"),
            ('Odd,20,2,3,999,b"c', f"line {line}: an unquoted cell contains a quote"),
            ("Odd,20,2,3,999,b\rc", f"line {line}: a CR isn't followed by an LF"),
            ('Odd,20,2,3,999,"\nBest,1,1,99,9999,"', f"line {line}: {DITTO}"),
            ("Odd,20,2,3,999,\udcff", "the list isn't UTF-8 text"),
        ]:
            assert run(with_row(row, line), exit_code=1) == ("", f"tents: {message}\n")

        for row, label, blank in [
            (" ,20,2,3,999,b", f"line {line}", "name"),
            ("\u00ad\u200f,20,2,3,999,b", f"line {line}", "name"),
            ("Odd,20,2,,999,b", f"Odd (line {line})", "space"),
        ]:
            warning = f"tents: {label} wasn't compared, because it has no {blank}\n"
            assert run(with_row(row, line)) == (shortlist(champion), warning)

        # A twin stays, and so does a tent with the smallest edge on one measure.
        for row in [
            "Twin,10.50,1.250,9.5,5000.,b",
            "Odd,20,1.249999,3,999,b",
            "Odd,20,1.\u200b2,3,999,b",
            "Odd,20,2,9.500001,999,b",
            "Odd,20,2,3,5000.001,b",
            "Odd,20,2,3,5000.000001,b",
        ]:
            assert run(with_row(row, line)) == (shortlist(champion, row), "")
        cheaper = "Odd,10.49999,2,3,999,b"
        assert run(with_row(cheaper, line)) == (shortlist(cheaper, champion), "")

        for name, asked in [
            ("Loser 2", "LOSER 2"),
            ("Base Cafe\u0301", "base café"),
            ("Losers  2", "Losers 2"),
            ("Loser\t2", "Loser  2"),
            ("Lo\u00adser\u00a02", "Loser 2"),
        ]:
            result = run(with_row(f"{name},20,2,3,999,b", line), "--why", asked)
            printed = result.stdout.splitlines()
            shown = name.replace("\t", "\ufffd")
            verdict = f"Champion (line 2) beats {shown} (line {line}):"
            assert (printed[0], len(printed), result.stderr) == (verdict, 5, "")
