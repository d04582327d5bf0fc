# Tent Shortlist Maker

This command helps a camper choose a tent. It reads a list of tents, drops each one that another
beats, and prints the rest. One tent *beats* another if it's at least as good on price, weight,
space and waterproofing, and better on at least one.

## Running it
The list is a CSV file with a row for each listing. This one is examples/tents.csv:

    name,price,weight,space,waterproofing,shop
    Palace 6,450,5.2,9,5000,Big Outdoors
    Soggy 2,220,2.1,2.8,1500,Tent Barn
    Ridge 2,199.99,1.9,2.8,3000,Big Outdoors
    Feather 1,380,0.85,1.9,1200,Gram Counters
    Bargain 2,40,3,2.5,1000,Tent Barn
    Anvil 4,470,7.5,6,4000,Tent Barn
    Ridge 2 (green),199.99,1.9,2.8,3000,Tent Barn
    Mystery 3,150,,4,2000,Tent Barn

From the project's top folder, build the program and give it the list:

    $ stet build -o tmp/tents
    $ tmp/tents examples/tents.csv
    tents: Mystery 3 (line 9) wasn't compared, because it has no weight
    name,price,weight,space,waterproofing,shop
    Bargain 2,40,3,2.5,1000,Tent Barn
    Ridge 2,199.99,1.9,2.8,3000,Big Outdoors
    Ridge 2 (green),199.99,1.9,2.8,3000,Tent Barn
    Feather 1,380,0.85,1.9,1200,Gram Counters
    Palace 6,450,5.2,9,5000,Big Outdoors

The first line is a warning, on standard error. The rest is the shortlist, cheapest first, and the
tents on it are the *finalists*. Soggy 2 and Anvil 4 were dropped, and `--why` names a tent that
wins:

    $ tmp/tents examples/tents.csv --why "Soggy 2"
    tents: Mystery 3 (line 9) wasn't compared, because it has no weight
    Ridge 2 (line 4) beats Soggy 2 (line 3):
      price          199.99 against 220
      weight         1.9 against 2.1
      space          2.8 for both
      waterproofing  3000 against 1500

Repeat `--why` to ask about several tents. If any of them is unknown, none is answered for.

You can also state your *needs* for a trip, such as `--max-price 200`, and leave out a tent with
`--sold-out`. The fine print below explains both, and `tmp/tents --help` lists all the options.

## What's proved, and what's tested
The rules that choose the shortlist are proved, one stage of the work at a time. The whole path from
your file to the printed answer is only tested, apart from the proof about sold-out tents. Each
proof is for all inputs, provided that the code finishes without a panic. `stet prove` checks the
proofs, and `stet test --scripts` runs the tests.

### Proved
- **Beating.** The comparison of two tents follows the rule above, and so does the vector code's. No
  two tents beat each other, tents that tie don't beat each other, and if A beats B and B beats C,
  then A beats C.
- **The shortlist.** Of the listings that reach the comparison, it keeps exactly those that a
  pair-by-pair comparison would, repeats included, in the order that NOTES.md gives. Each of the
  others is beaten by one that's kept, and tents that tie stay or go together. The same listings in
  another order give the same rows in the same order.
- **Dropping a listing early.** Once a complete row has been read closely, it's left out of the
  comparison only if it's sold out or another listing beats it. Leaving out beaten listings doesn't
  change the shortlist.
- **Skimming.** The quick first pass splits its text into rows and cells correctly, and misses no
  line. It spares a row a close reading only if the row has the right number of cells, a name and
  four valid numbers, and a tent already seen beats it.
- **Numbers.** Once a row that isn't all blank is split into cells and has passed the check for
  ditto marks, it's refused just if it has too many cells or too few, or a number is mistyped or out
  of range. Otherwise the program notes exactly which of the five cells are blank, and if none is,
  it reads the amounts without rounding. Which characters are ignored is only tested.
- **Needs.** Fitting, being enough and beating follow the rules above. Applying needs to the
  ordinary shortlist leaves exactly what a pair-by-pair comparison of all the listings that fit
  would, in order. So no tent on it misses a limit, one that fits is dropped only if a tent on it
  wins, and limits and levels only ever remove tents.
- **Looser limits.** When there's a limit and nothing fits, a looser one is found for each limit
  that can help alone. With it, the named tent is on the shortlist, first or tied with the first.
  With any tighter one, nothing fits. None is suggested if a tent fits.
- **Sold out.** The shortlist that's handed over to be printed has no listing whose name, as it was
  read, matches one that `--sold-out` gave, whatever the needs. Which names match is only tested.
- **`--why`.** Of the tents that it's given, the search for a winner picks the first that wins for
  your needs, and finds one whenever there is one.

### Only tested
Tests compare the whole answer with that of src/plain.tests, a plain version of the command, on
messy lists that are cut up in many ways. Only those and the other tests check the following.
- Every row reaches the stages once, with its true line number, and is compared only with listings
  from the same list, however the input is shared among the cores.
- A list that isn't UTF-8 is refused, and so is a file that changes while it's read.
- Each heading is matched to the right column.
- Ditto marks are refused, and other quoted cells aren't.
- A close reading splits a row as the first pass does, picks out the right name and four amounts,
  and sees whether the row is all blank.
- Spaces and invisible characters don't change which tents are shown or named.
- A sold-out tent knocks nothing off, and isn't named as a winner or with a looser limit.
- `--why` finds every listing with each name, and tells those that stand from those that were
  dropped, are sold out or miss a limit. Its search for a winner is given the shortlist, and the
  winner that it names ties with the one that was found.
- The options are read correctly, each sets the right need, and the command passes those needs on.
- All that's printed is right, including the warnings and the suggested limits, and so is the exit
  code.
- The program finishes, and doesn't panic.
- The machine code is right. test/large.py checks the built program's whole answer on 200,000
  listings, and that it notices one odd row in any lane. test/avx2.sh does the same with a build
  that has no AVX-512. No script runs the version for processors without AVX2, unless it's run on
  one.
- The program is fast. Those two scripts time 200,000 listings, slow/ten_million.py times ten
  million, and slow/none_beaten.sh runs a list whose tents all stand, with and without needs.

### Checked at run time
The program stops with a panic if `--why` finds no finalist that beats a dropped tent or is handed a
listing that it wasn't asked about, if two of the five headings get the same column, if all the
survivors in a full block are equal, or if a row that was read once can't be read again. It also
panics if an index or a sum that the compiler couldn't prove safe is out of range.

## The fine print
NOTES.md has the rules that must always hold, and the smaller rules that aren't given here.

### Needs for a trip
Your needs are your limits and your levels. Each measure has one of each.

| Measure | Limit | Level |
|-|-|-|
| price | `--max-price` | `--cheap-enough` |
| weight | `--max-weight` | `--light-enough` |
| space | `--min-space` | `--roomy-enough` |
| waterproofing | `--min-waterproofing` | `--dry-enough` |

Each takes a number that's written as in a cell, and any may be combined. A tent *fits* if it meets
every limit, or is exactly at it. One that doesn't is never shortlisted, and knocks nothing off.

An amount at or better than its level is *enough*, and counts as the level. Tents are then compared
on their counted amounts, and on the real ones only if all four of those tie. Limits and the order
of the shortlist go by real amounts. Below, Bargain 2 is dropped because 199.99 is cheap enough.

    $ tmp/tents examples/tents.csv --max-weight 4 --min-space 2.5 --cheap-enough 200
    tents: Mystery 3 (line 9) wasn't compared, because it has no weight
    name,price,weight,space,waterproofing,shop
    Ridge 2,199.99,1.9,2.8,3000,Big Outdoors
    Ridge 2 (green),199.99,1.9,2.8,3000,Tent Barn

`--why` answers for the needs: it gives the limits that a listing misses, or else names a winner and
marks the amounts that are both enough. If nothing fits, the header is printed alone, and standard
error has the least loosening of each limit that would help by itself.

    $ tmp/tents examples/tents.csv --max-price 150 --max-weight 2.5 --min-space 2.5
    tents: Mystery 3 (line 9) wasn't compared, because it has no weight
    tents: no tent fits
    tents: with --max-price 199.99, Ridge 2 (line 4) would fit
    tents: with --max-weight 3, Bargain 2 (line 6) would fit
    name,price,weight,space,waterproofing,shop

### Sold-out tents
`--sold-out NAME` leaves out every listing with that name, and may be repeated. One that no listing
has is accepted.

A sold-out tent doesn't fit, whatever the limits. So it knocks nothing off, and is never named as a
winner or with a looser limit. Below, Anvil 4 comes onto the list, since only Palace 6 beats it.

    $ tmp/tents examples/tents.csv --sold-out "Palace 6" --sold-out "ridge 2"
    tents: Mystery 3 (line 9) wasn't compared, because it has no weight
    name,price,weight,space,waterproofing,shop
    Bargain 2,40,3,2.5,1000,Tent Barn
    Ridge 2 (green),199.99,1.9,2.8,3000,Tent Barn
    Feather 1,380,0.85,1.9,1200,Gram Counters
    Anvil 4,470,7.5,6,4000,Tent Barn

Adding `--why "Palace 6"` gives just `Palace 6 (line 2) is sold out.` A mistake in a sold-out row
still stops the run, and an incomplete one still gets its warning.

### How names are matched
`--sold-out` and `--why` match a whole name, ignoring case, the spaces around it and how an accent
was typed. A run of spaces of any kind, tabs and line breaks included, counts as one space. The
*invisible* characters are ignored: U+00AD, U+200B to U+200F, U+2060 and U+FEFF.

Any other look-alike is another tent, and `--sold-out` doesn't warn of it. So `Ridge2` isn't
`Ridge 2`, even with a zero-width space before the 2, and `IŞIK` in Turkish capitals isn't `Işık`.
The same goes for other dashes, other alphabets and unseen characters that aren't listed above. To
check that a name matches, give it to `--why`.

### Input and output
The list is CSV, from a file or standard input. Its header names the five columns `name`, `price`,
`weight`, `space` and `waterproofing` in any order, and other columns are carried along. Less price
and weight are better, and so are more space and waterproofing.

Any units will do, as long as each column keeps to one. Numbers run from 0 to about 9 trillion, with
a point and up to six decimal places, and are compared exactly. A listing with one of the five cells
blank is set aside, with a warning on standard error. Any other mistake stops the run.

The invisible characters are ignored in headings and numbers too, and a cell with only those and
spaces is blank. But one just outside a cell's quotes is bad CSV, as a space there is.

The shortlist is CSV too, cheapest first. The exit code is 1 for a mistake in the list or an unknown
tent, and 2 for a wrong option or if reading or writing fails.

### What can mislead you
**A point is always a decimal point.** So `1.299`, written for 1,299, is silently read as about 1.3,
and that tent may knock off others that really cost less.

**A list that's cut short inside its last cell can pass for a whole one,** since CSV's last row
needs no line ending. If a download stops after the `30` of `3000`, the amount is read as 30.

**Some changes to a file during a run go unnoticed,** and the answer may then mix two versions. A
change is missed if it keeps the file's size and time. Standard input is watched only if it's a
read-only file that nothing has read from yet.

**Zero is a real amount,** since a tent may be lent. But a shop may mean "unknown" by it, so each
listing on the printed shortlist whose real price or weight is 0 gets a warning:

    tents: A (line 2) has a price and a weight of 0, which may mean unknown

That listing still knocks others off. To see them, empty the cell or use `--sold-out`. There's no
warning for a space or a waterproofing of 0, for other stand-ins such as 0.01 or 9999, or for a
listing that isn't printed. `--why` gives none, even if a 0 is why its winner wins.

**Ditto marks are a mistake.** CSV takes two `"` marks for the quotes of one cell, which would
swallow the rows between them. So a quoted cell with a line break is refused if each of its quotes
could be a cell by itself, in a row with as many cells as the header. Other lone quotes in those
rows may be counted as marks too. That goes for any column and for the header, and the message gives
the first mark's line. The check has these limits.
- A real cell of that shape is refused too. Put some text just inside one of its quotes.
- A mark isn't noticed if it has a space or other text beside it, if its row has too few or too many
  cells, or if it pairs up with an inch mark, as in `7"`. Most such lists are refused as bad CSV,
  but some still lose rows with no warning.
- Two marks on one line, as in `","`, are one cell. That leaves a row too short, so it's refused,
  but in the header it's just a heading.
- Other ways to write ditto, such as `''` or `do.`, are ordinary text.

**Take care with a stranger's list.** The shortlist's cells are exact copies, so escape codes and
formulas pass through. An escape code can erase or fake a row in your terminal, and a spreadsheet
may run a formula. Names in warnings, suggested limits and `--why` have control characters replaced.

### Speed
These times are for four cores of a recent Xeon with AVX-512, and a file that's in the page cache.

| List | Time | Memory |
|-|-|-|
| Ten million shop listings (482 MB) that leave 2,377 standing | 0.051 s | 7 MB |
| The same, with `--why` | 0.055 s | 7 MB |
| The same, with AVX2 only | 0.12 s | |
| The same, through a pipe, which uses one core | 0.2 s | 6 MB |
| 200,000 shop listings that leave 1,289 standing | 0.006 s | 5 MB |
| 200,000 different listings that all stand | 1.5 to 6 s | 75 MB |
| The same, with a level | up to 10 s | |

The time for listings that all stand depends on their shape. A staircase, in which each tent costs
more and weighs less than the last, takes 2.5 to 3 s. A level has the finalists sifted a second
time, which can double that. With AVX2 only, the staircase takes about 4 s, or 8 s with a level.
Without AVX2, the slowest shape that was tried took 12 s.

A row is read closely, which takes five to ten times as long, if a number in it is quoted, padded
or longer than eight characters, if a cell has a line break, or if its name starts with the same
byte as a Unicode space, as one in Japanese kana does. So are most rows of a list that comes worst
first, and every row if `--why` is given more than 128 names.

`--why` goes through the shortlist once for each dropped listing that it's asked about, which can
take half a minute if there are 100,000 of both. So the promise of seconds doesn't cover many
thousands of names, or a name that many thousands of dropped listings share. Against 160,000
finalists, 40,000 names took 15 s.

Memory grows with the listings that stand so far, are incomplete or have a name that `--why` gave,
and with the longest row. `STET_CORES=1` keeps the program to one core.

## Finding your way in the code
src/main.stet is the command. It reads the list in rounds that double in size, and a large file's
rounds are shared among the cores (src/reading.stet). Vector code finds the cells (src/index.stet)
and checks eight rows at a time (src/skim.stet) against a coarse table of the earlier survivors
(src/screen.stet). Only rows that may matter, usually under one in a hundred, are read closely
(src/columns.stet). Those that still stand are offered to the running set (src/survivors.stet),
which tests each newcomer against 16 survivors at a time, in both directions. Sold-out listings are
never offered. Needs are applied afterwards, to the finalists alone (src/trip.stet), and
src/report.stet puts the answer into words.

The longer proofs are in src/proofs/. A module's tests are beside it, and the whole command's are in
src/main.tests and src/command/. The scripts in test/ and slow/ run the built program.
