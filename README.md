# Tent Shortlist Maker

Narrows a list of tents to those that no other beats. One tent beats another if it's at least as
good on price, weight, space and waterproofing, and better on at least one.

    $ stet build -o tmp/tents
    $ tmp/tents examples/tents.csv
    tents: Mystery 3 (line 9) wasn't compared, because it has no weight
    name,price,weight,space,waterproofing,shop
    Bargain 2,40,3,2.5,1000,Tent Barn
    Ridge 2,199.99,1.9,2.8,3000,Big Outdoors
    Ridge 2 (green),199.99,1.9,2.8,3000,Tent Barn
    Feather 1,380,0.85,1.9,1200,Gram Counters
    Palace 6,450,5.2,9,5000,Big Outdoors

    $ tmp/tents examples/tents.csv --why "Soggy 2"
    tents: Mystery 3 (line 9) wasn't compared, because it has no weight
    Ridge 2 (line 4) beats Soggy 2 (line 3):
      price          199.99 against 220
      weight         1.9 against 2.1
      space          2.8 for both
      waterproofing  3000 against 1500

## Needs for a trip
| Measure | Limit | Level |
|-|-|-|
| price | `--max-price` | `--cheap-enough` |
| weight | `--max-weight` | `--light-enough` |
| space | `--min-space` | `--roomy-enough` |
| waterproofing | `--min-waterproofing` | `--dry-enough` |

Each takes a number that's written as in a cell, and any may be combined. A tent *fits* if it meets
every limit, or is exactly at it. One that doesn't is never shortlisted, and knocks nothing off.

An amount at or better than its level is *enough*, and counts as the level. Tents are then compared
on their counted amounts, and on the real ones only if all four of those tie. Limits and the order
of the shortlist go by real amounts. Below, Bargain 2 is dropped because 199.99 is cheap enough.

    $ tmp/tents examples/tents.csv --max-weight 4 --min-space 2.5 --cheap-enough 200
    tents: Mystery 3 (line 9) wasn't compared, because it has no weight
    name,price,weight,space,waterproofing,shop
    Ridge 2,199.99,1.9,2.8,3000,Big Outdoors
    Ridge 2 (green),199.99,1.9,2.8,3000,Tent Barn

`--why` answers for the needs: it gives the limits that a listing misses, or else names a winner and
marks the amounts that are both enough. If nothing fits, the header is printed alone, and standard
error has the least loosening of each limit that would help by itself.

    $ tmp/tents examples/tents.csv --max-price 150 --max-weight 2.5 --min-space 2.5
    tents: Mystery 3 (line 9) wasn't compared, because it has no weight
    tents: no tent fits
    tents: with --max-price 199.99, Ridge 2 (line 4) would fit
    tents: with --max-weight 3, Bargain 2 (line 6) would fit
    name,price,weight,space,waterproofing,shop

## Sold-out tents
`--sold-out NAME` leaves out every listing with that name, and may be repeated. As with `--why`, the
name is matched whole, ignoring case and the spaces around it. One that no listing has is accepted.

A sold-out tent doesn't fit, whatever the limits. So it knocks nothing off, and is never named as a
winner or with a looser limit. Below, Anvil 4 comes onto the list, since only Palace 6 beats it.

    $ tmp/tents examples/tents.csv --sold-out "Palace 6" --sold-out "ridge 2"
    tents: Mystery 3 (line 9) wasn't compared, because it has no weight
    name,price,weight,space,waterproofing,shop
    Bargain 2,40,3,2.5,1000,Tent Barn
    Ridge 2 (green),199.99,1.9,2.8,3000,Tent Barn
    Feather 1,380,0.85,1.9,1200,Gram Counters
    Anvil 4,470,7.5,6,4000,Tent Barn

Adding `--why "Palace 6"` gives just `Palace 6 (line 2) is sold out.` A mistake in a sold-out row
still stops the run, and an incomplete one still gets its warning.

## Input and output
The list is CSV, from a file or standard input. Its header names the five columns `name`, `price`,
`weight`, `space` and `waterproofing` in any order, and other columns are carried along. Less price
and weight are better, and so are more space and waterproofing.

Any units will do, as long as each column keeps to one. Numbers run from 0 to about 9 trillion, with
a point and up to six decimal places, and are compared exactly. A listing with one of the five cells
blank is set aside, with a warning on standard error. Any other mistake stops the run.

The shortlist is CSV too, cheapest first. The exit code is 1 for a mistake in the list or an unknown
tent, and 2 for a wrong option or if reading or writing fails.

**Take care with a stranger's list.** The shortlist's rows are exact copies, so escape codes and
formulas pass through. An escape code can erase or fake a row in your terminal, and a spreadsheet
may run a formula. Names in warnings, suggested limits and `--why` have control characters replaced.

## Speed
The list is read in rounds that double in size, and a large file's rounds are shared among the cores
(src/reading.stet). Vector code finds the cells (src/index.stet) and checks eight rows at a time
(src/skim.stet) against a coarse table of the earlier survivors (src/screen.stet). Only rows that
may matter, usually under one in a hundred, are read closely. Those that still stand are offered to
the running set (src/survivors.stet), which tests each newcomer against 16 survivors at a time, in
both directions. Sold-out listings are never offered. Needs are applied afterwards, to the finalists
alone (src/trip.stet).

These times are for four cores of a recent Xeon with AVX-512, and a file that's in the page cache.

| List | Time | Memory |
|-|-|-|
| Ten million shop listings (482 MB) that leave 2,377 standing | 0.051 s | 7 MB |
| The same, with `--why` | 0.055 s | 7 MB |
| The same, with AVX2 only | 0.12 s | |
| The same, through a pipe, which uses one core | 0.2 s | 6 MB |
| 200,000 shop listings that leave 1,289 standing | 0.006 s | 5 MB |
| 200,000 listings that all stand | 1 to 2 s | 75 MB |

A row is read closely, which takes ten or more times as long, if a number in it is quoted, padded or
longer than eight characters, if a cell has a line break, or if its name starts with the same byte
as a Unicode space, as one in Japanese kana does. So are most rows of a list that comes worst first.
A level has the finalists sifted a second time, which can double the time if all 200,000 stand.
Memory grows with the listings that stand so far, are incomplete or have the name that `--why` gave,
and with the longest row. `--why` goes through the shortlist once for each dropped listing with that
name, which can take half a minute if there are 100,000 of both. So the promise of seconds doesn't
cover `--why` for a name that many thousands of dropped listings share. `STET_CORES=1` keeps the
program to one core.

## What's proved, and what's tested
Each proof is for all inputs, in the calls that return, and all but the one on sold-out tents are
about one stage. The longer ones are in src/proofs/.

**Proved:**
- **Beating.** The comparison of two tents follows the rule above, and so does the vector code's. No
  two tents beat each other, a tent never beats its twin, and if A beats B and B beats C, then A
  beats C.
- **The shortlist.** Of the listings that are offered to the running set, the finalists are exactly
  those that a pair-by-pair comparison leaves, repeats included, in the order that NOTES.md gives.
  A finalist beats each of the others, and tents that tie stay or go together. The same listings in
  another order give the same rows in the same order. That includes the search of the blocks and
  their bounds, and their splitting and repacking.
- **Dropping a listing early.** Thinning a piece keeps just the listings that no other in it beats.
  A complete row that's read closely is dropped only if it's sold out or an earlier listing beats
  it. Leaving out any listings that others beat doesn't change the pair-by-pair shortlist.
- **Skimming.** The index's rows are whole lines, with none skipped. Their quotes and line endings
  are well placed, and their cells end at the commas outside quotes. Each of those rows gets a
  close look, unless it has the right number of cells, a name that isn't blank, and four numbers
  that a close look would accept, and a survivor that the screen was made from beats it. This
  doesn't say that any row is passed over, which only affects the speed.
- **Numbers.** Given the cells of a row that isn't all blank, a close look refuses them just if
  their count is wrong, or a number is mistyped or negative. Otherwise it notes exactly which of the
  five are blank, and if none is, the amounts are those that std's exact decimal reader gives.
- **Needs.** Fitting, being enough and beating follow the rules above. Cutting the ordinary
  shortlist down leaves exactly what a pair-by-pair comparison of all the listings that fit would,
  in order. So no tent on it misses a limit, one that fits is dropped only if a tent on it wins, and
  needs only ever remove tents.
- **Looser limits.** They're worked out just when there's a limit and nothing fits, and there's one
  for each limit that can help alone, in order. With it, the named tent heads the shortlist, and
  with any tighter one, nothing fits.
- **Sold out.** The shortlist that's handed over to be printed has no listing with a name that
  `--sold-out` gave, however the list is cut up and whatever the needs. A name counts as sold out
  just if it matches one of those, going by the library's `unicode.name_key`.
- **`--why`.** The search picks the first tent that wins, for the needs, in the list that it's
  given, and finds one whenever there is one.

**Only tested:**
- How the stages are joined: that every row reaches them once, with its true line number, however
  the input is buffered and shared among the cores. So is the UTF-8 check, and which column the
  header gives to each measure. Tests compare the whole answer with that of src/plain.tests, a plain
  version of the command, on messy lists that are cut up in many ways.
- That a sold-out tent knocks nothing off, and isn't named as a winner or with a looser limit.
- That a file which changes while it's read is refused.
- Splitting a row for a close look, picking out its five cells and seeing whether it's all blank,
  and that the CSV library agrees with the index.
- That `--why` finds every listing with the name, that it tells those that stand from those that
  were dropped, are sold out or miss a limit, and that the search for a winner is given the
  shortlist.
- Reading the options, which need each one sets, and that the command passes those needs on.
- All that's printed, including the warnings, the suggested limits and the exit code.
- That the program finishes, and doesn't panic.
- The machine code. test/large.py checks the built program's whole answer on 200,000 listings, and
  that it notices one odd row in any lane. test/avx2.sh does the same with a build that has no
  AVX-512. No script runs the version for processors without AVX2, unless it's run on one.
- Speed. Those two scripts time 200,000 listings, slow/ten_million.py times ten million, and
  slow/none_beaten.sh runs the worst case, with and without needs.

**Checked at run time:** the program stops with a panic if `--why` finds no finalist that beats a
dropped tent, if two of the five headings get the same column, if all the survivors in a full block
are equal, or if a row that was read once can't be read again. So it does if an index or a sum that
the compiler couldn't prove safe is out of range.
