# Reviews

## 2027-01-06, at fb97d9a
**No bug found.**

### What was tried
- About 1,800 random lists of up to 30,000 listings, in 21,000 runs, against a separate version in
  Python. They mixed limits, levels, `--sold-out` and `--why`, with many ties, extreme amounts, odd
  names, quoting, line breaks in cells and blank cells. They came from a file, a redirect or a pipe,
  into builds with and without AVX-512. Every answer, warning and exit code agreed.
- 5,000 rows with random damage, sold out or not, most of them near where a large list is cut up.
  Each got the same answer deep in the list as at its top, with the right line number.
- Blank and missing option values, a list given twice, the program piped into itself, a link, a full
  disk, and a file that's extended, shortened, replaced or deleted while it's read.
- 200,000 listings that all stand, in six shapes, took at most 3.9 s, or 7.3 s with levels. 200,000
  ties, a list that comes worst first, a 55 MB cell and 50,000 sold-out names each took under 2 s.
  `--why` for 100,000 dropped listings took 26 to 29 s, a limit that the owner has accepted.

### For the owner to decide
Each of these was seen. None breaks a written rule, but each could hurt a user.

1. **A sold-out tent stays on the list, silently, if its name only looks like the one typed.** Take
   `Ridge 2,100,1,3,3000`, with a no-break space inside the name or a zero-width space after it, and
   `Soggy 2,200,2,2,1000`. `--sold-out "Ridge 2"` shows Ridge 2 and drops Soggy 2, with exit code 0.
   A doubled space, a direction mark and Turkish capitals (`IŞIK` for `Işık`) don't match either.
   The ticket asks for `--why`'s matching and for silence. Should both options match more loosely?
2. **A download that's cut short can pass for a whole list.** With `A,1,1,1,2000`, and then
   `B,1,1,1,3000` cut to `B,1,1,1,30`, A is shown and B is dropped. CSV allows a last row with no
   line ending. Should it get a warning?
3. **Escape codes and formulas reach the shortlist,** as README.md warns. A name that starts with
   `ESC[1A ESC[2K`, the codes to erase the row above, is printed as it is, and so is `=1+1`. Should
   control characters be replaced when the output is a terminal?
4. **A shop's 0 for "unknown" counts as a real amount,** as NOTES.md says. `A,0,0,9,9000` knocks off
   `B,10,1,2,2000` with no warning. Should a price or a weight of 0 get one?
5. **Standard input isn't always watched for changes,** as NOTES.md says. A file that was open for
   writing too, as with `<>`, was shortened during the run. A finalist was lost, with exit code 0.
   Given by name, the same file was refused. Is that gap acceptable?

## 2027-01-06, at 0c2f2a6
**No bug found.** This review looked where the one above didn't.

### What was tried
- The version for processors without AVX2, by making a scratch copy of the built program see no AVX.
  It passed test/large.py and the next check. It wasn't run on a real old processor.
- 600 random lists, in 4,800 runs on 1 to 16 cores (`STET_CORES`), against a separate version in
  Python, with `--sold-out` and `--why`. They had whole lists of up to 300 KB quoted inside a cell,
  up to 605 columns, runs of 20,000 blank rows, and amounts that differ only past their eighth
  character. Every shortlist, winner and line number agreed.
- `--why` for 5,380 names deep in a list, with 2,690 different characters, in both cases and with
  accents typed both ways. It found just the right listings each time.
- CR-only endings, UTF-16, semicolons, stray byte order marks, inch marks, 28 odd numbers, and names
  with commas or that look like options. Each was read correctly or refused.
- Named pipes, a terminal, non-blocking pipes, a connection that's reset, closed streams, half-read
  standard input, a limit on file size, and odd file names and dates. Each gave the whole answer or
  exit code 2.
- 28 more lists of 200,000 that are hard to sift, such as staircases and every tent listed again at
  a sale price. The slowest took 5.7 s, or 10 s with a level, with three running at once. That's
  more than README.md's 1 to 2 s, but still seconds. Without AVX2, the slowest took 12 s.
- The program from before `--sold-out` (60070e0) gives the same answer on two million listings, in
  the same time.

### For the owner to decide
These add to the five above. Each was seen, and none breaks a written rule.

6. **Ditto marks can swallow a tent, silently.** With a sixth column for the shop, take these rows:

       A,100,2,3,3000,Tent Barn
       B,200,3,2,1000,"
       C,50,1,4,5000,"

   C beats both others, but A alone is shown, with exit code 0, and `--why C` says that there's no
   such tent. By CSV's rules, all that's between the two marks is one cell of B's. Should a cell
   with a line that looks like a listing get a warning?
7. **A point between thousands is read as a decimal point.** `A,1.299,2,3,3000`, as a German shop
   would write a price of 1,299, knocks off `B,450,2,3,3000` with no warning. Should README.md warn
   of that?
8. **A change that keeps the file's size and time gives a mixed answer.** NOTES.md names this gap.
   Two prices were swapped during a run, and the time was put back. Both tents were shown, with exit
   code 0, though in each version one beats the other. Is that acceptable?
9. **A repeated `--why` answers only for the last name,** and doesn't say so. `--why A --why B` says
   nothing of what became of A, though every `--sold-out` counts. Should it answer for both?
10. **A sold-out name that isn't UTF-8 is accepted, though it can never match.** `--sold-out Café`,
    in Latin-1, leaves Café on the shortlist, as in 1 above. Should it be refused, as a blank one is?
