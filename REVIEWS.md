# Reviews

## 2027-01-06, at fb97d9a
**No bug found.**

### What was tried
- About 1,800 random lists of up to 30,000 listings, in 21,000 runs, against a separate version in
  Python. They mixed limits, levels, `--sold-out` and `--why`, with many ties, extreme amounts, odd
  names, quoting, line breaks in cells and blank cells. They came from a file, a redirect or a pipe,
  into builds with and without AVX-512. Every answer, warning and exit code agreed.
- 5,000 rows with random damage, sold out or not, most of them near where a large list is cut up.
  Each got the same answer deep in the list as at its top, with the right line number.
- Blank and missing option values, a list given twice, the program piped into itself, a link, a full
  disk, and a file that's extended, shortened, replaced or deleted while it's read.
- 200,000 listings that all stand, in six shapes, took at most 3.9 s, or 7.3 s with levels. 200,000
  ties, a list that comes worst first, a 55 MB cell and 50,000 sold-out names each took under 2 s.
  `--why` for 100,000 dropped listings took 26 to 29 s, a limit that the owner has accepted.

### For the owner to decide
Each of these was seen. None breaks a written rule, but each could hurt a user.

1. **A sold-out tent stays on the list, silently, if its name only looks like the one typed.** Take
   `Ridge 2,100,1,3,3000`, with a no-break space inside the name or a zero-width space after it, and
   `Soggy 2,200,2,2,1000`. `--sold-out "Ridge 2"` shows Ridge 2 and drops Soggy 2, with exit code 0.
   A doubled space, a direction mark and Turkish capitals (`IŞIK` for `Işık`) don't match either.
   The ticket asks for `--why`'s matching and for silence. Should both options match more loosely?
2. **A download that's cut short can pass for a whole list.** With `A,1,1,1,2000`, and then
   `B,1,1,1,3000` cut to `B,1,1,1,30`, A is shown and B is dropped. CSV allows a last row with no
   line ending. Should it get a warning?
3. **Escape codes and formulas reach the shortlist,** as README.md warns. A name that starts with
   `ESC[1A ESC[2K`, the codes to erase the row above, is printed as it is, and so is `=1+1`. Should
   control characters be replaced when the output is a terminal?
4. **A shop's 0 for "unknown" counts as a real amount,** as NOTES.md says. `A,0,0,9,9000` knocks off
   `B,10,1,2,2000` with no warning. Should a price or a weight of 0 get one?
5. **Standard input isn't always watched for changes,** as NOTES.md says. A file that was open for
   writing too, as with `<>`, was shortened during the run. A finalist was lost, with exit code 0.
   Given by name, the same file was refused. Is that gap acceptable?
