# Notes

## Rules that must always hold
A tent *fits* if I haven't said that it's sold out and it meets every limit that I give, and exactly
at a limit fits. An amount at or better than its level is *enough*, and counts as the level. One
tent *beats* another if its counted amounts are at least as good on price, weight, space and
waterproofing, and better on at least one. If all four tie, the real amounts decide in the same way.
A tent that doesn't fit knocks nothing off. My *needs* are my limits and levels.

1. I never lose a tent that fits, and that no other that fits beats.
2. I'm never shown a tent that misses a limit, or that's beaten by another that fits.
3. Every dropped tent that fits is beaten by one on my final list, and when I ask why, I'm told of
   such a tent.
4. Tents that tie on all four measures stay or go together, apart from any that are sold out.
5. The order of my list makes no difference to the shortlist.
6. A missing or mistyped number is never guessed at or rounded, and I'm always told about it, even
   if the listing's other cells miss a limit.
7. Two hundred thousand listings take seconds at most with any needs, even if all of them stand.
   That doesn't cover `--why` with many thousands of names, or with a name that many thousands of
   dropped listings share.
8. Stating needs only ever removes tents from the shortlist that I'd get without them.
9. If I'm told that a looser limit would let a tent fit, running with it shows that tent, and no
   smaller loosening shows any.
10. A tent that I've said is sold out is never on my shortlist.
11. Two ditto marks in one column, each a cell by itself in a row with as many cells as the header,
    never silently cost me a tent or give a tent another's numbers.
12. Invisible characters, and the kind or number of spaces between a name's words, never change
    which tents I'm shown or told about.

## Other rules
- The shortlist is sorted by price, then weight, then most space, going by real amounts. Ties go by
  name, and then by the rest of the row.
- A surviving row's cells are printed unchanged, and repeated rows are all printed. Only quoting and
  line endings are normalized, so a formula or a control character in a cell passes through.
- Headings ignore case. Spaces around a heading, a name or a number are ignored, and so are rows
  whose cells are all blank. That goes for Unicode's spaces too, such as the no-break space. The
  invisible characters that README.md lists are ignored anywhere in a heading, a name or a number,
  and beside a ditto mark. A cell with only those and spaces is blank.
- A number may have a sign or an exponent, as in `+5` or `1.5e3`. `n/a`, `$20` and `1,299` are
  mistakes.
- A row with more or fewer cells than the header is a mistake. Only the first mistake is reported,
  and no shortlist or warning is printed. A list that isn't UTF-8 is refused for that, whatever else
  is wrong with it.
- If a file is written to while it's read, even at its end, no shortlist is printed and the exit
  code is 2. If another file is renamed over it, the answer is for the one that was opened. A change
  that keeps the file's size and time isn't noticed. Standard input is watched in this way only if
  it's a read-only file that nothing has read from yet.
- A header with no listings gives an empty shortlist, but input with no header is a mistake.
- Warnings about zeros come in the shortlist's order, after those about incomplete listings. Neither
  kind changes the exit code, unless one can't be written. Then the answer is still printed, and the
  exit code is 2.
- `--why` ignores case, and answers for every listing with that name. Of the finalists that win, it
  names the first in the shortlist's order, or one that ties with it. For a listing that doesn't
  fit, it gives just the limits that are missed. Where two real amounts differ and both are enough,
  it says so.
- A repeated `--why` answers for each name in the order given, as it would alone, even if a name is
  repeated. Warnings are printed once. If any name is unknown, there's no answer, and the message is
  about the first such name.
- If the tent that `--why` or a looser limit would name ties with others on all four measures, the
  one that's named is the first by name, without invisible characters and with single spaces. So it
  isn't always the first that's printed.
- `--sold-out` covers every listing with the name, which is matched as `--why` matches it. Every use
  of it counts. A name that no listing has is accepted silently, and one that's blank or isn't
  UTF-8 gives exit code 2 and no output.
- Of a complete listing that's sold out, `--why` says only that. An incomplete one keeps its warning
  and its `--why` answer, and a mistake in a sold-out row still stops the run.
- A limit or a level is written as a number in a cell is. A blank, mistyped or negative one gives
  exit code 2 and no output. If one is repeated, the last counts, so a suggested limit can be added
  to the end of the command.
- If there's a limit and no tent fits, even in a list with no complete listing, the header is
  printed alone and the exit code is 0. After the warnings, standard error says so, and gives the
  least loosening of each limit that would be enough alone, with the first tent that it would show
  or one that ties with it. If those lines can't be written, the exit code is 2. `--why` doesn't
  print them. With no limit, a list that's all sold out gives the header alone, and none of those
  lines.
