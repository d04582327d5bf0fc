# Notes

## Open questions
- SPEC.md leaves incomplete listings to the builder. They are set aside with a warning, so they
  neither appear on the shortlist nor knock anything off it. Would campers rather see them printed
  with the shortlist, as tents that couldn't be ruled out?
- The shortlist prints cells unchanged, so a stranger's listing can carry escape codes that erase
  another finalist from the terminal, or a formula that a spreadsheet runs. Should those be made
  harmless, as control characters are in warnings and `--why`? Then the output wouldn't be an exact
  copy of the rows.

## Rules that must always hold
1. I never lose a tent that no other beats. One tent beats another if it's at least as good on
   price, weight, space and waterproofing, and better on at least one.
2. I'm never shown a tent that another one beats.
3. Every dropped tent is beaten by one on my final list, and when I ask why, I'm told of such a tent.
4. Tents that tie on all four measures stay or go together.
5. The order of my list makes no difference to the shortlist.
6. A missing or mistyped number is never guessed at or rounded, and I'm always told about it.
7. Two hundred thousand listings, of which a thousand or so stand, take seconds at most.

## Other rules
- The shortlist is sorted by price, then weight, then most space. Ties go by name, and then by the
  rest of the row.
- A surviving row's cells are printed unchanged, and repeated rows are all printed. Only quoting and
  line endings are normalized, so a formula or a control character in a cell passes through.
- Headings ignore case. Spaces around a heading, a name or a number are ignored, and so are rows
  whose cells are all blank. That goes for Unicode's spaces too, such as the no-break space. A cell
  is blank if it has only spaces and zero-width characters.
- Zero is a real amount, and doesn't mean unknown. A number may have a sign or an exponent, as in
  `+5` or `1.5e3`. `n/a`, `$20` and `1,299` are mistakes.
- A row with more or fewer cells than the header is a mistake. Only the first mistake is reported,
  and no shortlist or warning is printed. A list that isn't UTF-8 is refused for that, whatever else
  is wrong with it.
- If a file is written to while it's read, even at its end, no shortlist is printed and the exit
  code is 2. If another file is renamed over it, the answer is for the one that was opened. A change
  that keeps the file's size and time isn't noticed. Standard input is watched in this way only if
  it's a read-only file that nothing has read from yet.
- A header with no listings gives an empty shortlist, but input with no header is a mistake.
- Incomplete listings don't change the exit code, unless a warning about one can't be written. Then
  the answer is still printed, and the exit code is 2.
- `--why` ignores case, and answers for every listing with that name. Of the finalists that win, it
  names the first in the shortlist's order.
