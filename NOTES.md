# Notes

## Rules that must always hold
README.md says what *fits* and *needs* mean. With levels, *beats* goes by the counted amounts, and
by the real ones if all four of those tie.

1. I never lose a tent that fits, unless one on my final list beats it.
2. I'm never shown a tent that misses a limit, that I've said is sold out, or that's beaten by
   another that fits.
3. When I ask why a tent that fits was dropped, I'm told of one on my final list that beats it.
4. Tents that tie on all four measures stay or go together, apart from any that are sold out.
5. The order of my list makes no difference to the shortlist.
6. A missing or mistyped number is never guessed at or rounded, and I'm always told about it, even
   if the listing's other cells miss a limit.
7. Two hundred thousand listings take seconds at most with any needs, even if all of them stand.
   That doesn't cover `--why` with many thousands of names, or with a name that many thousands of
   dropped listings share.
8. Stating needs only ever removes tents from the shortlist that I'd get without them.
9. If I'm told that a looser limit would let a tent fit, running with it shows that tent, and no
   smaller loosening shows any.
10. Invisible characters, and the kind or number of spaces between a name's words, never change
    which tents I'm shown or told about.
11. Two ditto marks in one column, each a cell by itself in a row with as many cells as the header,
    never silently cost me a tent or give a tent another's numbers.

## Other rules
### The list
- Headings ignore case. Spaces of any kind around a heading or a number are ignored, and so are rows
  whose cells are all blank. An invisible character beside a ditto mark doesn't hide it.
- A number may have a sign or an exponent, as in `+5` or `1.5e3`. `n/a`, `$20` and `1,299` are
  mistakes.
- A row with more or fewer cells than the header is a mistake, and so is a header with one of the
  five headings twice. A header with no listings gives an empty shortlist, but input with no header
  is a mistake.
- Only the first mistake is reported, and no shortlist or warning is printed. A list that isn't
  UTF-8 is refused for that, whatever else is wrong with it.
- If a file is written to while it's read, even at its end, no shortlist is printed and the exit
  code is 2. README.md says which changes go unnoticed. If another file is renamed over it, the
  answer is for the one that was opened.

### The options
- A blank, mistyped or negative limit or level gives exit code 2 and no output, and so does a
  sold-out name that's blank or isn't UTF-8.
- If a limit or a level is repeated, the last counts, so a suggested limit can be added to the end
  of the command.

### What's printed
- The shortlist is sorted by price, then weight, then most space. Ties go by name, and then by the
  rest of the row. Repeated rows are all printed, and quoting and line endings are normalized.
- Standard error has the warnings about incomplete listings, then those about zeros in the
  shortlist's order, and then the lines that say that no tent fits. None of these changes the exit
  code, unless it can't be written. Then the answer is still printed, and the exit code is 2.
- That no tent fits is said only if there's a limit, and never with `--why`. It's said even of a
  list with no complete listing. With no limit, a list that's all sold out gives just the header.
- `--why` answers for each name in the order given, as it would alone, even if a name is repeated.
  It answers for every listing with the name. Of an incomplete one it says what's missing, even if
  the tent is sold out. Warnings are printed once. If names are unknown, the message is about the
  first.
- `--why` names the first finalist that wins, and a looser limit names the first tent that it would
  show. If others tie with that one on all four measures, the first by name is chosen, without
  invisible characters and with single spaces. So it isn't always the first that's printed.
