# Notes

## Open questions
- SPEC.md leaves incomplete listings to the builder. They are set aside with a warning, so they
  neither appear on the shortlist nor knock anything off it. Would campers rather see them printed
  with the shortlist, as tents that couldn't be ruled out?

## Rules that must always hold
1. I never lose a tent that no other beats. One tent beats another if it's at least as good on
   price, weight, space and waterproofing, and better on at least one.
2. I'm never shown a tent that another one beats.
3. Every dropped tent is beaten by one on my final list, and when I ask why, I'm told of such a tent.
4. Tents that tie on all four measures stay or go together.
5. The order of my list makes no difference to the shortlist.
6. A missing or mistyped number is never guessed at or rounded, and I'm always told about it.
7. Two hundred thousand listings, of which a thousand or so stand, take seconds at most.
