#!/bin/sh
# The worst case: none of 200,000 tents is beaten, and they come in order. This takes
# seconds in an optimized build but minutes in a test build. Run it with PROGRAM set to the tool.
set -eu

folder=$(mktemp -d)
trap 'rm -r "$folder"' EXIT

awk 'BEGIN {
  print "name,price,weight,space,waterproofing"
  for (n = 0; n < 200000; n++) print "Step " n "," n "," 200000 - n ",3,3000"
}' > "$folder/in"

"$PROGRAM" "$folder/in" > "$folder/out"
cmp "$folder/in" "$folder/out"

# A level has them all sifted again, and so does finding the tent that a looser limit would show.
"$PROGRAM" "$folder/in" --max-price 200000 --dry-enough 2000 > "$folder/out"
cmp "$folder/in" "$folder/out"

"$PROGRAM" "$folder/in" --min-space 4 --dry-enough 2000 > "$folder/out" 2> "$folder/err"
head -n 1 "$folder/in" | cmp - "$folder/out"
printf 'tents: %s\n' 'no tent fits' 'with --min-space 3, Step 0 (line 2) would fit' |
  cmp - "$folder/err"
