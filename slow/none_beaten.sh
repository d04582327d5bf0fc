#!/bin/sh
# The worst case: none of 200,000 tents is beaten, and they come in order. This takes
# seconds in an optimized build but minutes in a test build. Run it with PROGRAM set to the tool.
set -eu

folder=$(mktemp -d)
trap 'rm -r "$folder"' EXIT

awk 'BEGIN {
  print "name,price,weight,space,waterproofing"
  for (n = 0; n < 200000; n++) print "Step " n "," n "," 200000 - n ",3,3000"
}' > "$folder/in"

"$PROGRAM" "$folder/in" > "$folder/out"
cmp "$folder/in" "$folder/out"
