#!/bin/sh
# Runs the large checks on the vector code for AVX2, which most laptops use. On a machine that has
# AVX-512, $PROGRAM never runs that code, so this builds a program that has no other.
set -eu

if [ "$(uname -m)" != x86_64 ]; then
  echo "only x86-64 has AVX2" > "$SKIP_FILE"
  exit 0
fi

scripts=$(cd "$(dirname "$0")" && pwd)
stet build "$scripts/../src/main.stet" --no-avx512 -o "$PWD/tents"
PROGRAM=$PWD/tents "$scripts/large.py"
