#!/bin/sh
# Tests the output and exit codes of the built program, $PROGRAM. It runs in an empty folder.
set -eu

# Runs a command, saves what it prints in the files out and err, and checks its exit code.
expect_exit() {
  expected_code=$1
  shift
  code=0
  "$@" > out 2> err || code=$?
  if [ "$code" != "$expected_code" ]; then
    echo "$*: expected exit code $expected_code, but got $code: $(cat err)"
    exit 1
  fi
}

expect_text() {
  grep -qF -- "$2" "$1" || { echo "expected '$2' in $1, but got: $(cat "$1")"; exit 1; }
}

header=name,price,weight,space,waterproofing
printf '%s\n' $header Soggy,220,2.1,2.8,1500 Ridge,200,1.9,2.8,3000 Bargain,40,3,2.5,1000 > in
printf '%s\n' $header Bargain,40,3,2.5,1000 Ridge,200,1.9,2.8,3000 > expected
expect_exit 0 "$PROGRAM" in
diff expected out

cat in | "$PROGRAM" > out
diff expected out

expect_exit 2 "$PROGRAM" missing
expect_text err 'no such file or folder'

# This is how a terminal that uses Latin-1 passes an accent.
expect_exit 2 "$PROGRAM" in --sold-out "$(printf 'Caf\351')"
expect_text err UTF-8
diff /dev/null out

# If the warning about a listing is lost, the exit code is all that's left to tell of it.
if [ -w /dev/full ]; then
  echo Mystery,,1,9,9000 | cat in - > incomplete
  expect_exit 2 sh -c '"$0" incomplete 2> /dev/full' "$PROGRAM"
  diff expected out
  expect_exit 0 sh -c '"$0" in 2> /dev/full' "$PROGRAM"

  # So it is with the lines that say that nothing fits, which --why doesn't print.
  expect_exit 2 sh -c '"$0" in --max-price 1 2> /dev/full' "$PROGRAM"
  echo $header | diff - out
  expect_exit 0 sh -c '"$0" in --max-price 1 --why Ridge 2> /dev/full' "$PROGRAM"

  # And with a warning about a zero.
  printf '%s\n' $header Lent,0,1,2,3000 > free
  expect_exit 2 sh -c '"$0" free 2> /dev/full' "$PROGRAM"
  diff free out
  expect_exit 0 sh -c '"$0" free --why Lent 2> /dev/full' "$PROGRAM"
fi

expect_exit 0 "$PROGRAM" --help
expect_text out usage
