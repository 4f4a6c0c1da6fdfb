#!/bin/sh
# Tests the output and exit codes of the built program, $PROGRAM. It runs in an empty folder.
set -eu

# Runs a command, saves what it prints in the files out and err, and checks its exit code.
expect_exit() {
  expected_code=$1
  shift
  code=0
  "$@" > out 2> err || code=$?
  if [ "$code" != "$expected_code" ]; then
    echo "$*: expected exit code $expected_code, but got $code: $(cat err)"
    exit 1
  fi
}

expect_text() {
  grep -qF -- "$2" "$1" || { echo "expected '$2' in $1, but got: $(cat "$1")"; exit 1; }
}

printf 'ba pa\nsho\n' > in
expect_exit 0 "$PROGRAM" read in
expect_text out 'ba  sounds like pa'

expect_exit 2 "$PROGRAM" read missing
expect_text err 'no such file or folder'

expect_exit 0 "$PROGRAM" --help
expect_text out usage

expect_exit 3 sh -c '"$PROGRAM" ring 5 > /dev/full'
expect_text err 'the output is incomplete'

# A failed write outranks the goods that go without a call. The sheet is more than a pipe can hold,
# even though the runtime enlarges that to a megabyte.
seq 500000 > goods
expect_exit 1 "$PROGRAM" assign goods in
expect_exit 3 sh -c '"$PROGRAM" assign goods in > /dev/full'
expect_text err 'the output is incomplete'
{ "$PROGRAM" assign goods in 2> err || echo $? > code; } | head -n 1 > out
expect_text code 141
test ! -s err

# The smaller comes first, since without a limit the larger would use up the memory.
for graph in 'random 6001' 'ring 66666666'; do
  expect_exit 2 "$PROGRAM" $graph
  expect_text err 6000
  test ! -s out
done
