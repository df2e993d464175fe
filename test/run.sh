#!/bin/sh
# Tests the output and exit codes of the built program, $PROGRAM. It runs in an empty folder.
set -eu

# Runs a command, saves what it prints in the files out and err, and checks its exit code.
expect_exit() {
  expected_code=$1
  shift
  code=0
  "$@" > out 2> err || code=$?
  if [ "$code" != "$expected_code" ]; then
    echo "$*: expected exit code $expected_code, but got $code: $(cat err)"
    exit 1
  fi
}

expect_text() {
  grep -qF -- "$2" "$1" || { echo "expected '$2' in $1, but got: $(cat "$1")"; exit 1; }
}

printf '1000 2\n' > site
expect_exit 0 "$PROGRAM" site --first 1000:1020:10 --second 1020:1030:10 -o map.ppm
expect_text out 'Clean pairs: 2 of 6'
[ "$(wc -c < map.ppm)" -eq $((11 + 6 * 3)) ]

expect_exit 2 "$PROGRAM" missing --first 1000:1020:10 --second 1020:1030:10 -o map.ppm
expect_text err 'no such file or folder'

# An extra zero in each HIGH asks for over 3 billion pairs.
cp map.ppm old.ppm
expect_exit 2 "$PROGRAM" site --first 151000:1570000:25 --second 156000:1620000:25 -o map.ppm
advice='narrow a band, widen a step or raise --max-pairs'
echo "clearance: too many pairs: 56761 by 58561 is more than 25000000; $advice" | cmp - err
[ ! -s out ]
cmp map.ppm old.ppm

ln -s site soft.ppm
ln site hard.ppm
for link in soft.ppm hard.ppm; do
  expect_exit 2 "$PROGRAM" site --first 1000:1020:10 --second 1020:1030:10 -o "$link"
  expect_text err 'would overwrite the list of carriers'
done
[ "$(cat site)" = '1000 2' ]

if [ -c /dev/full ]; then
  expect_exit 3 sh -c '"$PROGRAM" site --first 1:1:1 --second 2:2:1 -o map.ppm > /dev/full'
  expect_text err 'the output is incomplete'
fi

expect_exit 0 "$PROGRAM" --help
expect_text out usage
