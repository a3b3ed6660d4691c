#!/bin/sh
# Tests the output and exit codes of the built program, $PROGRAM. It runs in an empty folder.
set -eu

# Runs a command, saves what it prints in the files out and err, and checks its exit code.
expect_exit() {
  expected_code=$1
  shift
  code=0
  "$@" > out 2> err || code=$?
  if [ "$code" != "$expected_code" ]; then
    echo "$*: expected exit code $expected_code, but got $code: $(cat err)"
    exit 1
  fi
}

expect_text() {
  grep -qF -- "$2" "$1" || { echo "expected '$2' in $1, but got: $(cat "$1")"; exit 1; }
}

cat > ceremony.json <<'END'
{
  "start": "10:30",
  "groups": [{"name": "Guests", "kind": "walkers", "length": 40, "pace": 60}],
  "streets": [{"name": "Mews", "length": 60, "junction": 30}]
}
END
expect_exit 0 "$PROGRAM" ceremony.json
expect_text out Guests

expect_exit 2 "$PROGRAM" missing
expect_text err 'no such file or folder'

expect_exit 0 "$PROGRAM" --help
expect_text out usage

# A plan that couldn't be written mustn't look like a success.
if [ -w /dev/full ]; then
  expect_exit 3 sh -c '"$0" ceremony.json > /dev/full' "$PROGRAM"
  expect_text err 'the output is incomplete'
fi

# Nine streets of odd lengths have to be filled exactly, and only one group's length is odd. The
# search can't see that, so it has to say that it gave up, and not that there's no plan.
awk 'BEGIN {
  printf "{\"start\": \"09:00\", \"groups\": ["
  for (i = 0; i < 60; i++) {
    meters = i ? 20 + 2 * (i * 7 % 31) : 21
    total += meters
    printf "%s{\"name\": \"G%d\", \"kind\": \"walkers\", \"length\": %d, \"pace\": 70}\n",
      i ? "," : "", i, meters
  }
  printf "], \"streets\": ["
  for (i = 0; i < 9; i++) printf "{\"name\": \"S%d\", \"length\": 295, \"junction\": 0},\n", i
  printf "{\"name\": \"Last\", \"length\": %d, \"junction\": 0}]}\n", total - 9 * 295
}' > tight.json
expect_exit 4 "$PROGRAM" tight.json
expect_text err 'though there may be one'
[ ! -s out ] || { echo "a plan was printed, though the search gave up"; exit 1; }
