#!/bin/sh
# Marking horses as nervous mustn't cost a ceremony its plan. This one has no limits, and each
# street holds just the next two groups, which is too tight for the search for room.
set -eu

awk 'function meters(i) { return 20 + 7 * i * i % 181 }
BEGIN {
  printf "{\"start\": \"10:30\", \"groups\": ["
  for (i = 0; i < 40; i++) {
    kind = i == 0 ? "\"band\"" : i == 1 ? "\"horses\", \"nervous\": true" : "\"walkers\""
    printf "%s{\"name\": \"G%d\", \"kind\": %s, \"length\": %d, \"pace\": 70, \"rank\": %d}\n",
      i ? "," : "", i, kind, meters(i), i + 1
  }
  printf "], \"streets\": ["
  for (i = 0; i < 20; i++) {
    printf "%s{\"name\": \"S%d\", \"length\": %d, \"junction\": %d}\n",
      i ? "," : "", i, meters(2 * i) + meters(2 * i + 1), 100 * i
  }
  print "]}"
}' > nervous.json
"$PROGRAM" nervous.json > out

[ "$(grep -c 'Cross the start line' out)" = 40 ]
