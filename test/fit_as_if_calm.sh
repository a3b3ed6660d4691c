#!/bin/sh
# These streets are too tight for the search for room, since each holds just the next two groups.
# The ranks leave one order, and it only fills them in turn if the band and the horses share the
# first street, as calm ones would. Being nervous mustn't cost the ceremony its plan.
set -eu

awk 'function meters(i) { return 20 + 7 * i * i % 181 }
BEGIN {
  printf "{\"start\": \"10:30\", \"groups\": ["
  for (i = 0; i < 40; i++) {
    kind = i == 0 ? "\"band\"" : i == 1 ? "\"horses\", \"nervous\": true" : "\"walkers\""
    printf "%s{\"name\": \"G%d\", \"kind\": %s, \"length\": %d, \"pace\": 70, \"rank\": %d}\n",
      i ? "," : "", i, kind, meters(i), i + 1
  }
  printf "], \"streets\": ["
  for (i = 0; i < 20; i++) {
    printf "%s{\"name\": \"S%d\", \"length\": %d, \"junction\": %d}\n",
      i ? "," : "", i, meters(2 * i) + meters(2 * i + 1), 100 * i
  }
  print "]}"
}' > nervous.json
"$PROGRAM" nervous.json > out

[ "$(grep -c 'Cross the start line' out)" = 40 ]
