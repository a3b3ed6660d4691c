#!/bin/sh
# These streets are too tight for the search for room, and only fill in turn if the groups come in
# the order that weighs horses and bands together. Putting horses first exchanges Mayors and Guilds,
# which mustn't cost the ceremony its plan.
set -eu

awk 'function group(name, kind, meters, more) {
  printf "%s{\"name\": \"%s\", \"kind\": \"%s\", \"length\": %d, \"pace\": 70%s}\n",
    groups++ ? "," : "", name, kind, meters, more
}
BEGIN {
  printf "{\"start\": \"09:00\", \"groups\": ["
  group("Greys", "horses", 20, ", \"nervous\": true, \"rank\": 1")
  group("Mayors", "walkers", 50, "")
  group("Pipers", "band", 30, ", \"rank\": 2")
  group("Guilds", "walkers", 100, "")
  group("Drums", "band", 30, ", \"rank\": 3")
  group("Judges", "walkers", 25, ", \"rank\": 4")
  room[0] = 20; room[1] = 105; room[2] = 130
  for (i = 0; i < 120; i++) {
    meters = 100000 + (i * i * i * 7919 + i * 104729) % 99991
    room[3 + int(i / 4)] += meters
    group("G" i, "walkers", meters, ", \"rank\": " 5 + i)
  }
  printf "], \"rules\": [{\"before\": [\"Mayors\", \"Drums\"]},"
  printf "{\"before\": [\"Guilds\", \"Drums\"]}], \"streets\": ["
  for (i = 0; i < 33; i++) {
    printf "%s{\"name\": \"S%d\", \"length\": %d, \"junction\": %d}\n",
      i ? "," : "", i, room[i], 200 * i
  }
  print "]}"
}' > exact.json
"$PROGRAM" exact.json > out

sed '/^Order of march$/,$d' out | grep '^!' > warnings
diff - warnings <<'END'
! No. 5 Drums marches 70 m behind No. 3 Pipers, and should be 150 m away.
! No order that keeps the precedence is better spaced.
END
