#!/bin/sh
# Plans a procession far larger than any real one, and checks the rules on the printed sheets.
set -eu

# 1,000 groups in 50 ranks, and 40 streets with under 40 m to spare among them.
awk 'BEGIN {
  printf "{\"start\": \"09:00\", \"groups\": ["
  for (i = 0; i < 1000; i++) {
    meters = 10 + i * 37 % 61
    total += meters
    kind = i % 8 == 0 ? "\"band\"" : i % 20 == 1 ? "\"horses\", \"nervous\": true" : "\"walkers\""
    rank = i % 8 == 0 ? "null" : 1 + i * 7 % 997 % 50
    printf "%s{\"name\": \"G%d\", \"kind\": %s, \"length\": %d, \"pace\": %d, \"rank\": %s}\n",
      i ? "," : "", i, kind, meters, 70 + i * 13 % 50, rank
  }
  printf "], \"streets\": ["
  for (i = 0; i < 40; i++) {
    printf "%s{\"name\": \"S%d\", \"length\": %d, \"junction\": %d}\n",
      i ? "," : "", i, int(total / 40) + 1, 60 * i
  }
  print "]}"
}' > large.json
"$PROGRAM" large.json | tr -d , > out
sed '1s/{/{"end": "23:30", /' large.json | "$PROGRAM" | tr -d , > out_with_end

rules='
  function fail(why) { print why ": " $0; failed = 1; exit 1 }
  function seconds(time, f) { split(time, f, ":"); return f[1] * 3600 + f[2] * 60 + f[3] }
  /^(Warnings|Order of march|Assembly map|Cue sheet|Cue cards)$/ { sheet = $0 }

  sheet == "Warnings" && / marches / { fail("there is room to space this column") }
  sheet == "Warnings" && / silent / { fail("other streets keep the bands from the horses") }
  sheet == "Order of march" && $1 + 0 > 0 {
    if (seen[$2]++) fail("a group marches twice")
    rank = $(NF - 5)
    if (rank != "-" && rank + 0 < last_rank) fail("a senior marches behind a junior")
    if (rank != "-") last_rank = rank + 0
    meters[$2] = $(NF - 4); offset[$2] = $(NF - 2); street[$2] = $NF
  }
  sheet == "Assembly map" && / m used$/ { room[substr($3, 1, length($3) - 1)] = $(NF - 2) }
  sheet == "Cue cards" && /^No\. / { name = $3; here = street[name]; cards++ }
  sheet == "Cue cards" && /^Wait/ {
    depth = /at the junction/ ? 0 : $4
    if (depth != used[here] + 0) fail("a group is not directly behind the one before")
    used[here] += meters[name]
    if (used[here] > room[here]) fail("a street is overfull")
  }
  sheet == "Cue cards" && /Step off/ {
    leave = seconds($1)
    if (leave < last_leave[here]) fail("a group waits behind one that leaves after it")
    last_leave[here] = leave

    # These are the seconds until its place passes the junction. The column goes at `pace`.
    left = 9 * 3600 + (offset[name] - 60 * substr(here, 2)) * 60 / pace - leave
    if (left * (70 + substr(name, 2) * 13 % 50) < depth * 60 - 0.001) fail("a cue is too late")
    if (left > depth * 60 / pace + 2) fail("a cue is too early")

    early = left - depth * 60 / $(NF - 1)
    if (early < -0.001 || early > 2) fail("the pace on a card does not bring a group to its place")
  }
  sheet == "Cue cards" && /onto the route/ {
    early = leave + left - seconds($1)
    if (early < -0.001 || early > 0.999) fail("a group is sent onto the route in the wrong second")
  }
  END { if (!failed && cards != 1000) { print "expected 1000 cards, but got " cards; exit 1 } }
'
awk -v pace=70 "$rules" out

# The column is about 50 km long and has 870 minutes, so it goes at 58 m/min. Nobody moves for that.
awk -v pace=58 "$rules" out_with_end
sed -n '/^Order of march$/,/^Cue sheet$/p' out > places
sed -n '/^Order of march$/,/^Cue sheet$/p' out_with_end | cmp - places
