#!/bin/sh
# Plans large processions with limits, and checks the limits on the printed order of march.
set -eu

# Group i may wait in its hidden street and in two others, and every tenth group is tied to one from
# the same hidden street. The hidden streets are nine tenths full.
check() {
  awk -v groups="$1" -v streets="$2" 'BEGIN {
    printf "{\"start\": \"09:00\", \"groups\": ["
    for (i = 0; i < groups; i++) {
      meters = 10 + i * i * 37 % 113
      home = i % streets
      load[home] += meters
      kind = i % 7 ? "\"walkers\"" : i % 3 ? "\"band\"" : "\"horses\", \"nervous\": true"
      a = i * i * 13 % 101 % streets; b = i * 17 % 103 % streets
      printf "%s{\"name\": \"G%d\", \"kind\": %s, \"length\": %d, \"pace\": 70,",
        i ? "," : "", i, kind, meters
      printf "\"waits_in\": [\"S%d\", \"S%d\", \"S%d\"]}\n", a, b, home
      print "may", "G" i, "S" a "\nmay", "G" i, "S" b "\nmay", "G" i, "S" home > "limits"
    }
    printf "], \"rules\": ["
    for (i = 0; i + streets < groups; i += 10) {
      printf "%s{\"wait_together\": [\"G%d\", \"G%d\"]}\n", i ? "," : "", i, i + streets
      print "tie", "G" i, "G" i + streets > "limits"
    }
    printf "], \"streets\": ["
    for (i = 0; i < streets; i++) {
      room = int((10 * load[i] + 8) / 9)
      printf "%s{\"name\": \"S%d\", \"length\": %d, \"junction\": %d}\n",
        i ? "," : "", i, room, 60 * i
      print "room", "S" i, room > "limits"
    }
    print "]}"
  }' > limits.json
  "$PROGRAM" limits.json > plan
  tr -d , < plan > out

  awk -v groups="$1" '
    function fail(why) { print why ": " $0; failed = 1; exit 1 }
    FILENAME == "limits" { if ($1 == "may") may[$2, $3] = 1; else told[$1, $2] = $3; next }
    /^(Warnings|Order of march|Assembly map)$/ { sheet = $0 }
    sheet == "Order of march" && $1 + 0 > 0 {
      parked++
      street[$2] = $NF
      if (!(($2, $NF) in may)) fail("a group waits in a street that is not on its list")
      if ((used[$NF] += $(NF - 4)) > told["room", $NF]) fail("a street is overfull")
    }
    END {
      if (failed) exit 1
      if (parked != groups) fail("a group is missing")
      for (name in street) {
        if (!(("tie", name) in told)) continue
        if (street[told["tie", name]] != street[name]) fail(name " is parted")
      }
    }
  ' limits out
}

check 100 20
check 1000 40
