{
  "start": "10:30",
  "groups": [
    {"name": "Heralds", "kind": "walkers", "length": 15, "pace": 75, "rank": 1},
    {"name": "Pipers", "kind": "band", "length": 30, "pace": 80, "rank": 2},
    {"name": "Coach", "kind": "carriage", "length": 25, "pace": 70, "rank": 3, "waits_in": [" palace mews", "Bell Yard"]},
    {"name": "Mayors", "kind": "walkers", "length": 20, "pace": 60, "rank": 4, "waits_in": ["Palace Mews"]},
    {"name": "Escort", "kind": "horses", "length": 40, "pace": 120, "rank": 5}
  ],
  "rules": [
    {"wait_together": ["Escort", "Heralds"]},
    {"wait_together": ["heralds", "Coach"]}
  ],
  "streets": [
    {"name": "Bell Yard", "length": 200, "junction": 40, "width": 3, "admits": ["walkers", "band", "walkers"]},
    {"name": "Palace Mews", "length": 100, "junction": 200}
  ]
}
