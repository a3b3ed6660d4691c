{
  "start": "10:30",
  "groups": [
    {"name": "Heralds", "kind": "walkers", "length": 20, "pace": 70, "rank": 1, "width": 3},
    {"name": "Coach", "kind": "carriage", "length": 25, "pace": 80, "rank": 2, "width": 4},
    {"name": "Guests", "kind": "walkers", "length": 60, "pace": 60, "rank": 3}
  ],
  "streets": [
    {"name": "Bell Yard", "length": 80, "junction": 40, "width": 3},
    {"name": "Long Acre", "length": 40, "junction": 120, "width": 4}
  ]
}
