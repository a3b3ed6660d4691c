{
  "start": "10:30",
  "groups": [
    {"name": "Guests", "kind": "walkers", "length": 30, "pace": 60, "rank": 1},
    {"name": "Coach", "kind": "carriage", "length": 25, "pace": 70, "rank": 2, "width": 4, "waits_in": ["Bell Yard", "Long Acre", "Mews"]}
  ],
  "streets": [
    {"name": "Abbey Street", "length": 100, "junction": 40, "width": 3},
    {"name": "Bell Yard", "length": 20, "junction": 90, "width": 3},
    {"name": "Long Acre", "length": 100, "junction": 150, "width": 3, "admits": ["walkers"]},
    {"name": "Mews", "length": 20, "junction": 200}
  ]
}
