{
  "start": "10:30",
  "groups": [
    {"name": "Landau", "kind": "carriage", "length": 30, "pace": 90, "rank": 1},
    {"name": "Barouche", "kind": "carriage", "length": 30, "pace": 90, "rank": 2},
    {"name": "Coach", "kind": "carriage", "length": 30, "pace": 70, "rank": 3}
  ],
  "streets": [
    {"name": "Bell Yard", "length": 200, "junction": 40, "admits": ["walkers"]},
    {"name": "Long Acre", "length": 50, "junction": 120},
    {"name": "Mews", "length": 50, "junction": 200}
  ]
}
