{
  "start": "10:30",
  "groups": [
    {"name": "Guests", "kind": "walkers", "length": 30, "pace": 60, "rank": 1},
    {"name": "Landau", "kind": "carriage", "length": 25, "pace": 90, "rank": 2, "width": 4},
    {"name": "Coach", "kind": "carriage", "length": 25, "pace": 70, "rank": 3, "waits_in": ["Mews"]},
    {"name": "Escort", "kind": "horses", "length": 60, "pace": 120, "rank": 4}
  ],
  "rules": [
    {"wait_together": ["Coach", "Escort"]}
  ],
  "streets": [
    {"name": "Bell Yard", "length": 200, "junction": 40, "width": 3},
    {"name": "Mews", "length": 100, "junction": 200}
  ]
}
