{
  "start": "10:30",
  "groups": [
    {"name": "Heralds", "kind": "walkers", "length": 15, "pace": 75, "rank": 1},
    {"name": "Guests", "kind": "walkers", "length": 30, "pace": 60, "rank": 2},
    {"name": "Coach", "kind": "carriage", "length": 25, "pace": 70, "rank": 3, "width": 4},
    {"name": "Escort", "kind": "horses", "length": 60, "pace": 120, "rank": 4}
  ],
  "rules": [
    {"wait_together": ["Escort", "Coach"]},
    {"wait_together": ["Coach", "Heralds"]}
  ],
  "streets": [
    {"name": "Bell Yard", "length": 200, "junction": 40, "width": 3},
    {"name": "Mews", "length": 99, "junction": 200}
  ]
}
