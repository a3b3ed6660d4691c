{
  "start": "10:30",
  "end": "10:33",
  "groups": [
    {"name": "Heralds", "kind": "walkers", "length": 100, "pace": 90},
    {"name": "Veterans", "kind": "walkers", "length": 130, "pace": 65}
  ],
  "streets": [
    {"name": "The Mall", "length": 300, "junction": 0}
  ]
}
