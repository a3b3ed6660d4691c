{
  "start": "10:30:15",
  "end": "10:35:40",
  "groups": [
    {"name": "Police", "kind": "horses", "length": 20, "pace": 110, "rank": 1},
    {"name": "Guilds", "kind": "walkers", "length": 130, "pace": 75, "rank": 2},
    {"name": "Heralds", "kind": "walkers", "length": 15, "pace": 120, "rank": 3},
    {"name": "Veterans", "kind": "walkers", "length": 80, "pace": 65, "rank": 4}
  ],
  "streets": [
    {"name": "Abbey Street", "length": 150, "junction": 40},
    {"name": "Orchard Lane", "length": 100, "junction": 220}
  ]
}
