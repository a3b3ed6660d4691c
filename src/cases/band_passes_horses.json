{
  "start": "10:30",
  "groups": [
    {"name": "Pipers", "kind": "band", "length": 30, "pace": 80, "rank": 1},
    {"name": "Guilds", "kind": "walkers", "length": 200, "pace": 60, "rank": 2},
    {"name": "Greys", "kind": "horses", "length": 20, "pace": 100, "rank": 3, "nervous": true}
  ],
  "streets": [
    {"name": "Bell Yard", "length": 20, "junction": 20},
    {"name": "Long Acre", "length": 300, "junction": 200}
  ]
}
