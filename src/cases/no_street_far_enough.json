{
  "start": "10:30",
  "groups": [
    {"name": "Pipers", "kind": "band", "length": 30, "pace": 80, "rank": 1},
    {"name": "Guilds", "kind": "walkers", "length": 90, "pace": 60, "rank": 2},
    {"name": "Greys", "kind": "horses", "length": 40, "pace": 100, "rank": 3, "nervous": true}
  ],
  "streets": [
    {"name": "Abbey Street", "length": 120, "junction": 20},
    {"name": "Bell Yard", "length": 45, "junction": 60},
    {"name": "Mews", "length": 40, "junction": 100}
  ]
}
