{
  "start": "10:30",
  "groups": [
    {"name": "Greys", "kind": "horses", "length": 20, "pace": 100, "nervous": true, "rank": 1},
    {"name": "Guilds", "kind": "walkers", "length": 100, "pace": 60},
    {"name": "Mayors", "kind": "walkers", "length": 50, "pace": 70},
    {"name": "Pipers", "kind": "band", "length": 30, "pace": 80, "rank": 2},
    {"name": "Drums", "kind": "band", "length": 30, "pace": 80, "rank": 3}
  ],
  "streets": [
    {"name": "Abbey Street", "length": 240, "junction": 40}
  ]
}
