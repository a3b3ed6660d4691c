{
  "start": "10:30",
  "spacing": {"gap": 1},
  "groups": [
    {"name": "Pipers", "kind": "band", "length": 30, "pace": 80, "rank": 1},
    {"name": "Guilds", "kind": "walkers", "length": 60, "pace": 60, "rank": 2},
    {"name": "Greys", "kind": "horses", "length": 30, "pace": 110, "rank": 3, "nervous": true, "waits_in": ["Mews"]},
    {"name": "Drums", "kind": "band", "length": 25, "pace": 80, "rank": 4}
  ],
  "streets": [
    {"name": "Abbey Street", "length": 115, "junction": 20},
    {"name": "Mews", "length": 30, "junction": 90}
  ]
}
