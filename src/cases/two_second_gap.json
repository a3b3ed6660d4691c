{
  "start": "10:30",
  "spacing": {"gap": 2},
  "groups": [
    {"name": "Mayors", "kind": "walkers", "length": 40, "pace": 60, "rank": 1},
    {"name": "Landau", "kind": "carriage", "length": 15, "pace": 100, "rank": 2}
  ],
  "streets": [
    {"name": "Abbey Street", "length": 60, "junction": 30}
  ]
}
