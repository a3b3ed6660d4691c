{
  "start": "10:30",
  "end": "10:32",
  "spacing": {"gap": 2},
  "groups": [
    {"name": "Pipers", "kind": "band", "length": 38, "pace": 80, "rank": 1},
    {"name": "Guests", "kind": "walkers", "length": 80, "pace": 75, "rank": 2}
  ],
  "streets": [
    {"name": "Abbey Street", "length": 120, "junction": 30}
  ]
}
