{
  "start": "10:30",
  "end": "10:34",
  "groups": [
    {"name": "Pipers", "kind": "band", "length": 35, "pace": 80, "rank": 1},
    {"name": "Guests", "kind": "walkers", "length": 90, "pace": 65, "rank": 2},
    {"name": "Coach", "kind": "carriage", "length": 35, "pace": 70, "rank": 3}
  ],
  "streets": [
    {"name": "Abbey Street", "length": 200, "junction": 40}
  ]
}
