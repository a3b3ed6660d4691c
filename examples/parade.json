{
  "start": "10:30",
  "groups": [
    {"name": "Pipers", "kind": "band", "length": 35, "pace": 80},
    {"name": "Guests", "kind": "walkers", "length": 60, "pace": 65, "rank": 2},
    {"name": "Coach", "kind": "carriage", "length": 25, "pace": 70, "rank": 1, "nervous": true}
  ],
  "rules": [{"first": "Coach"}],
  "streets": [{"name": "Abbey Street", "length": 200, "junction": 40}]
}
