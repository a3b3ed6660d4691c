{
  "start": "10:30",
  "groups": [
    {"name": "Coach", "kind": "carriage", "length": 25, "pace": 70, "rank": 1},
    {"name": "Guests", "kind": "walkers", "length": 90, "pace": 65, "rank": 2}
  ],
  "rules": [
    {"before": ["Guests", "Coach"]}
  ],
  "streets": [
    {"name": "The Mall", "length": 300, "junction": 0}
  ]
}
