{
  "title": "Midnight Progress",
  "start": "00:01",
  "seniors": "last",
  "groups": [
    {"name": "Coach", "kind": "carriage", "length": 25, "pace": 70, "rank": 1},
    {"name": "Outriders", "kind": "horses", "length": 20, "pace": 120},
    {"name": "Guests", "kind": "walkers", "length": 120, "pace": 65, "rank": 2},
    {"name": "Pipers", "kind": "band", "length": 35, "pace": 80}
  ],
  "rules": [
    {"first": "pipers"},
    {"directly_before": ["OUTRIDERS ", "Coach"]}
  ],
  "streets": [
    {"name": "Abbey Street", "length": 200, "junction": 90}
  ]
}
