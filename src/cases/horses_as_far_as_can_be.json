{
  "start": "10:30",
  "groups": [
    {"name": "Greys", "kind": "horses", "length": 20, "pace": 100, "nervous": true, "rank": 1},
    {"name": "Mayors", "kind": "walkers", "length": 40, "pace": 60},
    {"name": "Judges", "kind": "walkers", "length": 20, "pace": 70},
    {"name": "Pipers", "kind": "band", "length": 30, "pace": 80, "rank": 2},
    {"name": "Drums", "kind": "band", "length": 30, "pace": 80, "rank": 3}
  ],
  "rules": [
    {"before": ["Mayors", "Judges"]}
  ],
  "streets": [
    {"name": "Abbey Street", "length": 160, "junction": 40}
  ]
}
