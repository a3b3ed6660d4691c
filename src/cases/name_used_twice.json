{
  "start": "10:30",
  "groups": [
    {"name": "Pipers", "kind": "band", "length": 35, "pace": 80},
    {"name": "PIPERS", "kind": "band", "length": 30, "pace": 80}
  ],
  "streets": [
    {"name": "The Mall", "length": 300, "junction": 0}
  ]
}
