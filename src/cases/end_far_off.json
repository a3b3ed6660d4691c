{
  "start": "10:30",
  "end": "12:00",
  "groups": [
    {"name": "Mourners", "kind": "walkers", "length": 40, "pace": 60}
  ],
  "streets": [
    {"name": "Abbey Street", "length": 50, "junction": 5}
  ]
}
