{
  "start": "10:30",
  "groups": [
    {"name": "Heralds", "kind": "walkers", "length": 50, "pace": 60, "rank": 1},
    {"name": "Coaches", "kind": "carriage", "length": 100, "pace": 60, "rank": 2, "width": 4},
    {"name": "Guests", "kind": "walkers", "length": 60, "pace": 60, "rank": 3},
    {"name": "Mayors", "kind": "walkers", "length": 40, "pace": 60, "rank": 4}
  ],
  "streets": [
    {"name": "Far Lane", "length": 200, "junction": 900},
    {"name": "North Street", "length": 100, "junction": 40},
    {"name": "South Street", "length": 90, "junction": 40, "width": 3},
    {"name": "East Row", "length": 60, "junction": 150},
    {"name": "West Row", "length": 60, "junction": 150}
  ]
}
