{
  "start": "10:30",
  "groups": [
    {"name": "Heralds", "kind": "walkers", "length": 50, "pace": 60},
    {"name": "Coaches", "kind": "carriage", "length": 100, "pace": 60, "width": 4}
  ],
  "streets": [
    {"name": "North Street", "length": 100, "junction": 40},
    {"name": "South Street", "length": 100, "junction": 40, "width": 3},
    {"name": "Far Lane", "length": 100, "junction": 900}
  ]
}
