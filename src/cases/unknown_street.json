{
  "start": "10:30",
  "groups": [
    {"name": "Coach", "kind": "carriage", "length": 25, "pace": 70, "rank": 1, "waits_in": ["Mews", "Royal Mews"]}
  ],
  "streets": [
    {"name": "Mews", "length": 100, "junction": 200}
  ]
}
