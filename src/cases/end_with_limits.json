{
  "start": "09:00",
  "end": "09:03",
  "groups": [
    {"name": "Pipers", "kind": "band", "length": 35, "pace": 80, "rank": 1},
    {"name": "Coach", "kind": "carriage", "length": 25, "pace": 70, "rank": 2, "nervous": true, "waits_in": ["Mews"]},
    {"name": "Escort", "kind": "horses", "length": 60, "pace": 120, "rank": 3}
  ],
  "rules": [{"wait_together": ["Coach", "Escort"]}],
  "streets": [
    {"name": "Abbey Street", "length": 200, "junction": 40},
    {"name": "Mews", "length": 90, "junction": 100}
  ]
}
