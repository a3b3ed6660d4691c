{
  "start": "10:30",
  "groups": [
    {"name": "Pipers", "kind": "band", "length": 30, "pace": 80, "rank": 1, "waits_in": ["Abbey Street"]},
    {"name": "Guilds", "kind": "walkers", "length": 100, "pace": 60, "rank": 2},
    {"name": "Greys", "kind": "horses", "length": 20, "pace": 100, "rank": 3, "nervous": true}
  ],
  "streets": [
    {"name": "Abbey Street", "length": 30, "junction": 40},
    {"name": "Bell Yard", "length": 100, "junction": 60},
    {"name": "Chandlers Row", "length": 50, "junction": 110},
    {"name": "Long Acre", "length": 50, "junction": 300, "admits": ["band", "walkers"]}
  ]
}
