{
  "title": "Silver Jubilee Procession",
  "start": "10:30",
  "seniors": "last",
  "spacing": {"gap": 10, "between_bands": 150, "band_to_nervous_horses": 100},
  "groups": [
    {"name": "Mounted Police", "kind": "horses", "length": 20, "pace": 110},
    {"name": "Band of the Guards", "kind": "band", "length": 45, "pace": 88},
    {"name": "Pipes and Drums", "kind": "band", "length": 35, "pace": 80},
    {"name": "Naval Band", "kind": "band", "length": 40, "pace": 88},
    {"name": "Young Greys", "kind": "horses", "length": 30, "pace": 120, "nervous": true, "rank": 5},
    {"name": "City Guilds", "kind": "walkers", "length": 130, "pace": 75, "rank": 5},
    {"name": "Veterans", "kind": "walkers", "length": 80, "pace": 65, "rank": 5},
    {"name": "Mayors", "kind": "walkers", "length": 50, "pace": 70, "rank": 4},
    {"name": "Judges", "kind": "walkers", "length": 30, "pace": 70, "rank": 4},
    {"name": "Ambassadors", "kind": "carriage", "length": 70, "pace": 100, "rank": 3, "width": 3},
    {"name": "The Duke's Landau", "kind": "carriage", "length": 15, "pace": 100, "rank": 2, "width": 3},
    {"name": "Heralds", "kind": "walkers", "length": 15, "pace": 75},
    {"name": "The State Coach", "kind": "carriage", "length": 25, "pace": 70, "nervous": true, "rank": 1, "width": 4, "waits_in": ["Palace Mews"]},
    {"name": "Sovereign's Escort", "kind": "horses", "length": 60, "pace": 120}
  ],
  "rules": [
    {"first": "Mounted Police"},
    {"before": ["Mayors", "Judges"]},
    {"directly_before": ["Heralds", "The State Coach"]},
    {"directly_before": ["The State Coach", "Sovereign's Escort"]},
    {"last": "Sovereign's Escort"},
    {"wait_together": ["The State Coach", "Sovereign's Escort"]}
  ],
  "streets": [
    {"name": "Abbey Street", "length": 200, "junction": 40},
    {"name": "Chandlers Row", "length": 140, "junction": 130, "width": 3, "admits": ["band", "walkers"]},
    {"name": "Orchard Lane", "length": 190, "junction": 220},
    {"name": "Palace Mews", "length": 150, "junction": 180, "width": 6},
    {"name": "Lane 1", "length": 200, "junction": 700},
    {"name": "Lane 2", "length": 200, "junction": 800},
    {"name": "Lane 3", "length": 200, "junction": 900}
  ]
}
