{
  "start": "09:00",
  "groups": [
    {"name": "Greys", "kind": "horses", "length": 20, "pace": 70, "nervous": true, "rank": 1, "width": 4},
    {"name": "Mayors", "kind": "walkers", "length": 50, "pace": 70},
    {"name": "Pipers", "kind": "band", "length": 30, "pace": 70, "rank": 2},
    {"name": "Guilds", "kind": "walkers", "length": 100, "pace": 70},
    {"name": "Drums", "kind": "band", "length": 30, "pace": 70, "rank": 3},
    {"name": "Judges", "kind": "walkers", "length": 25, "pace": 70, "rank": 4},
    {"name": "G0", "kind": "walkers", "length": 20, "pace": 70, "rank": 5},
    {"name": "G1", "kind": "walkers", "length": 33, "pace": 70, "rank": 6},
    {"name": "G2", "kind": "walkers", "length": 72, "pace": 70, "rank": 7},
    {"name": "G3", "kind": "walkers", "length": 137, "pace": 70, "rank": 8},
    {"name": "G4", "kind": "walkers", "length": 47, "pace": 70, "rank": 9},
    {"name": "G5", "kind": "walkers", "length": 164, "pace": 70, "rank": 10},
    {"name": "G6", "kind": "walkers", "length": 126, "pace": 70, "rank": 11},
    {"name": "G7", "kind": "walkers", "length": 114, "pace": 70, "rank": 12},
    {"name": "G8", "kind": "walkers", "length": 128, "pace": 70, "rank": 13},
    {"name": "G9", "kind": "walkers", "length": 168, "pace": 70, "rank": 14},
    {"name": "G10", "kind": "walkers", "length": 53, "pace": 70, "rank": 15},
    {"name": "G11", "kind": "walkers", "length": 145, "pace": 70, "rank": 16},
    {"name": "G12", "kind": "walkers", "length": 82, "pace": 70, "rank": 17},
    {"name": "G13", "kind": "walkers", "length": 45, "pace": 70, "rank": 18},
    {"name": "G14", "kind": "walkers", "length": 34, "pace": 70, "rank": 19},
    {"name": "G15", "kind": "walkers", "length": 49, "pace": 70, "rank": 20},
    {"name": "G16", "kind": "walkers", "length": 90, "pace": 70, "rank": 21},
    {"name": "G17", "kind": "walkers", "length": 157, "pace": 70, "rank": 22},
    {"name": "G18", "kind": "walkers", "length": 69, "pace": 70, "rank": 23},
    {"name": "G19", "kind": "walkers", "length": 188, "pace": 70, "rank": 24},
    {"name": "G20", "kind": "walkers", "length": 152, "pace": 70, "rank": 25},
    {"name": "G21", "kind": "walkers", "length": 142, "pace": 70, "rank": 26},
    {"name": "G22", "kind": "walkers", "length": 158, "pace": 70, "rank": 27},
    {"name": "G23", "kind": "walkers", "length": 200, "pace": 70, "rank": 28},
    {"name": "G24", "kind": "walkers", "length": 87, "pace": 70, "rank": 29},
    {"name": "G25", "kind": "walkers", "length": 181, "pace": 70, "rank": 30}
  ],
  "rules": [
    {"before": ["Mayors", "Drums"]},
    {"before": ["Guilds", "Drums"]}
  ],
  "streets": [
    {"name": "S0", "length": 20, "junction": 0},
    {"name": "S1", "length": 105, "junction": 200},
    {"name": "S2", "length": 130, "junction": 400},
    {"name": "S3", "length": 53, "junction": 600},
    {"name": "S4", "length": 209, "junction": 800},
    {"name": "S5", "length": 211, "junction": 1000},
    {"name": "S6", "length": 240, "junction": 1200},
    {"name": "S7", "length": 296, "junction": 1400},
    {"name": "S8", "length": 198, "junction": 1600},
    {"name": "S9", "length": 127, "junction": 1800},
    {"name": "S10", "length": 83, "junction": 2000},
    {"name": "S11", "length": 247, "junction": 2200},
    {"name": "S12", "length": 257, "junction": 2400},
    {"name": "S13", "length": 294, "junction": 2600},
    {"name": "S14", "length": 358, "junction": 2800},
    {"name": "S15", "length": 268, "junction": 3000, "width": 3}
  ]
}
