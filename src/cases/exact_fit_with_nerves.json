{
  "start": "10:30",
  "groups": [
    {"name": "G1", "kind": "band", "length": 21, "pace": 70, "rank": 1, "width": 4},
    {"name": "G2", "kind": "walkers", "length": 114, "pace": 70, "rank": 2, "waits_in": ["S1"]},
    {"name": "G3", "kind": "horses", "length": 43, "pace": 70, "rank": 3, "nervous": true},
    {"name": "G4", "kind": "walkers", "length": 89, "pace": 70, "rank": 4},
    {"name": "G5", "kind": "walkers", "length": 185, "pace": 70, "rank": 5},
    {"name": "G6", "kind": "walkers", "length": 95, "pace": 70, "rank": 6},
    {"name": "G7", "kind": "walkers", "length": 136, "pace": 70, "rank": 7},
    {"name": "G8", "kind": "walkers", "length": 102, "pace": 70, "rank": 8},
    {"name": "G9", "kind": "walkers", "length": 147, "pace": 70, "rank": 9},
    {"name": "G10", "kind": "walkers", "length": 141, "pace": 70, "rank": 10},
    {"name": "G11", "kind": "walkers", "length": 49, "pace": 70, "rank": 11},
    {"name": "G12", "kind": "walkers", "length": 26, "pace": 70, "rank": 12},
    {"name": "G13", "kind": "walkers", "length": 99, "pace": 70, "rank": 13},
    {"name": "G14", "kind": "walkers", "length": 118, "pace": 70, "rank": 14},
    {"name": "G15", "kind": "walkers", "length": 107, "pace": 70, "rank": 15},
    {"name": "G16", "kind": "walkers", "length": 127, "pace": 70, "rank": 16},
    {"name": "G17", "kind": "walkers", "length": 68, "pace": 70, "rank": 17},
    {"name": "G18", "kind": "walkers", "length": 86, "pace": 70, "rank": 18},
    {"name": "G19", "kind": "walkers", "length": 47, "pace": 70, "rank": 19},
    {"name": "G20", "kind": "walkers", "length": 84, "pace": 70, "rank": 20},
    {"name": "G21", "kind": "walkers", "length": 150, "pace": 70, "rank": 21},
    {"name": "G22", "kind": "walkers", "length": 73, "pace": 70, "rank": 22},
    {"name": "G23", "kind": "walkers", "length": 175, "pace": 70, "rank": 23},
    {"name": "G24", "kind": "walkers", "length": 130, "pace": 70, "rank": 24},
    {"name": "G25", "kind": "walkers", "length": 25, "pace": 70, "rank": 25},
    {"name": "G26", "kind": "walkers", "length": 77, "pace": 70, "rank": 26},
    {"name": "G27", "kind": "walkers", "length": 24, "pace": 70, "rank": 27},
    {"name": "G28", "kind": "walkers", "length": 121, "pace": 70, "rank": 28},
    {"name": "G29", "kind": "walkers", "length": 57, "pace": 70, "rank": 29}
  ],
  "streets": [
    {"name": "S1", "length": 178, "junction": 0},
    {"name": "S2", "length": 274, "junction": 100},
    {"name": "S3", "length": 231, "junction": 200},
    {"name": "S4", "length": 249, "junction": 300},
    {"name": "S5", "length": 190, "junction": 400},
    {"name": "S6", "length": 125, "junction": 500},
    {"name": "S7", "length": 225, "junction": 600},
    {"name": "S8", "length": 195, "junction": 700},
    {"name": "S9", "length": 133, "junction": 800},
    {"name": "S10", "length": 234, "junction": 900},
    {"name": "S11", "length": 248, "junction": 1000},
    {"name": "S12", "length": 155, "junction": 1100},
    {"name": "S13", "length": 101, "junction": 1200},
    {"name": "S14", "length": 178, "junction": 1300, "width": 3}
  ]
}
