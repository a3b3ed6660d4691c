{
  "start": "09:00",
  "groups": [
    {"name": "G0", "kind": "walkers", "length": 21, "pace": 70, "width": 4},
    {"name": "G1", "kind": "walkers", "length": 34, "pace": 70},
    {"name": "G2", "kind": "walkers", "length": 48, "pace": 70},
    {"name": "G3", "kind": "walkers", "length": 62, "pace": 70},
    {"name": "G4", "kind": "walkers", "length": 76, "pace": 70},
    {"name": "G5", "kind": "walkers", "length": 28, "pace": 70},
    {"name": "G6", "kind": "walkers", "length": 42, "pace": 70},
    {"name": "G7", "kind": "walkers", "length": 56, "pace": 70},
    {"name": "G8", "kind": "walkers", "length": 70, "pace": 70},
    {"name": "G9", "kind": "walkers", "length": 22, "pace": 70},
    {"name": "G10", "kind": "walkers", "length": 36, "pace": 70},
    {"name": "G11", "kind": "walkers", "length": 50, "pace": 70},
    {"name": "G12", "kind": "walkers", "length": 64, "pace": 70},
    {"name": "G13", "kind": "walkers", "length": 78, "pace": 70},
    {"name": "G14", "kind": "walkers", "length": 30, "pace": 70},
    {"name": "G15", "kind": "walkers", "length": 44, "pace": 70},
    {"name": "G16", "kind": "walkers", "length": 58, "pace": 70},
    {"name": "G17", "kind": "walkers", "length": 72, "pace": 70},
    {"name": "G18", "kind": "walkers", "length": 24, "pace": 70},
    {"name": "G19", "kind": "walkers", "length": 38, "pace": 70},
    {"name": "G20", "kind": "walkers", "length": 52, "pace": 70},
    {"name": "G21", "kind": "walkers", "length": 66, "pace": 70},
    {"name": "G22", "kind": "walkers", "length": 80, "pace": 70},
    {"name": "G23", "kind": "walkers", "length": 32, "pace": 70},
    {"name": "G24", "kind": "walkers", "length": 46, "pace": 70},
    {"name": "G25", "kind": "walkers", "length": 60, "pace": 70},
    {"name": "G26", "kind": "walkers", "length": 74, "pace": 70},
    {"name": "G27", "kind": "walkers", "length": 26, "pace": 70},
    {"name": "G28", "kind": "walkers", "length": 40, "pace": 70},
    {"name": "G29", "kind": "walkers", "length": 54, "pace": 70},
    {"name": "G30", "kind": "walkers", "length": 68, "pace": 70},
    {"name": "G31", "kind": "walkers", "length": 20, "pace": 70},
    {"name": "G32", "kind": "walkers", "length": 34, "pace": 70},
    {"name": "G33", "kind": "walkers", "length": 48, "pace": 70},
    {"name": "G34", "kind": "walkers", "length": 62, "pace": 70},
    {"name": "G35", "kind": "walkers", "length": 76, "pace": 70},
    {"name": "G36", "kind": "walkers", "length": 28, "pace": 70},
    {"name": "G37", "kind": "walkers", "length": 42, "pace": 70},
    {"name": "G38", "kind": "walkers", "length": 56, "pace": 70},
    {"name": "G39", "kind": "walkers", "length": 70, "pace": 70}
  ],
  "streets": [
    {"name": "S0", "length": 201, "junction": 0},
    {"name": "S1", "length": 201, "junction": 0},
    {"name": "S2", "length": 201, "junction": 0},
    {"name": "S3", "length": 201, "junction": 0},
    {"name": "S4", "length": 201, "junction": 0},
    {"name": "S5", "length": 201, "junction": 0},
    {"name": "S6", "length": 201, "junction": 0},
    {"name": "S7", "length": 201, "junction": 0},
    {"name": "S8", "length": 201, "junction": 0},
    {"name": "Last", "length": 178, "junction": 0, "width": 3}
  ]
}
