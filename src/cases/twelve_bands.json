{
  "start": "10:30",
  "spacing": {"gap": 50},
  "groups": [
    {"name": "Band A", "kind": "band", "length": 60, "pace": 80},
    {"name": "Band B", "kind": "band", "length": 60, "pace": 80},
    {"name": "Band C", "kind": "band", "length": 60, "pace": 80},
    {"name": "Band D", "kind": "band", "length": 60, "pace": 80},
    {"name": "Band E", "kind": "band", "length": 60, "pace": 80},
    {"name": "Band F", "kind": "band", "length": 60, "pace": 80},
    {"name": "Band G", "kind": "band", "length": 60, "pace": 80},
    {"name": "Band H", "kind": "band", "length": 60, "pace": 80},
    {"name": "Band I", "kind": "band", "length": 60, "pace": 80},
    {"name": "Band J", "kind": "band", "length": 60, "pace": 80},
    {"name": "Band K", "kind": "band", "length": 60, "pace": 80},
    {"name": "Band L", "kind": "band", "length": 60, "pace": 80}
  ],
  "streets": [
    {"name": "The Mall", "length": 720, "junction": 0}
  ]
}
