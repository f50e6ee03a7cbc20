{
  "stations": [
    {"name": "cabinets", "cycle_seconds": 60},
    {"name": "doors", "cycle_seconds": 60},
    {"name": "join", "cycle_seconds": 60},
    {"name": "pack", "cycle_seconds": 60}
  ],
  "conveyors": [
    {"name": "cabinet-belt", "from": "cabinets", "to": "join", "capacity": 20, "starts_with": 10},
    {"name": "door-belt", "from": "doors", "to": "join", "capacity": 20, "starts_with": 4},
    {"name": "fridge-belt", "from": "join", "to": "pack", "capacity": 20, "starts_with": 5}
  ]
}
