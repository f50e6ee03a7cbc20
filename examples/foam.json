{
  "stations": [
    {"name": "shell", "cycle_seconds": 60},
    {"name": "foam-a", "cycle_seconds": 120},
    {"name": "foam-b", "cycle_seconds": 120},
    {"name": "foam-c", "cycle_seconds": 180},
    {"name": "doors", "cycle_seconds": 60},
    {"name": "join", "cycle_seconds": 60}
  ],
  "banks": [{"name": "foam", "stations": ["foam-a", "foam-b", "foam-c"]}],
  "conveyors": [
    {"name": "shells", "from": "shell", "to": "foam", "capacity": 10, "starts_with": 6},
    {"name": "cabinets", "from": "foam", "to": "join", "capacity": 10, "starts_with": 5},
    {"name": "door-belt", "from": "doors", "to": "join", "capacity": 20, "starts_with": 12}
  ]
}
