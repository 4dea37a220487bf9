{
  "courier": {
    "start": "Depot",
    "round_trip": true,
    "bag_capacity": 3,
    "rates": { "per_run": 2.00, "per_order": 0.50, "per_hour": 18.00, "minimum": 5.00 }
  },
  "travel": {
    "places": ["Depot", "Market", "Library", "Hilltop"],
    "seconds": [
      [0, 180, 420, 1500],
      [180, 0, 300, 1400],
      [420, 300, 0, 960],
      [1200, 1100, 720, 0]
    ]
  },
  "orders": [
    { "restaurant": "Noodle Bar", "pickup": "Market", "dropoff": "Library" },
    { "restaurant": "Taqueria", "pickup": "Market", "dropoff": "Library" },
    { "restaurant": "Pizzeria", "pickup": "Market", "dropoff": "Hilltop", "cap": 10.00 }
  ]
}
