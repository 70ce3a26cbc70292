{
  "flights": 1000,
  "limit": 2.5e-7,
  "parts": {
    "main pump": {"failure_chance": 1e-4, "noticed": true},
    "backup pump": {"failure_chance": 2e-5},
    "sensor": {"failure_chance": 5e-5}
  },
  "losses": [
    ["main pump", "backup pump"],
    ["main pump", "sensor"]
  ],
  "inspections": {
    "sensor test": {"minutes": 5, "detects": {"sensor": 0.95}},
    "pump run": {"minutes": 30, "detects": {"backup pump": 0.9}},
    "teardown": {"minutes": 240, "detects": {"backup pump": 1, "sensor": 1}}
  },
  "schedules": [
    {"sensor test": [{"from": 1, "to": 100}], "pump run": [{"from": 1, "to": 200}]}
  ]
}
