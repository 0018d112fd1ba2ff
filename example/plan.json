{
  "schedule": {"duration_minutes": 1},
  "gateways": [
    {
      "url": "http://127.0.0.1:18081",
      "max_requests": 3,
      "substations": [
        {"id": "N-001", "min": 55, "max": 90, "target": 70},
        {"id": "N-002", "min": 60, "max": 85, "target": 70.5},
        {"id": "N-003", "min": 55, "max": 90, "target": 70.5, "resolution": 1}
      ]
    }
  ]
}
