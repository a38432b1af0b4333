{
  "machine": [
    { "name": "socket", "count": 2, "transfer_ns": 120 },
    { "name": "cluster", "count": 2, "transfer_ns": 40 },
    { "name": "core", "count": 8, "transfer_ns": 12 }
  ],
  "workload": {
    "turns": 10000,
    "hold_ns": 100,
    "think_ns": 200,
    "data": [
      { "lines": 1, "touched": 1 },
      { "lines": 16, "touched": 6 }
    ]
  }
}
