{
  "machine": [
    { "name": "socket", "count": 2, "transfer_ns": 100 },
    { "name": "cluster", "count": 2, "transfer_ns": 30 },
    { "name": "core", "count": 3, "transfer_ns": 10 }
  ],
  "workload": {
    "turns": 40,
    "hold_ns": 50,
    "think_ns": 20,
    "patience_ns": 900,
    "data": [{ "lines": 4, "touched": 2 }],
    "cores": [0, 1, 2, 3, 6, 9]
  }
}
