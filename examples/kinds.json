{
  "machine": [
    { "name": "socket", "count": 2, "transfer_ns": 120 },
    { "name": "core", "count": 4, "transfer_ns": 12 }
  ],
  "workload": {
    "turns": 10000,
    "hold_ns": 100,
    "think_ns": 200,
    "data": [
      { "lines": 1, "touched": 1 },
      { "lines": 16, "touched": 6 }
    ],
    "kinds": [
      { "name": "update", "cores": [0, 4], "hold_ns": 300 },
      { "name": "lookup", "cores": [1, 2, 3, 5, 6], "data": [{ "write": 1 }, { "read": 6 }] },
      { "name": "net", "cores": [7], "think_ns": 2000, "wait_ns": 10000 }
    ]
  }
}
