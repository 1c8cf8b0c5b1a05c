{
  "chunk_bytes": 64,
  "collector": { "mark_ns": 400, "sweep_ns": 50000, "switch_ns": 5000, "longest_slot_us": 100 },
  "windows": [{ "length_us": 20000, "leave_us": 19900 }],
  "tasks": [{
    "name": "watchdog", "period_us": 20000, "run_us": 100,
    "allocates": { "bytes": 0, "arrays": 0 }, "live": { "bytes": 4096, "arrays": 4 }
  }]
}
