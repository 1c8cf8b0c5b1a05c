{
  "chunk_bytes": 64,
  "block_bytes": 4096,
  "collector": { "mark_ns": 400, "sweep_ns": 60, "switch_ns": 5000 },
  "tasks": [{
    "name": "watchdog", "period_us": 20000, "run_us": 100,
    "allocates": { "bytes": 0, "arrays": 0 }, "live": { "bytes": 0, "arrays": 0 }
  }]
}
