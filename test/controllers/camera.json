{
  "chunk_bytes": 64,
  "collector": { "mark_ns": 100, "sweep_ns": 500, "switch_ns": 5000 },
  "tasks": [{
    "name": "camera", "period_us": 100000, "run_us": 80000,
    "allocates": { "bytes": 1000000, "arrays": 100 }, "live": { "bytes": 1000000, "arrays": 100 }
  }]
}
