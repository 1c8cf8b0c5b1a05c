{
  "chunk_bytes": 64,
  "collector": { "mark_ns": 400, "sweep_ns": 500, "switch_ns": 1000, "longest_slot_us": 5000 },
  "tasks": [{
    "name": "camera", "period_us": 100000, "run_us": 50000,
    "allocates": { "bytes": 1000000, "arrays": 10 }, "live": { "bytes": 1000, "arrays": 100 }
  }]
}
