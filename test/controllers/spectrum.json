{
  "chunk_bytes": 64,
  "collector": { "mark_ns": 400, "sweep_ns": 5, "switch_ns": 5000, "longest_slot_us": 100 },
  "tasks": [{
    "name": "spectrum", "period_us": 2000, "run_us": 1000,
    "allocates": { "bytes": 65536, "arrays": 1 }, "live": { "bytes": 1024, "arrays": 1 }
  }]
}
