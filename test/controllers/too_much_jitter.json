{
  "chunk_bytes": 64,
  "collector": { "mark_ns": 400, "sweep_ns": 60, "switch_ns": 5000 },
  "tasks": [{
    "name": "pitch", "period_us": 2000, "run_us": 500, "deadline_us": 1500, "jitter_us": 1500,
    "allocates": { "bytes": 256, "arrays": 2 }, "live": { "bytes": 1024, "arrays": 4 }
  }]
}
