{
  "chunk_bytes": 64,
  "collector": { "mark_ns": 400, "sweep_ns": 60, "switch_ns": 5000 },
  "tasks": [{
    "name": "pitch", "period_us": 2000, "run_us": 500, "deadline_us": 1100, "jitter_us": 300,
    "allocates": { "bytes": 256, "arrays": 2 }, "live": { "bytes": 1024, "arrays": 4 }
  }, {
    "name": "logger", "period_us": 10000, "run_us": 4000, "lock_us": 600,
    "allocates": { "bytes": 1024, "arrays": 2 }, "live": { "bytes": 2048, "arrays": 4 }
  }]
}
