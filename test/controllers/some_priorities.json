{
  "chunk_bytes": 64,
  "collector": { "mark_ns": 400, "sweep_ns": 60, "switch_ns": 5000 },
  "tasks": [{
    "name": "pitch", "period_us": 2000, "run_us": 500, "priority": 1,
    "allocates": { "bytes": 256, "arrays": 2 }, "live": { "bytes": 1024, "arrays": 4 }
  }, {
    "name": "logger", "period_us": 10000, "run_us": 4000,
    "allocates": { "bytes": 1024, "arrays": 2 }, "live": { "bytes": 2048, "arrays": 4 }
  }]
}
