{
  "chunk_bytes": 64,
  "collector": { "mark_ns": 400, "sweep_ns": 60, "switch_ns": 5000 },
  "tasks": [{
    "name": "logger", "period_us": 10000, "run_us": 4000, "priority": 30, "lock_us": 350,
    "allocates": { "bytes": 1024, "arrays": 2 }, "live": { "bytes": 2048, "arrays": 4 }
  }, {
    "name": "pitch", "period_us": 2000, "run_us": 500, "priority": 20,
    "deadline_us": 1500, "jitter_us": 200,
    "allocates": { "bytes": 256, "arrays": 2 }, "live": { "bytes": 1024, "arrays": 4 }
  }, {
    "name": "brake", "period_us": 5000, "run_us": 150, "priority": 10,
    "allocates": { "bytes": 64, "arrays": 1 }, "live": { "bytes": 256, "arrays": 2 }
  }]
}
