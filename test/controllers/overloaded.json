{
  "chunk_bytes": 64,
  "collector": { "mark_ns": 400, "sweep_ns": 60, "switch_ns": 5000 },
  "tasks": [{
    "name": "logger", "period_us": 10000, "run_us": 3000, "lock_us": 700,
    "allocates": { "bytes": 1024, "arrays": 2 }, "live": { "bytes": 2048, "arrays": 4 }
  }, {
    "name": "torque", "period_us": 4000, "run_us": 600, "deadline_us": 2000, "jitter_us": 201,
    "allocates": { "bytes": 256, "arrays": 2 }, "live": { "bytes": 1024, "arrays": 4 }
  }, {
    "name": "pitch", "period_us": 2000, "run_us": 500, "deadline_us": 1199,
    "allocates": { "bytes": 256, "arrays": 2 }, "live": { "bytes": 1024, "arrays": 4 }
  }, {
    "name": "yaw", "period_us": 5000, "run_us": 100,
    "allocates": { "bytes": 64, "arrays": 1 }, "live": { "bytes": 256, "arrays": 2 }
  }]
}
