{
  "chunk_bytes": 64,
  "collector": { "mark_ns": 400, "sweep_ns": 60, "switch_ns": 5000 },
  "tasks": [{
    "name": "torque", "period_us": 1000, "run_us": 300,
    "allocates": { "bytes": 0, "arrays": 0 }, "live": { "bytes": 0, "arrays": 0 }
  }, {
    "name": "pitch", "period_us": 1500, "run_us": 300,
    "allocates": { "bytes": 0, "arrays": 0 }, "live": { "bytes": 640000, "arrays": 1 }
  }]
}
