{
  "chunk_bytes": 64,
  "collector": { "mark_ns": 400, "sweep_ns": 60, "switch_ns": 5000, "longest_slot_us": 200 },
  "tasks": [{
    "name": "yaw", "period_us": 8000, "run_us": 700, "deadline_us": 2000,
    "allocates": { "bytes": 4096, "arrays": 4 }, "live": { "bytes": 8192, "arrays": 8 }
  }, {
    "name": "torque", "period_us": 2000, "run_us": 400,
    "allocates": { "bytes": 512, "arrays": 2 }, "live": { "bytes": 1024, "arrays": 4 }
  }, {
    "name": "logger", "period_us": 20000, "run_us": 1500, "deadline_us": 6000,
    "allocates": { "bytes": 16384, "arrays": 4 }, "live": { "bytes": 32768, "arrays": 8 }
  }]
}
