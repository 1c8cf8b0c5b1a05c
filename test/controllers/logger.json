{
  "chunk_bytes": 64,
  "collector": { "mark_ns": 400, "sweep_ns": 60, "switch_ns": 5000 },
  "windows": [{ "length_us": 5000 }],
  "tasks": [{
    "name": "logger", "period_us": 1000000, "run_us": 900000,
    "allocates": { "bytes": 64000, "arrays": 100 }, "live": { "bytes": 640, "arrays": 1 }
  }]
}
