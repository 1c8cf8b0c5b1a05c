{
  "chunk_bytes": 64,
  "collector": { "mark_ns": 400, "sweep_ns": 60, "switch_ns": 5000, "longest_slot_us": 500 },
  "windows": [{ "length_us": 10000, "leave_us": 8000 }],
  "tasks": [
    {
      "name": "pitch", "period_us": 10000, "run_us": 2500, "deadline_us": 4500, "jitter_us": 100,
      "allocates": { "bytes": 2048, "arrays": 12 }, "live": { "bytes": 16384, "arrays": 64 }
    },
    {
      "name": "torque", "period_us": 4000, "run_us": 600,
      "allocates": { "bytes": 512, "arrays": 6 }, "live": { "bytes": 4096, "arrays": 24 }
    },
    {
      "name": "vibration", "period_us": 50000, "run_us": 9000,
      "allocates": { "bytes": 32768, "arrays": 4 }, "live": { "bytes": 262144, "arrays": 32 }
    },
    {
      "name": "yaw", "period_us": 200000, "run_us": 8000,
      "allocates": { "bytes": 4096, "arrays": 20 }, "live": { "bytes": 65536, "arrays": 300 }
    },
    {
      "name": "telemetry", "period_us": 1000000, "run_us": 60000,
      "deadline_us": 400000, "lock_us": 300,
      "allocates": { "bytes": 65536, "arrays": 200 }, "live": { "bytes": 524288, "arrays": 1500 }
    }
  ]
}
