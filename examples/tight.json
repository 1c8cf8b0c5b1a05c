{
  "chunk_bytes": 64,
  "collector": { "mark_ns": 400, "sweep_ns": 5, "switch_ns": 5000, "longest_slot_us": 100 },
  "windows": [{ "length_us": 1000, "leave_us": 800 }],
  "tasks": [
    {
      "name": "pitch", "period_us": 2000, "run_us": 1550,
      "allocates": { "bytes": 4096, "arrays": 1 }, "live": { "bytes": 180000, "arrays": 1 }
    }
  ]
}
