// These tests run the real main on a simulated machine.
import server/scenarios { CommandResult, run_command, write_file }
import ./fixtures {
  add_fields, controller_json, replace_once, tight_json, timed_json, turbine_json,
}

pub fn with_tool(scene: fn()) {
  scenarios.run(main, autostart: false, files: [("turbine.json", turbine_json)], scene)
}

// Puts a file from test/controllers on the simulated machine.
pub fn write_controller(name: Str) { write_file(name, controller_json(name)) }

const turbine_plan = """
  Plan accepted.

  Slots   494 us in every 2,500 us (19.8% of the processor)
  Cycle   50,000 us (20 slots)
  Heap    1,566,080 bytes (24,470 chunks)
  Needed  24,470 chunks (18,472 live, and 5,998 allocated in two cycles)
  Tags    195,760 bytes, which the collector keeps beside it

  Task             Period  Live chunks  Chunks per job  Ends within
  torque         4,000 us          116              19     1,094 us
  pitch         10,000 us          404              57     4,688 us
  vibration     50,000 us        4,434             553    26,134 us
  yaw          200,000 us        1,706             108    46,086 us
  telemetry  1,000,000 us       11,812           1,501   347,366 us

        Window  Must leave     Leaves at least
      4,000 us           -    3,012 us (75.3%)
     10,000 us    8,000 us    8,024 us (80.2%)
     50,000 us           -   40,120 us (80.2%)
    200,000 us           -  160,480 us (80.2%)
  1,000,000 us           -  802,400 us (80.2%)

  """

pub fn refusals_with(options: Str) -> List<Text> {
  outcome = run_command("plan turbine.json {options}")
  expect outcome.exit_code == 1 and outcome.stderr == "" and not outcome.stdout.contains("accepted")
  outcome.stdout.lines()
    .filter_map(line => line.strip_prefix("Plan refused: ").map(text => "{text}"))
}

pub fn complaint_about(arguments: Str) -> Text {
  outcome = run_command(arguments)
  expect outcome.exit_code == 2 and outcome.stdout == ""
  outcome.stderr.trim_prefix("slotplan: ").trim().trim_suffix(" (see --help)")
}

const ties = `
  {
    "chunk_bytes": 64,
    "collector": { "mark_ns": 400, "sweep_ns": 60, "switch_ns": 5000, "longest_slot_us": 200 },
    "tasks": [{
      "name": "yaw", "period_us": 8000, "run_us": 700, "deadline_us": 2000,
      "allocates": { "bytes": 4096, "arrays": 4 }, "live": { "bytes": 8192, "arrays": 8 }
    }, {
      "name": "torque", "period_us": 2000, "run_us": 400,
      "allocates": { "bytes": 512, "arrays": 2 }, "live": { "bytes": 1024, "arrays": 4 }
    }, {
      "name": "logger", "period_us": 20000, "run_us": 1500, "deadline_us": 6000,
      "allocates": { "bytes": 16384, "arrays": 4 }, "live": { "bytes": 32768, "arrays": 8 }
    }]
  }
  `

const ties_plan = """
  Plan accepted.

  Slots   185 us in every 2,333 us (8.0% of the processor)
  Cycle   6,999 us (3 slots)
  Heap    99,968 bytes (1,562 chunks)
  Needed  1,255 chunks (737 live, and 518 allocated in two cycles)
  Tags    12,496 bytes, which the collector keeps beside it

  Task       Period  Deadline  Live chunks  Chunks per job  Ends within
  yaw      8,000 us  2,000 us          152              75       885 us
  torque   2,000 us  2,000 us           24              11     1,285 us
  logger  20,000 us  6,000 us          561             280     3,370 us

     Window  Must leave    Leaves at least
   2,000 us           -   1,815 us (90.7%)
   6,000 us           -   5,445 us (90.7%)
   8,000 us           -   7,260 us (90.7%)
  20,000 us           -  18,335 us (91.6%)

  """

test "deadlines order the tasks, and get a column and windows" with scenarios {
  with_tool(() => {
    write_file("ties.json", ties)
    expect run_command("plan ties.json --heap 100000") == CommandResult { stdout: ties_plan }
  })
}

test "a deadline that's the whole period changes nothing" with scenarios {
  with_tool(() => {
    write_file("turbine.json", add_fields(turbine_json, `"pitch"`, `"deadline_us": 10000`))
    expect run_command("plan turbine.json") == CommandResult { stdout: turbine_plan }
  })
}

const timed_plan = """
  Plan accepted.

  Slots   300 us in every 2,000 us (15.0% of the processor)
  Cycle   66,000 us (33 slots)
  Heap    1,526,080 bytes (23,845 chunks)
  Needed  23,845 chunks (18,472 live, and 5,373 allocated in two cycles)
  Tags    190,760 bytes, which the collector keeps beside it

  Task             Period    Deadline  Live chunks  Chunks per job  Ends within
  torque         4,000 us    4,000 us          116              19     1,200 us
  pitch         10,000 us    4,500 us          404              57     4,100 us
  vibration     50,000 us   50,000 us        4,434             553    24,000 us
  yaw          200,000 us  200,000 us        1,706             108    39,300 us
  telemetry  1,000,000 us  400,000 us       11,812           1,501   289,800 us

        Window  Must leave     Leaves at least
      4,000 us           -    3,400 us (85.0%)
      4,500 us           -    3,600 us (80.0%)
     10,000 us    8,000 us    8,500 us (85.0%)
     50,000 us           -   42,500 us (85.0%)
    200,000 us           -  170,000 us (85.0%)
    400,000 us           -  340,000 us (85.0%)
  1,000,000 us           -  850,000 us (85.0%)

  """

test "the pitch command gets out within 4,500 us, despite jitter and a lock" with scenarios {
  with_tool(() => {
    write_file("timed.json", timed_json)
    expect run_command("plan timed.json") == CommandResult { stdout: timed_plan }
  })
}

const nacelle = `
  {
    "chunk_bytes": 64,
    "collector": { "mark_ns": 400, "sweep_ns": 60, "switch_ns": 5000 },
    "tasks": [{
      "name": "logger", "period_us": 10000, "run_us": 4000, "priority": 30, "lock_us": 350,
      "allocates": { "bytes": 1024, "arrays": 2 }, "live": { "bytes": 2048, "arrays": 4 }
    }, {
      "name": "pitch", "period_us": 2000, "run_us": 500, "priority": 20,
      "deadline_us": 1500, "jitter_us": 200,
      "allocates": { "bytes": 256, "arrays": 2 }, "live": { "bytes": 1024, "arrays": 4 }
    }, {
      "name": "brake", "period_us": 5000, "run_us": 150, "priority": 10,
      "allocates": { "bytes": 64, "arrays": 1 }, "live": { "bytes": 256, "arrays": 2 }
    }]
  }
  `

const nacelle_plan = """
  Plan accepted.

  Slots   100 us in every 1,000 us (10.0% of the processor)
  Cycle   1,000 us (1 slot)
  Heap    8,320 bytes (130 chunks)
  Needed  130 chunks (72 live, and 58 allocated in two cycles)
  Tags    1,040 bytes, which the collector keeps beside it

  Task       Period   Deadline  Live chunks  Chunks per job  Ends within
  brake    5,000 us   5,000 us            7               2       600 us
  pitch    2,000 us   1,500 us           24               7     1,400 us
  logger  10,000 us  10,000 us           41              20     7,000 us

     Window  Must leave   Leaves at least
   1,500 us           -  1,300 us (86.6%)
   2,000 us           -  1,800 us (90.0%)
   5,000 us           -  4,500 us (90.0%)
  10,000 us           -  9,000 us (90.0%)

  """

const nacelle_heavy_run = """
  Run passed: the heap never ran out, and no deadline was missed.

  Workload  heavy
  Ran for   20,000 us (20 whole cycles)
  Peak use  6,336 bytes (99 chunks)
  Headroom  1,984 bytes (31 chunks), 23.8% of the heap

  Task    Jobs done   Slowest job
  brake           4    256.400 us
  pitch          10  1,216.400 us
  logger          2  6,158.800 us

     Window       Least time left   Beginning at
   1,500 us  1,395.200 us (93.0%)  10,552.400 us
   2,000 us  1,895.200 us (94.7%)  10,052.400 us
   5,000 us      4,738 us (94.7%)  10,052.400 us
  10,000 us      9,508 us (95.0%)   6,052.400 us

  """

const nacelle_steady_run = """
  Run passed: the heap never ran out, and no deadline was missed.

  Workload  steady
  Ran for   20,000 us (20 whole cycles)
  Peak use  4,480 bytes (70 chunks)
  Headroom  3,840 bytes (60 chunks), 46.1% of the heap

  Task    Jobs done   Slowest job
  brake           4    191.200 us
  pitch          10    691.200 us
  logger          2  6,569.600 us

     Window       Least time left  Beginning at
   1,500 us  1,419.600 us (94.6%)          0 us
   2,000 us  1,919.600 us (95.9%)          0 us
   5,000 us  4,805.200 us (96.1%)          0 us
  10,000 us  9,618.800 us (96.1%)          0 us

  """

test "a heavy run has late releases and locks, and a steady one has neither" with scenarios {
  with_tool(() => {
    write_file("nacelle.json", nacelle)
    command = "run nacelle.json --slot 100us --every 1000us --for 20000us"
    expect run_command(command) == CommandResult { stdout: "{nacelle_plan}\n{nacelle_heavy_run}" }
    expect run_command("{command} --workload steady")
      == CommandResult { stdout: "{nacelle_plan}\n{nacelle_steady_run}" }
  })
}

const locked = `
  {
    "chunk_bytes": 64,
    "collector": { "mark_ns": 400, "sweep_ns": 60, "switch_ns": 5000 },
    "tasks": [{
      "name": "pitch", "period_us": 2000, "run_us": 500, "deadline_us": 1100, "jitter_us": 300,
      "allocates": { "bytes": 256, "arrays": 2 }, "live": { "bytes": 1024, "arrays": 4 }
    }, {
      "name": "logger", "period_us": 10000, "run_us": 4000, "lock_us": 600,
      "allocates": { "bytes": 1024, "arrays": 2 }, "live": { "bytes": 2048, "arrays": 4 }
    }]
  }
  `

const locked_run = """
  Plan refused: pitch may miss its deadline.

  Slots   100 us in every 1,000 us (10.0% of the processor)
  Cycle   1,000 us (1 slot)
  Heap    7,616 bytes (119 chunks)
  Needed  119 chunks (65 live, and 54 allocated in two cycles)
  Tags    952 bytes, which the collector keeps beside it

  Task       Period   Deadline  Live chunks  Chunks per job  Ends within
  pitch    2,000 us   1,100 us           24               7  may be late
  logger  10,000 us  10,000 us           41              20     6,700 us

     Window  Must leave   Leaves at least
   1,100 us           -    900 us (81.8%)
   2,000 us           -  1,800 us (90.0%)
  10,000 us           -  9,000 us (90.0%)

  Run failed: pitch missed its deadline.

  Workload  heavy
  Ran for   1,100 us (2 whole cycles)
  Peak use  4,032 bytes (63 chunks)
  Headroom  3,584 bytes (56 chunks), 47.0% of the heap

  Task    Jobs done  Slowest job
  pitch           0            -
  logger          0            -

     Window       Least time left  Beginning at
   1,100 us  1,020.520 us (92.7%)          0 us
   2,000 us   longer than the run             -
  10,000 us   longer than the run             -

  """

test "a lower task's lock can make a late job miss its deadline" with scenarios {
  with_tool(() => {
    write_file("locked.json", locked)
    expect run_command("run locked.json --slot 100us --every 1000us --for 20000us --force")
      == CommandResult { exit_code: 1, stdout: locked_run }
  })
}

// Writes blocks.json, which is a file that has chunks of 64 bytes, with a `block_bytes` added.
pub fn write_with_blocks(source: Str, block_bytes: Int) {
  field = "\"block_bytes\": {block_bytes}"
  write_file("blocks.json", add_fields(source, `"chunk_bytes": 64`, field))
}

const rounded_down_plan = """
  Plan accepted.

  Slots   487 us in every 35,000 us (1.4% of the processor)
  Cycle   875,000 us (25 slots)
  Heap    3,997,696 bytes (62,464 chunks)
  Needed  62,336 chunks (18,472 live, and 43,864 allocated in two cycles)
  Tags    499,712 bytes, which the collector keeps beside it

  Task             Period  Live chunks  Chunks per job  Ends within
  torque         4,000 us          116              19     1,087 us
  pitch         10,000 us          404              57     3,587 us
  vibration     50,000 us        4,434             553    17,487 us
  yaw          200,000 us        1,706             108    29,787 us
  telemetry  1,000,000 us       11,812           1,501   178,922 us

        Window  Must leave     Leaves at least
      4,000 us           -    3,513 us (87.8%)
     10,000 us    8,000 us    9,513 us (95.1%)
     50,000 us           -   49,026 us (98.0%)
    200,000 us           -  197,078 us (98.5%)
  1,000,000 us           -  985,877 us (98.5%)

  """

test "--heap is rounded down to whole blocks" with scenarios {
  with_tool(() => {
    write_with_blocks(turbine_json, 65_536)
    for bytes in [3_997_696, 4_000_000, 4_063_231] {
      expect run_command("plan blocks.json --heap {bytes}")
        == CommandResult { stdout: rounded_down_plan }
    }

    // These slots would be accepted with all of the 1,570,000 bytes.
    slots = "--slot 494us --every 2500us"
    by_hand = run_command("plan blocks.json {slots} --heap 1570000")
    expect by_hand.exit_code == 1
    expect by_hand == run_command("plan turbine.json {slots} --heap 1507328")
  })
}

test "--heap is rounded down before its chunks are found to be too many" with scenarios {
  with_tool(() => {
    write_with_blocks(turbine_json, 640)
    command = "plan blocks.json --slot 494us --every 2500us --heap"
    expect run_command("{command} 274877907199").stdout.contains("(4,294,967,290 chunks)")
    expect complaint_about("{command} 274877907200")
      == "--heap has more chunks than a 32-bit reference can name"
  })
}

const rounded_slots_plan = """
  Plan accepted.

  Slots   200 us in every 2,000 us (10.0% of the processor)
  Cycle   104,000 us (52 slots)
  Heap    1,753,088 bytes (27,392 chunks)
  Needed  27,377 chunks (18,472 live, and 8,905 allocated in two cycles)
  Tags    219,136 bytes, which the collector keeps beside it

  Task             Period  Live chunks  Chunks per job  Ends within
  torque         4,000 us          116              19       800 us
  pitch         10,000 us          404              57     3,500 us
  vibration     50,000 us        4,434             553    19,000 us
  yaw          200,000 us        1,706             108    36,000 us
  telemetry  1,000,000 us       11,812           1,501   245,300 us

        Window  Must leave     Leaves at least
      4,000 us           -    3,600 us (90.0%)
     10,000 us    8,000 us    9,000 us (90.0%)
     50,000 us           -   45,000 us (90.0%)
    200,000 us           -  180,000 us (90.0%)
  1,000,000 us           -  900,000 us (90.0%)

  """

test "given slots are kept, and their heap is rounded up to whole blocks" with scenarios {
  with_tool(() => {
    write_with_blocks(turbine_json, 4096)
    expect run_command("plan blocks.json --slot 200us --every 2ms")
      == CommandResult { stdout: rounded_slots_plan }
  })
}

test "given slots get another block if the next one takes too long to sweep" with scenarios {
  with_tool(() => {
    write_with_blocks(turbine_json, 16_384)
    slots = "--slot 300us --every 10ms"
    expect run_command("plan turbine.json {slots}").stdout.contains("Heap    2,461,568 bytes")
    expect refusals_with("{slots} --heap 2473984")
      == ["the heap doesn't cover the live data and two cycles of allocation."]

    found = run_command("plan blocks.json {slots}")
    expect found.exit_code == 0
    expect found == run_command("plan turbine.json {slots} --heap 2490368")

    // No block is added for slots that would be refused anyway.
    strict = replace_once(turbine_json, `"longest_slot_us": 500`, `"longest_slot_us": 299`)
    write_with_blocks(strict, 16_384)
    refused = run_command("plan blocks.json {slots}")
    expect refused.exit_code == 1 and refused.stdout.contains("Heap    2,473,984 bytes")
  })
}

const small_blocks_plan = """
  Plan accepted.

  Slots   494 us in every 2,500 us (19.8% of the processor)
  Cycle   50,000 us (20 slots)
  Heap    1,572,864 bytes (24,576 chunks)
  Needed  24,470 chunks (18,472 live, and 5,998 allocated in two cycles)
  Tags    196,608 bytes, which the collector keeps beside it

  Task             Period  Live chunks  Chunks per job  Ends within
  torque         4,000 us          116              19     1,094 us
  pitch         10,000 us          404              57     4,688 us
  vibration     50,000 us        4,434             553    26,134 us
  yaw          200,000 us        1,706             108    46,086 us
  telemetry  1,000,000 us       11,812           1,501   347,366 us

        Window  Must leave     Leaves at least
      4,000 us           -    3,012 us (75.3%)
     10,000 us    8,000 us    8,024 us (80.2%)
     50,000 us           -   40,120 us (80.2%)
    200,000 us           -  160,480 us (80.2%)
  1,000,000 us           -  802,400 us (80.2%)

  """

const large_blocks_plan = """
  Plan accepted.

  Slots   494 us in every 10,714 us (4.7% of the processor)
  Cycle   224,994 us (21 slots)
  Heap    2,097,152 bytes (32,768 chunks)
  Needed  32,224 chunks (18,472 live, and 13,752 allocated in two cycles)
  Tags    262,144 bytes, which the collector keeps beside it

  Task             Period  Live chunks  Chunks per job  Ends within
  torque         4,000 us          116              19     1,094 us
  pitch         10,000 us          404              57     3,594 us
  vibration     50,000 us        4,434             553    17,988 us
  yaw          200,000 us        1,706             108    34,376 us
  telemetry  1,000,000 us       11,812           1,501   189,192 us

        Window  Must leave     Leaves at least
      4,000 us           -    3,506 us (87.6%)
     10,000 us    8,000 us    9,506 us (95.0%)
     50,000 us           -   47,530 us (95.0%)
    200,000 us           -  190,614 us (95.3%)
  1,000,000 us           -  953,564 us (95.3%)

  """

test "the smallest heap is rounded up to whole blocks, and its slots are chosen for that"
    with scenarios {
  with_tool(() => {
    for (block_bytes, stdout) in [
      (64, turbine_plan),
      (640, turbine_plan),
      (65_536, small_blocks_plan),
      (1_048_576, large_blocks_plan),
    ] {
      write_with_blocks(turbine_json, block_bytes)
      expect run_command("plan blocks.json") == CommandResult { stdout }
    }
  })
}

test "the heap that's offered is a whole number of blocks" with scenarios {
  with_tool(() => {
    write_with_blocks(turbine_json, 65_536)
    refusal = "Plan refused: no slots were found for a heap of that size. "
      + "The smallest that has a plan is 1,572,864 bytes (24,576 chunks).\n"
    for bytes in [0, 65_535, 1_570_000] {
      expect run_command("plan blocks.json --heap {bytes}")
        == CommandResult { exit_code: 1, stdout: refusal }
    }

    expect run_command("plan blocks.json --heap 1572864")
      == CommandResult { stdout: small_blocks_plan }
  })
}

const tight_blocks_run = """
  Plan accepted.

  Slots   95 us in every 500 us (19.0% of the processor)
  Cycle   7,000 us (14 slots)
  Heap    229,376 bytes (3,584 chunks)
  Needed  3,553 chunks (3,001 live, and 552 allocated in two cycles)
  Tags    28,672 bytes, which the collector keeps beside it

  Task     Period  Live chunks  Chunks per job  Ends within
  pitch  2,000 us        3,001              69     1,930 us

    Window  Must leave   Leaves at least
  1,000 us      800 us    810 us (81.0%)
  2,000 us           -  1,620 us (81.0%)

  Run passed: the heap never ran out, and no deadline was missed.

  Workload  heavy
  Ran for   40,000 us (5 whole cycles)
  Peak use  227,392 bytes (3,553 chunks)
  Headroom  1,984 bytes (31 chunks), 0.8% of the heap

  Task   Jobs done  Slowest job
  pitch         20     1,930 us

    Window   Least time left  Beginning at
  1,000 us    810 us (81.0%)          0 us
  2,000 us  1,620 us (81.0%)          0 us

  """

test "a run has the chunks that rounding adds as headroom" with scenarios {
  with_tool(() => {
    write_with_blocks(tight_json, 4096)
    expect run_command("run blocks.json --for 40ms") == CommandResult { stdout: tight_blocks_run }
  })
}

test "the search takes another block if no slots can sweep the next one in time" with scenarios {
  with_tool(() => {
    slow_sweep = replace_once(tight_json, `"sweep_ns": 5,`, `"sweep_ns": 350,`)
    write_file("plain.json", slow_sweep)
    expect run_command("plan plain.json").stdout.contains("Heap    258,304 bytes")
    expect run_command("plan plain.json --heap 262144").exit_code == 1

    write_with_blocks(slow_sweep, 4096)
    found = run_command("run blocks.json")
    expect found.exit_code == 0 and found == run_command("run plain.json --heap 266240")
    expect run_command("plan blocks.json --heap 262144").stdout
      .ends_with("The smallest that has a plan is 266,240 bytes (4,160 chunks).\n")
  })
}

pub fn heap_refusal(smallest: Str, next: Str?) -> CommandResult {
  var stdout = "Plan refused: no slots were found for a heap of that size. "
    + "The smallest that has a plan is {smallest}.\n"
  if next is some(size) {
    stdout += "A larger heap takes longer to sweep, and the next that has a plan is {size}.\n"
  }

  CommandResult { exit_code: 1, stdout }
}
