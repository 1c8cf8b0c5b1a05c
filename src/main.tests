// These tests run the real main on a simulated machine.
import server/scenarios { CommandResult, run_command, write_file }
import ./fixtures { add_fields, controller_json, replace_once, tight_json, turbine_json }

pub fn with_tool(scene: fn()) {
  scenarios.run(main, autostart: false, files: [("turbine.json", turbine_json)], scene)
}

// Puts a file from test/controllers on the simulated machine.
pub fn write_controller(name: Str) { write_file(name, controller_json(name)) }

const turbine_plan = """
  Plan accepted.

  Slots   494 us in every 2,500 us (19.8% of the processor)
  Cycle   50,000 us (20 slots)
  Heap    1,566,080 bytes (24,470 chunks)
  Needed  24,470 chunks (18,472 live, and 5,998 allocated in two cycles)
  Tags    195,760 bytes, which the collector keeps beside it

  Task             Period  Live chunks  Chunks per job  Ends within
  torque         4,000 us          116              19     1,094 us
  pitch         10,000 us          404              57     4,688 us
  vibration     50,000 us        4,434             553    26,134 us
  yaw          200,000 us        1,706             108    46,086 us
  telemetry  1,000,000 us       11,812           1,501   347,366 us

        Window  Must leave     Leaves at least
      4,000 us           -    3,012 us (75.3%)
     10,000 us    8,000 us    8,024 us (80.2%)
     50,000 us           -   40,120 us (80.2%)
    200,000 us           -  160,480 us (80.2%)
  1,000,000 us           -  802,400 us (80.2%)

  """

pub fn refusals_with(options: Str) -> List<Text> {
  outcome = run_command("plan turbine.json {options}")
  expect outcome.exit_code == 1 and outcome.stderr == "" and not outcome.stdout.contains("accepted")
  outcome.stdout.lines()
    .filter_map(line => line.strip_prefix("Plan refused: ").map(text => "{text}"))
}

pub fn complaint_about(arguments: Str) -> Text {
  outcome = run_command(arguments)
  expect outcome.exit_code == 2 and outcome.stdout == ""
  outcome.stderr.trim_prefix("slotplan: ").trim().trim_suffix(" (see --help)")
}

// Writes blocks.json, which is a file that has chunks of 64 bytes, with a `block_bytes` added.
pub fn write_with_blocks(source: Str, block_bytes: Int) {
  field = "\"block_bytes\": {block_bytes}"
  write_file("blocks.json", add_fields(source, `"chunk_bytes": 64`, field))
}

const rounded_down_plan = """
  Plan accepted.

  Slots   487 us in every 35,000 us (1.4% of the processor)
  Cycle   875,000 us (25 slots)
  Heap    3,997,696 bytes (62,464 chunks)
  Needed  62,336 chunks (18,472 live, and 43,864 allocated in two cycles)
  Tags    499,712 bytes, which the collector keeps beside it

  Task             Period  Live chunks  Chunks per job  Ends within
  torque         4,000 us          116              19     1,087 us
  pitch         10,000 us          404              57     3,587 us
  vibration     50,000 us        4,434             553    17,487 us
  yaw          200,000 us        1,706             108    29,787 us
  telemetry  1,000,000 us       11,812           1,501   178,922 us

        Window  Must leave     Leaves at least
      4,000 us           -    3,513 us (87.8%)
     10,000 us    8,000 us    9,513 us (95.1%)
     50,000 us           -   49,026 us (98.0%)
    200,000 us           -  197,078 us (98.5%)
  1,000,000 us           -  985,877 us (98.5%)

  """

test "--heap is rounded down to whole blocks" with scenarios {
  with_tool(() => {
    write_with_blocks(turbine_json, 65_536)
    for bytes in [3_997_696, 4_000_000, 4_063_231] {
      expect run_command("plan blocks.json --heap {bytes}")
        == CommandResult { stdout: rounded_down_plan }
    }

    // These slots would be accepted with all of the 1,570,000 bytes.
    slots = "--slot 494us --every 2500us"
    by_hand = run_command("plan blocks.json {slots} --heap 1570000")
    expect by_hand.exit_code == 1
    expect by_hand == run_command("plan turbine.json {slots} --heap 1507328")
  })
}

test "--heap is rounded down before its chunks are found to be too many" with scenarios {
  with_tool(() => {
    write_with_blocks(turbine_json, 640)
    command = "plan blocks.json --slot 494us --every 2500us --heap"
    expect run_command("{command} 274877907199").stdout.contains("(4,294,967,290 chunks)")
    expect complaint_about("{command} 274877907200")
      == "--heap has more chunks than a 32-bit reference can name"
  })
}

const rounded_slots_plan = """
  Plan accepted.

  Slots   200 us in every 2,000 us (10.0% of the processor)
  Cycle   104,000 us (52 slots)
  Heap    1,753,088 bytes (27,392 chunks)
  Needed  27,377 chunks (18,472 live, and 8,905 allocated in two cycles)
  Tags    219,136 bytes, which the collector keeps beside it

  Task             Period  Live chunks  Chunks per job  Ends within
  torque         4,000 us          116              19       800 us
  pitch         10,000 us          404              57     3,500 us
  vibration     50,000 us        4,434             553    19,000 us
  yaw          200,000 us        1,706             108    36,000 us
  telemetry  1,000,000 us       11,812           1,501   245,300 us

        Window  Must leave     Leaves at least
      4,000 us           -    3,600 us (90.0%)
     10,000 us    8,000 us    9,000 us (90.0%)
     50,000 us           -   45,000 us (90.0%)
    200,000 us           -  180,000 us (90.0%)
  1,000,000 us           -  900,000 us (90.0%)

  """

test "given slots are kept, and their heap is rounded up to whole blocks" with scenarios {
  with_tool(() => {
    write_with_blocks(turbine_json, 4096)
    expect run_command("plan blocks.json --slot 200us --every 2ms")
      == CommandResult { stdout: rounded_slots_plan }
  })
}

test "given slots get another block if the next one takes too long to sweep" with scenarios {
  with_tool(() => {
    write_with_blocks(turbine_json, 16_384)
    slots = "--slot 300us --every 10ms"
    expect run_command("plan turbine.json {slots}").stdout.contains("Heap    2,461,568 bytes")
    expect refusals_with("{slots} --heap 2473984")
      == ["the heap doesn't cover the live data and two cycles of allocation."]

    found = run_command("plan blocks.json {slots}")
    expect found.exit_code == 0
    expect found == run_command("plan turbine.json {slots} --heap 2490368")

    // No block is added for slots that would be refused anyway.
    strict = replace_once(turbine_json, `"longest_slot_us": 500`, `"longest_slot_us": 299`)
    write_with_blocks(strict, 16_384)
    refused = run_command("plan blocks.json {slots}")
    expect refused.exit_code == 1 and refused.stdout.contains("Heap    2,473,984 bytes")
  })
}

const small_blocks_plan = """
  Plan accepted.

  Slots   494 us in every 2,500 us (19.8% of the processor)
  Cycle   50,000 us (20 slots)
  Heap    1,572,864 bytes (24,576 chunks)
  Needed  24,470 chunks (18,472 live, and 5,998 allocated in two cycles)
  Tags    196,608 bytes, which the collector keeps beside it

  Task             Period  Live chunks  Chunks per job  Ends within
  torque         4,000 us          116              19     1,094 us
  pitch         10,000 us          404              57     4,688 us
  vibration     50,000 us        4,434             553    26,134 us
  yaw          200,000 us        1,706             108    46,086 us
  telemetry  1,000,000 us       11,812           1,501   347,366 us

        Window  Must leave     Leaves at least
      4,000 us           -    3,012 us (75.3%)
     10,000 us    8,000 us    8,024 us (80.2%)
     50,000 us           -   40,120 us (80.2%)
    200,000 us           -  160,480 us (80.2%)
  1,000,000 us           -  802,400 us (80.2%)

  """

const large_blocks_plan = """
  Plan accepted.

  Slots   494 us in every 10,714 us (4.7% of the processor)
  Cycle   224,994 us (21 slots)
  Heap    2,097,152 bytes (32,768 chunks)
  Needed  32,224 chunks (18,472 live, and 13,752 allocated in two cycles)
  Tags    262,144 bytes, which the collector keeps beside it

  Task             Period  Live chunks  Chunks per job  Ends within
  torque         4,000 us          116              19     1,094 us
  pitch         10,000 us          404              57     3,594 us
  vibration     50,000 us        4,434             553    17,988 us
  yaw          200,000 us        1,706             108    34,376 us
  telemetry  1,000,000 us       11,812           1,501   189,192 us

        Window  Must leave     Leaves at least
      4,000 us           -    3,506 us (87.6%)
     10,000 us    8,000 us    9,506 us (95.0%)
     50,000 us           -   47,530 us (95.0%)
    200,000 us           -  190,614 us (95.3%)
  1,000,000 us           -  953,564 us (95.3%)

  """

test "the smallest heap is rounded up to whole blocks, and its slots are chosen for that"
    with scenarios {
  with_tool(() => {
    for (block_bytes, stdout) in [
      (64, turbine_plan),
      (640, turbine_plan),
      (65_536, small_blocks_plan),
      (1_048_576, large_blocks_plan),
    ] {
      write_with_blocks(turbine_json, block_bytes)
      expect run_command("plan blocks.json") == CommandResult { stdout }
    }
  })
}

test "the heap that's offered is a whole number of blocks" with scenarios {
  with_tool(() => {
    write_with_blocks(turbine_json, 65_536)
    refusal = "Plan refused: no slots were found for a heap of that size. "
      + "The smallest that has a plan is 1,572,864 bytes (24,576 chunks).\n"
    for bytes in [0, 65_535, 1_570_000] {
      expect run_command("plan blocks.json --heap {bytes}")
        == CommandResult { exit_code: 1, stdout: refusal }
    }

    expect run_command("plan blocks.json --heap 1572864")
      == CommandResult { stdout: small_blocks_plan }
  })
}

const tight_blocks_run = """
  Plan accepted.

  Slots   95 us in every 500 us (19.0% of the processor)
  Cycle   7,000 us (14 slots)
  Heap    229,376 bytes (3,584 chunks)
  Needed  3,553 chunks (3,001 live, and 552 allocated in two cycles)
  Tags    28,672 bytes, which the collector keeps beside it

  Task     Period  Live chunks  Chunks per job  Ends within
  pitch  2,000 us        3,001              69     1,930 us

    Window  Must leave   Leaves at least
  1,000 us      800 us    810 us (81.0%)
  2,000 us           -  1,620 us (81.0%)

  Run passed: the heap never ran out, and no deadline was missed.

  Workload  heavy
  Ran for   40,000 us (5 whole cycles)
  Peak use  227,392 bytes (3,553 chunks)
  Headroom  1,984 bytes (31 chunks), 0.8% of the heap

  Task   Jobs done  Slowest job
  pitch         20     1,930 us

    Window   Least time left  Beginning at
  1,000 us    810 us (81.0%)          0 us
  2,000 us  1,620 us (81.0%)          0 us

  """

test "a run has the chunks that rounding adds as headroom" with scenarios {
  with_tool(() => {
    write_with_blocks(tight_json, 4096)
    expect run_command("run blocks.json --for 40ms") == CommandResult { stdout: tight_blocks_run }
  })
}

test "the search takes another block if no slots can sweep the next one in time" with scenarios {
  with_tool(() => {
    slow_sweep = replace_once(tight_json, `"sweep_ns": 5,`, `"sweep_ns": 350,`)
    write_file("plain.json", slow_sweep)
    expect run_command("plan plain.json").stdout.contains("Heap    258,304 bytes")
    expect run_command("plan plain.json --heap 262144").exit_code == 1

    write_with_blocks(slow_sweep, 4096)
    found = run_command("run blocks.json")
    expect found.exit_code == 0 and found == run_command("run plain.json --heap 266240")
    expect run_command("plan blocks.json --heap 262144").stdout
      .ends_with("The smallest that has a plan is 266,240 bytes (4,160 chunks).\n")
  })
}

pub fn heap_refusal(smallest: Str, next: Str?) -> CommandResult {
  var stdout = "Plan refused: no slots were found for a heap of that size. "
    + "The smallest that has a plan is {smallest}.\n"
  if next is some(size) {
    stdout += "A larger heap takes longer to sweep, and the next that has a plan is {size}.\n"
  }

  CommandResult { exit_code: 1, stdout }
}
