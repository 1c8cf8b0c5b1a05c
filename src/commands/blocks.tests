// Heaps that have to be a whole number of blocks.
import server/scenarios { CommandResult, run_command, write_file }
import ../fixtures { replace_once, saved_report, tight_json, turbine_json }
import ../main { complaint_about, heap_refusal, refusals_with, with_tool, write_with_blocks }

test "the smallest heap is rounded up to whole blocks, and its slots are chosen for that"
    with scenarios {
  with_tool(() => {
    for (block_bytes, stdout) in [
      (64, saved_report("turbine_plan")),
      (640, saved_report("turbine_plan")),
      (65_536, saved_report("small_blocks_plan")),
      (1_048_576, saved_report("large_blocks_plan")),
    ] {
      write_with_blocks(turbine_json, block_bytes)
      expect run_command("plan blocks.json") == CommandResult { stdout }
    }
  })
}

test "the search takes another block if no slots can sweep the next one in time" with scenarios {
  with_tool(() => {
    slow_sweep = replace_once(tight_json, `"sweep_ns": 5,`, `"sweep_ns": 350,`)
    write_file("plain.json", slow_sweep)
    expect run_command("plan plain.json").stdout.contains("Heap    258,304 bytes")
    expect run_command("plan plain.json --heap 262144").exit_code == 1

    write_with_blocks(slow_sweep, 4096)
    expect run_command("plan blocks.json")
      == CommandResult { stdout: saved_report("slow_sweep_plan") }
    found = run_command("run blocks.json")
    expect found.exit_code == 0 and found == run_command("run plain.json --heap 266240")
    expect run_command("plan blocks.json --heap 262144").stdout
      .ends_with("The smallest that has a plan is 266,240 bytes (4,160 chunks).\n")
  })
}

test "given slots are kept, and their heap is rounded up to whole blocks" with scenarios {
  with_tool(() => {
    write_with_blocks(turbine_json, 4096)
    expect run_command("plan blocks.json --slot 200us --every 2ms")
      == CommandResult { stdout: saved_report("rounded_slots_plan") }
  })
}

test "given slots get another block if the next one takes too long to sweep" with scenarios {
  with_tool(() => {
    write_with_blocks(turbine_json, 16_384)
    slots = "--slot 300us --every 10ms"
    expect run_command("plan turbine.json {slots}").stdout.contains("Heap    2,461,568 bytes")
    expect refusals_with("{slots} --heap 2473984")
      == ["the heap doesn't cover the live data and two cycles of allocation."]

    found = run_command("plan blocks.json {slots}")
    expect found == CommandResult { stdout: saved_report("further_block_plan") }
    expect found == run_command("plan turbine.json {slots} --heap 2490368")

    // No block is added for slots that would be refused anyway.
    strict = replace_once(turbine_json, `"longest_slot_us": 500`, `"longest_slot_us": 299`)
    write_with_blocks(strict, 16_384)
    refused = run_command("plan blocks.json {slots}")
    expect refused.exit_code == 1 and refused.stdout.contains("Heap    2,473,984 bytes")

    write_with_blocks(replace_once(strict, `"leave_us": 8000`, `"leave_us": 9750`), 16_384)
    expect run_command("plan blocks.json {slots}")
      == CommandResult { exit_code: 1, stdout: saved_report("next_block_refusal") }
  })
}

test "--heap is rounded down to whole blocks" with scenarios {
  with_tool(() => {
    write_with_blocks(turbine_json, 65_536)
    for bytes in [3_997_696, 4_000_000, 4_063_231] {
      expect run_command("plan blocks.json --heap {bytes}")
        == CommandResult { stdout: saved_report("rounded_down_plan") }
    }

    // These slots would be accepted with all of the 1,570,000 bytes.
    slots = "--slot 494us --every 2500us"
    by_hand = run_command("plan blocks.json {slots} --heap 1570000")
    expect by_hand.exit_code == 1
    expect by_hand == run_command("plan turbine.json {slots} --heap 1507328")
  })
}

test "--heap is rounded down before its chunks are found to be too many" with scenarios {
  with_tool(() => {
    write_with_blocks(turbine_json, 640)
    command = "plan blocks.json --slot 494us --every 2500us --heap"
    expect run_command("{command} 274877907199").stdout.contains("(4,294,967,290 chunks)")
    expect complaint_about("{command} 274877907200")
      == "--heap has more chunks than a 32-bit reference can name"
  })
}

test "the heap that's offered is a whole number of blocks" with scenarios {
  with_tool(() => {
    write_with_blocks(turbine_json, 65_536)
    for bytes in [0, 65_535, 1_570_000] {
      expect run_command("plan blocks.json --heap {bytes}")
        == heap_refusal("1,572,864 bytes (24,576 chunks)", none)
    }

    expect run_command("plan blocks.json --heap 1572864")
      == CommandResult { stdout: saved_report("small_blocks_plan") }
  })
}

test "a run has the chunks that rounding adds as headroom" with scenarios {
  with_tool(() => {
    write_with_blocks(tight_json, 4096)
    expect run_command("run blocks.json --for 40ms")
      == CommandResult { stdout: saved_report("tight_blocks_run") }
  })
}
