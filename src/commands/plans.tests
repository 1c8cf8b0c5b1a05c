// What `plan` prints for the slots and the heap.
import server/scenarios { CommandResult, run_command }
import ../fixtures { controller_json, replace_once, saved_report }
import ../main { heap_refusal, with_tool, write_controller, write_with_blocks }

test "it plans the example, and accepts the same plan when that's given by hand" with scenarios {
  with_tool(() => {
    for options in [
      "",
      "--slot 494us --every 2500us",
      "--slot 494us --every 2500us --heap 1566143",
    ] {
      expect run_command("plan turbine.json {options}")
        == CommandResult { stdout: saved_report("turbine_plan") }
    }
  })
}

test "slots that take 0.07% of the processor are said to take 0.1%" with scenarios {
  with_tool(() => {
    write_controller("logger.json")
    expect run_command("plan logger.json --slot 700us --every 1000000us --heap 1280")
      == CommandResult { exit_code: 1, stdout: saved_report("logger_plan") }
  })
}

test "a cycle has time to mark a job's buffer that's far larger than the live data" with scenarios {
  with_tool(() => {
    write_controller("spectrum.json")
    expect run_command("plan spectrum.json --slot 100us --every 500us --heap 141056")
      == CommandResult { exit_code: 1, stdout: saved_report("spectrum_refusal") }
    expect run_command("plan spectrum.json")
      == CommandResult { stdout: saved_report("spectrum_plan") }
  })
}

test "the smallest heap is found even if it takes a slot of about 10 ms" with scenarios {
  with_tool(() => {
    write_controller("camera.json")
    for options in ["", "--heap 16196160"] {
      expect run_command("plan camera.json {options}")
        == CommandResult { stdout: saved_report("camera_plan") }
    }

    expect run_command("plan camera.json --heap 16196096")
      == heap_refusal("16,196,160 bytes (253,065 chunks)", none)
  })
}

test "tasks that keep and allocate nothing are told that they need no heap" with scenarios {
  with_tool(() => {
    empty = replace_once(
      controller_json("watchdog.json"),
      `"bytes": 4096, "arrays": 4`,
      `"bytes": 0, "arrays": 0`,
    )
    for block_bytes in [64, 65_536] {
      write_with_blocks(empty, block_bytes)
      expect run_command("plan blocks.json --slot 100us --every 20ms --heap 0").exit_code == 0

      found = run_command("run blocks.json --for 100ms")
      expect found.exit_code == 0 and found.stdout.contains("Heap    0 bytes (0 chunks)\n")
      expect found == run_command("run blocks.json --for 100ms --heap 0")
      expect run_command("plan blocks.json --heap 256000000000")
        == heap_refusal("0 bytes (0 chunks)", none)
    }
  })
}

test "tasks that need no heap get 0 bytes from the search, and a block with given slots"
    with scenarios {
  with_tool(() => {
    write_controller("empty.json")
    expect run_command("plan empty.json") == CommandResult { stdout: saved_report("empty_plan") }
    expect run_command("plan empty.json --slot 100us --every 20ms")
      == CommandResult { stdout: saved_report("empty_slots_plan") }
  })
}
