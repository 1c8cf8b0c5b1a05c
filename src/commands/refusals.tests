// Why a plan is refused, and the heaps that are offered in its place.
import server/scenarios { CommandResult, run_command, write_file }
import ../fixtures { controller_json, replace_once, tight_json, turbine_json }
import ../main { heap_refusal, refusals_with, with_tool, write_controller, write_with_blocks }

test "a refused plan exits with 1, and gives every reason" with scenarios {
  with_tool(() => {
    expect refusals_with("--slot 500us --every 2500us --heap 1566079")
      == ["the heap doesn't cover the live data and two cycles of allocation."]
    expect refusals_with("--slot 520us --every 1400us") == [
      "a slot can't be longer than 500 us.",
      "telemetry may miss its deadline.",
      "a window of 10,000 us may have less than 8,000 us left.",
    ]

    expect refusals_with("--slot 5us --every 1ms")
      == ["a slot needs 5.400 us to switch and take one step."]
    expect refusals_with("--slot 6us --every 24h") == ["a cycle would take more than a year."]
    expect refusals_with("--slot 6us --every 2ms")[0].starts_with("the collector can't keep up")
    expect refusals_with("--heap 0")[0].ends_with("a plan is 1,566,080 bytes (24,470 chunks).")

    write_file("turbine.json", replace_once(turbine_json, `"leave_us": 8000`, `"leave_us": 10000`))
    expect refusals_with("")
      == ["the deadlines, the windows and the longest slot leave no room for a slot."]
  })
}

test "a task that's on time but leaves less than the shortest slot gets no plan" with scenarios {
  with_tool(() => {
    write_file("full.json", replace_once(tight_json, `"run_us": 1550`, `"run_us": 1995`))
    stdout =
      "Plan refused: the deadlines, the windows and the longest slot leave no room for a slot.\n"
    expect run_command("plan full.json") == CommandResult { exit_code: 1, stdout }
  })
}

test "a task that allocates faster than any slots can sweep gets no plan" with scenarios {
  with_tool(() => {
    slow_sweep = replace_once(tight_json, `"sweep_ns": 5,`, `"sweep_ns": 500,`)
    write_file("greedy.json", replace_once(slow_sweep, `"bytes": 4096`, `"bytes": 65536`))
    stdout = "Plan refused: the collector can't keep up with any heap of up to "
      + "4,294,967,295 chunks and a cycle of up to a year.\n"
    expect run_command("plan greedy.json") == CommandResult { exit_code: 1, stdout }
  })
}

const overloaded_refusal = """
  Plan refused: pitch may miss its deadline even with no collector.
  Plan refused: torque may miss its deadline even with no collector.

  """

test "tasks that may be late with no collector are named, unless slots are given" with scenarios {
  with_tool(() => {
    write_controller("overloaded.json")
    for command in ["plan", "plan --heap 100000", "run --force"] {
      expect run_command("{command} overloaded.json")
        == CommandResult { exit_code: 1, stdout: overloaded_refusal }
    }

    by_hand = run_command("plan overloaded.json --slot 100us --every 1000us")
    expect by_hand.exit_code == 1
    expect by_hand.stdout.starts_with("Plan refused: pitch may miss its deadline.\n")
  })
}

test "a heap that's refused though it's larger than the smallest is told the next" with scenarios {
  with_tool(() => {
    write_controller("frames.json")
    smallest = "2,144,384 bytes (33,506 chunks)"
    for command in ["plan --heap 3145728", "plan --heap 3212287", "run --force --heap 3145728"] {
      expect run_command("{command} frames.json")
        == heap_refusal(smallest, "3,212,288 bytes (50,192 chunks)")
    }

    expect run_command("plan frames.json --heap 3212288").exit_code == 0
    expect run_command("plan frames.json --heap 2144383") == heap_refusal(smallest, none)

    write_with_blocks(controller_json("frames.json"), 65_536)
    in_blocks = "2,162,688 bytes (33,792 chunks)"
    expect run_command("plan blocks.json --heap 2400000")
      == heap_refusal(in_blocks, "3,276,800 bytes (51,200 chunks)")
    expect run_command("plan blocks.json --heap 3276800").exit_code == 0

    // This is more than the smallest without blocks, until it's rounded down.
    expect run_command("plan blocks.json --heap 2162687") == heap_refusal(in_blocks, none)
  })
}

test "no next heap is named if every larger one takes over a year to sweep" with scenarios {
  with_tool(() => {
    write_controller("watchdog.json")
    expect run_command("plan watchdog.json --heap 256000000000")
      == heap_refusal("4,800 bytes (75 chunks)", none)
  })
}
