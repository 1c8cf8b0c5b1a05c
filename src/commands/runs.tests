// What a run prints if nothing fails.
import server/scenarios { CommandResult, run_command, write_file }
import ../fixtures { controller_json, plan_and_run, replace_once, saved_report, tight_json }
import ../main { with_tool }

test "a run reports its headroom and its worst windows after the plan" with scenarios {
  with_tool(() => {
    expect run_command("run turbine.json --for 100ms")
      == CommandResult { stdout: plan_and_run("turbine_plan", "turbine_run") }
  })
}

test "a run of fewer than two whole cycles is too short to pass" with scenarios {
  with_tool(() => {
    write_file("tight.json", tight_json)
    expect run_command("run tight.json --for 12ms")
      == CommandResult { stdout: saved_report("short_run") }

    instant = run_command("run turbine.json --for 1us")
    expect instant.exit_code == 0 and instant.stdout.contains("\nRun too short: ")
  })
}

test "a heavy job's buffer has to be marked, even if its task has no live data" with scenarios {
  with_tool(() => {
    slower = replace_once(controller_json("spectrum.json"), `"run_us": 1000`, `"run_us": 1200`)
    stateless = replace_once(slower, `"bytes": 1024, "arrays": 1`, `"bytes": 0, "arrays": 0`)
    write_file("stateless.json", stateless)
    expect run_command("run stateless.json --slot 100us --every 500us --for 5000us")
      == CommandResult { stdout: saved_report("stateless_run") }
  })
}

test "a seed repeats a varied run" with scenarios {
  with_tool(() => {
    command = "run turbine.json --for 20ms --workload varied --seed"
    first = run_command("{command} 7")
    expect first.exit_code == 0 and first.stdout.contains("Workload  varied, seed 7\n")
    expect run_command("{command} 7") == first
    expect replace_once(run_command("{command} 8").stdout, "seed 8", "seed 7") != first.stdout
  })
}

test "a varied run draws nothing for tasks that have no jitter and no lock" with scenarios {
  with_tool(() => {
    expect run_command("run turbine.json --for 100ms --workload varied --seed 7")
      == CommandResult { stdout: plan_and_run("turbine_plan", "varied_run") }
  })
}
