// Plans and runs of tasks that have deadlines, priorities, jitter or locks.
import server/scenarios { CommandResult, run_command, write_file }
import ../fixtures { add_fields, plan_and_run, saved_report, timed_json, turbine_json }
import ../main { with_tool, write_controller }

test "deadlines order the tasks, and get a column and windows" with scenarios {
  with_tool(() => {
    write_controller("ties.json")
    expect run_command("plan ties.json --heap 100000")
      == CommandResult { stdout: saved_report("ties_plan") }
  })
}

test "a deadline that's the whole period changes nothing" with scenarios {
  with_tool(() => {
    write_file("turbine.json", add_fields(turbine_json, `"pitch"`, `"deadline_us": 10000`))
    expect run_command("plan turbine.json")
      == CommandResult { stdout: saved_report("turbine_plan") }
  })
}

test "the pitch command gets out within 4,500 us, despite jitter and a lock" with scenarios {
  with_tool(() => {
    write_file("timed.json", timed_json)
    expect run_command("plan timed.json") == CommandResult { stdout: saved_report("timed_plan") }
  })
}

test "a heavy run has late releases and locks, and a steady one has neither" with scenarios {
  with_tool(() => {
    write_controller("nacelle.json")
    command = "run nacelle.json --slot 100us --every 1000us --for 20000us"
    expect run_command(command)
      == CommandResult { stdout: plan_and_run("nacelle_plan", "nacelle_heavy_run") }
    expect run_command("{command} --workload steady")
      == CommandResult { stdout: plan_and_run("nacelle_plan", "nacelle_steady_run") }
  })
}

test "a varied run draws its late releases and locks from its seed" with scenarios {
  with_tool(() => {
    write_file("timed.json", timed_json)
    expect run_command("run timed.json --for 2s --workload varied --seed 7")
      == CommandResult { stdout: plan_and_run("timed_plan", "timed_varied_run") }
  })
}

test "a lower task's lock can make a late job miss its deadline" with scenarios {
  with_tool(() => {
    write_controller("locked.json")
    expect run_command("run locked.json --slot 100us --every 1000us --for 20000us --force")
      == CommandResult { exit_code: 1, stdout: saved_report("locked_run") }
  })
}
