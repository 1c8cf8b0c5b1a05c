// Runs of refused plans, and the instant at which they fail.
import server/scenarios { CommandResult, run_command }
import ../fixtures { plan_and_run, saved_report }
import ../main { with_tool, write_controller }

test "a refused plan is run only by force, and still exits with 1" with scenarios {
  with_tool(() => {
    options = "turbine.json --slot 500us --every 2500us --heap"
    expect run_command("run {options} 0") == run_command("plan {options} 0")

    starved = run_command("run {options} 0 --force")
    expect starved.exit_code == 1
    expect starved.stdout.contains("Run failed: the heap had no room for an array of torque.\n")

    brief = run_command("run {options} 1500000 --force --for 10ms")
    expect brief.exit_code == 1 and brief.stdout.contains("Run too short")

    lucky = run_command("run {options} 1500000 --force --for 100ms")
    expect lucky.exit_code == 1 and lucky.stdout.contains("Run passed")

    late = run_command("run turbine.json --slot 5ms --every 5ms --force")
    expect late.exit_code == 1 and late.stdout.contains("Run failed: torque missed its deadline.\n")
  })
}

test "a job that allocates evenly fails when the array that has no room is due" with scenarios {
  with_tool(() => {
    write_controller("logger.json")
    options = "--slot 700us --every 1000000us --heap 1280"
    expect run_command("run logger.json {options} --for 2000000us --workload steady --force")
      == CommandResult { exit_code: 1, stdout: plan_and_run("logger_plan", "logger_run") }
  })
}

test "a job that allocates at its start fails as it gets the processor" with scenarios {
  with_tool(() => {
    write_controller("spectrum.json")
    options = "--slot 100us --every 2000us --heap 100000 --for 10000us --force"
    expect run_command("run spectrum.json {options}")
      == CommandResult { exit_code: 1, stdout: saved_report("exhausted_run") }
  })
}

test "a deadline that's missed during a pause ends the run there" with scenarios {
  with_tool(() => {
    write_controller("two_tasks.json")
    expect run_command("run two_tasks.json --slot 5000us --every 10000us --for 20000us --force")
      == CommandResult { exit_code: 1, stdout: saved_report("late_run") }
  })
}
