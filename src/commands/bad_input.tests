// Files and options that the command rejects.
import server/scenarios { write_file }
import ../fixtures { replace_once, turbine_json }
import ../main { complaint_about, with_tool, write_controller, write_with_blocks }

test "bad input exits with 2" with scenarios {
  with_tool(() => {
    write_file("bad.json", replace_once(turbine_json, "2500", "0"))
    expect complaint_about("plan bad.json")
      == `bad.json: "tasks[0].run_us": must be 1 to 31536000000000`
    expect complaint_about("plan missing") == `"missing": no such file or folder`
    expect complaint_about("plan turbine.json --slot 1ms") == "--slot and --every go together"
    expect complaint_about("plan turbine.json --slot 2ms --every 1ms")
      == "--slot can't be longer than --every"
    expect complaint_about("plan turbine.json --slot 0s --every 1ms")
      == "--slot: must be from 1us to a year"
    expect complaint_about("plan turbine.json --heap 274877906944")
      == "--heap has more chunks than a 32-bit reference can name"
  })
}

test "a priority for only some of the tasks is bad input" with scenarios {
  with_tool(() => {
    write_controller("some_priorities.json")
    expect complaint_about("plan some_priorities.json")
      == "some_priorities.json: either every task has a priority or none does"
  })
}

test "jitter that reaches the deadline is bad input" with scenarios {
  with_tool(() => {
    write_controller("too_much_jitter.json")
    expect complaint_about("plan too_much_jitter.json")
      == `too_much_jitter.json: "tasks[0]": jitter_us must be less than the deadline`
  })
}

test "a block that isn't a whole number of chunks is bad input" with scenarios {
  with_tool(() => {
    write_with_blocks(turbine_json, 1000)
    expect complaint_about("plan blocks.json")
      == "blocks.json: block_bytes must be a multiple of chunk_bytes"
  })
}
