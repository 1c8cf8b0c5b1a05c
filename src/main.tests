// Helpers for the tests in commands/, which run the real main on a simulated machine.
import server/scenarios { CommandResult, run_command, write_file }
import ./fixtures { controller_json, turbine_json, with_block_bytes }

// The machine begins with the example turbine.json.
pub fn with_tool(scene: fn()) {
  scenarios.run(main, autostart: false, files: [("turbine.json", turbine_json)], scene)
}

// Puts a file from test/controllers on the simulated machine.
pub fn write_controller(name: Str) { write_file(name, controller_json(name)) }

pub fn refusals_with(options: Str) -> List<Text> {
  outcome = run_command("plan turbine.json {options}")
  expect outcome.exit_code == 1 and outcome.stderr == "" and not outcome.stdout.contains("accepted")
  outcome.stdout.lines()
    .filter_map(line => line.strip_prefix("Plan refused: ").map(text => "{text}"))
}

pub fn complaint_about(arguments: Str) -> Text {
  outcome = run_command(arguments)
  expect outcome.exit_code == 2 and outcome.stdout == ""
  outcome.stderr.trim_prefix("slotplan: ").trim().trim_suffix(" (see --help)")
}

// Writes blocks.json, which is a file that has chunks of 64 bytes, with a `block_bytes` added.
pub fn write_with_blocks(source: Str, block_bytes: Int) {
  write_file("blocks.json", with_block_bytes(source, "{block_bytes}"))
}

pub fn heap_refusal(smallest: Str, next: Str?) -> CommandResult {
  var stdout = "Plan refused: no slots were found for a heap of that size. "
    + "The smallest that has a plan is {smallest}.\n"
  if next is some(size) {
    stdout += "A larger heap takes longer to sweep, and the next that has a plan is {size}.\n"
  }

  CommandResult { exit_code: 1, stdout }
}
