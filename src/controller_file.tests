import ./fixtures { add_fields, replace_once, turbine_json, with_block_bytes }

// The example, with more fields for some of its tasks.
fn turbine_with(extras: [(Str, Str)]) -> Text {
  var source: Text = turbine_json
  for (name, fields) in extras { source = add_fields(source, "\"{name}\"", fields) }
  source
}

fn task_order(source: Str) -> Text { parse(source).tasks.map(task => task.name).join(" ") }

fn error_in(source: Str) -> Text? {
  _ = parse(source) catch e { return "{e.path}: {e.reason}" }
  none
}

test "tasks are put in order of priority, with their times in nanoseconds" {
  parsed = parse(turbine_json)
  expect parsed.layout.chunk_bytes() == 64 and parsed.block_chunks == 1
  expect parsed.collector == Collector {
    steps: StepCosts { mark: 400, sweep: 60 },
    switch_time: 5000,
    longest_slot: 500_000,
  }

  expect parsed.tasks.map(task => task.name).join(" ") == "torque pitch vibration yaw telemetry"
  expect parsed.tasks[1] == Task {
    name: "pitch",
    period: 10_000_000,
    deadline: 10_000_000,
    running_time: 2_500_000,
    allocation: Budget { bytes: 2048, arrays: 12 },
    live: Budget { bytes: 16_384, arrays: 64 },
  }
}

test "of two tasks with one period, the first listed has priority" {
  parsed = parse(replace_once(turbine_json, `"period_us": 4000`, `"period_us": 10000`))
  expect parsed.tasks[0].name == "pitch" and parsed.tasks[1].name == "torque"
}

test "a shorter deadline has priority, and then the task that's listed first" {
  expect task_order(turbine_with([("yaw", `"deadline_us": 3999`)]))
    == "yaw torque pitch vibration telemetry"
  expect task_order(turbine_with([
    ("yaw", `"deadline_us": 4000`),
    ("pitch", `"deadline_us": 4000`),
  ])) == "pitch torque yaw vibration telemetry"
}

const priorities_given = [
  ("pitch", `"priority": 7`),
  ("torque", `"priority": 1000000`),
  ("vibration", `"priority": 30`),
  ("yaw", `"priority": 1`),
  ("telemetry", `"priority": 8`),
]

test "priorities that are given decide the order, whatever the deadlines are" {
  expect task_order(turbine_with(priorities_given)) == "yaw pitch telemetry vibration torque"
}

test "no two tasks have the same priority" {
  source = replace_once(turbine_with(priorities_given), `"priority": 8`, `"priority": 1000000`)
  expect error_in(source) == ": two tasks have the same priority"
}

test "each length of window appears once, with its strictest demand" {
  more = `"windows": [{ "length_us": 10000, "leave_us": 10 }, { "length_us": 1 }, `
  windows = parse(replace_once(turbine_json, `"windows": [`, more)).windows
  expect windows.map(window => (window.length / 1000, window.reserved / 1000))
    == [(1, 0), (4000, 0), (10_000, 8000), (50_000, 0), (200_000, 0), (1_000_000, 0)]
}

test "a mistake in the file is told by its place and its reason" {
  (piece, replacement, message) = each(
    (
      `"chunk_bytes": 64`,
      `"chunk_bytes": 66`,
      "chunk_bytes: must be a multiple of 4 from 16 to 65536",
    ),
    (`"period_us": 4000`, `"period_us": 0`, "tasks[1].period_us: must be 1 to 31536000000000"),
    (`"bytes": 512`, `"bytes": -1`, "tasks[1].allocates.bytes: must be 0 to 4294967295"),
    (
      `"arrays": 6 `,
      `"arrays": 0`,
      "tasks[1].allocates: has bytes, so it needs at least one array",
    ),
    (`"leave_us": 8000`, `"leave_us": 10001`, "windows[0]: can't leave more than its length"),
    (
      `"leave_us"`,
      `"leaves_us"`,
      "windows[0].leaves_us: line 4: leaves_us isn't allowed here. Did you mean leave_us?",
    ),
    (`"run_us": 600,`, "", "tasks[1].run_us: is needed"),
    (`"yaw"`, `"pitch"`, ": two tasks have the same name"),
    (`"yaw"`, `"y\naw"`, "tasks[3].name: must be a line of text that isn't blank"),
  )

  expect error_in(replace_once(turbine_json, piece, replacement)) == message
}

// Pitch runs for 2,500 us in every 10,000.
test "a task's timing can reach its limits" {
  field = each(
    `"deadline_us": 1`,
    `"deadline_us": 10000`,
    `"jitter_us": 0`,
    `"jitter_us": 9999`,
    `"lock_us": 0`,
    `"lock_us": 2500`,
  )

  expect error_in(turbine_with([("pitch", field)])) is none
}

test "a task's timing and priority can't pass their limits" {
  (field, message) = each(
    (`"deadline_us": 0`, "tasks[0].deadline_us: must be 1 to 31536000000000"),
    (`"deadline_us": 10001`, "tasks[0]: deadline_us can't be longer than period_us"),
    (`"deadline_us": null`, "tasks[0].deadline_us: is null"),
    (`"jitter_us": -1`, "tasks[0].jitter_us: must be 0 to 31536000000000"),
    (`"jitter_us": 10000`, "tasks[0]: jitter_us must be less than the deadline"),
    (`"lock_us": -1`, "tasks[0].lock_us: must be 0 to 31536000000000"),
    (`"lock_us": 2501`, "tasks[0]: lock_us can't be longer than run_us"),
    (`"priority": 0`, "tasks[0].priority: must be 1 to 1000000"),
    (`"priority": 1000001`, "tasks[0].priority: must be 1 to 1000000"),
    (`"priority": null`, "tasks[0].priority: is null"),
    (`"priority": 1`, ": either every task has a priority or none does"),
  )

  expect error_in(turbine_with([("pitch", field)])) == message
}

test "a block is a whole number of chunks, from one chunk to 1,073,741,824 bytes" {
  (bytes, chunks) = each((64, 1), (640, 10), (1_073_741_824, 16_777_216))
  expect parse(with_block_bytes(turbine_json, "{bytes}")).block_chunks == chunks
}

test "any other block is a mistake" {
  (value, message) = each(
    ("1073741888", "block_bytes: must be 1 to 1073741824"),
    ("0", "block_bytes: must be 1 to 1073741824"),
    ("-64", "block_bytes: must be 1 to 1073741824"),
    ("32", ": block_bytes must be a multiple of chunk_bytes"),
    ("96", ": block_bytes must be a multiple of chunk_bytes"),
    ("null", "block_bytes: is null"),
  )

  expect error_in(with_block_bytes(turbine_json, value)) == message
}
