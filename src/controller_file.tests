import ./fixtures { add_fields, replace_once, turbine_json }

test "tasks are put in order of priority, with their times in nanoseconds" {
  parsed = parse(turbine_json)
  expect parsed.layout.chunk_bytes() == 64 and parsed.block_chunks == 1
  expect parsed.collector == Collector {
    steps: StepCosts { mark: 400, sweep: 60 },
    switch_time: 5000,
    longest_slot: 500_000,
  }

  expect parsed.tasks.map(task => task.name).join(" ") == "torque pitch vibration yaw telemetry"
  expect parsed.tasks[1] == Task {
    name: "pitch",
    period: 10_000_000,
    deadline: 10_000_000,
    running_time: 2_500_000,
    allocation: Budget { bytes: 2048, arrays: 12 },
    live: Budget { bytes: 16_384, arrays: 64 },
  }
}

test "of two tasks with one period, the first listed has priority" {
  parsed = parse(replace_once(turbine_json, `"period_us": 4000`, `"period_us": 10000`))
  expect parsed.tasks[0].name == "pitch" and parsed.tasks[1].name == "torque"
}

// The example, with more fields for some of its tasks.
fn turbine_with(extras: [(Str, Str)]) -> Text {
  var source: Text = turbine_json
  for (name, fields) in extras { source = add_fields(source, "\"{name}\"", fields) }
  source
}

fn order_with(extras: [(Str, Str)]) -> Text {
  parse(turbine_with(extras)).tasks.map(task => task.name).join(" ")
}

test "a shorter deadline has priority, and then the task that's listed first" {
  expect order_with([("yaw", `"deadline_us": 3999`)]) == "yaw torque pitch vibration telemetry"
  expect order_with([("yaw", `"deadline_us": 4000`), ("pitch", `"deadline_us": 4000`)])
    == "pitch torque yaw vibration telemetry"
}

// The example, with a priority for each of its tasks, in the order that they're listed.
fn with_priorities(numbers: [Int]) -> Text {
  var source: Text = turbine_json
  for at, name in ["pitch", "torque", "vibration", "yaw", "telemetry"] {
    source = add_fields(source, "\"{name}\"", "\"priority\": {numbers[at]}")
  }

  source
}

test "priorities that are given decide the order, whatever the deadlines are" {
  expect parse(with_priorities([7, 1_000_000, 30, 1, 8])).tasks.map(task => task.name).join(" ")
    == "yaw pitch telemetry vibration torque"
}

test "no two tasks have the same priority" {
  expect parse(with_priorities([1, 2, 3, 4, 2])) fails json.Error(e)
    and "{e.reason}" == "two tasks have the same priority"
}

test "each length of window appears once, with its strictest demand" {
  more = `"windows": [{ "length_us": 10000, "leave_us": 10 }, { "length_us": 1 }, `
  windows = parse(replace_once(turbine_json, `"windows": [`, more)).windows
  expect windows.map(window => (window.length / 1000, window.reserved / 1000))
    == [(1, 0), (4000, 0), (10_000, 8000), (50_000, 0), (200_000, 0), (1_000_000, 0)]
}

// The message for the example with one piece of it replaced.
fn error_with(piece: Str, replacement: Str) -> Text {
  _ = parse(replace_once(turbine_json, piece, replacement)) catch e {
    return "{e.path}: {e.reason}"
  }

  "none"
}

test error_with {
  `"chunk_bytes": 64`, `"chunk_bytes": 66` => "chunk_bytes: must be a multiple of 4 from 16 to 65536"
  `"period_us": 4000`, `"period_us": 0`    => "tasks[1].period_us: must be 1 to 31536000000000"
  `"bytes": 512`, `"bytes": -1`            => "tasks[1].allocates.bytes: must be 0 to 4294967295"
  `"arrays": 6 `, `"arrays": 0`            => "tasks[1].allocates: has bytes, so it needs at least one array"
  `"leave_us": 8000`, `"leave_us": 10001`  => "windows[0]: can't leave more than its length"
  `"leave_us"`, `"leaves_us"`              => "windows[0].leaves_us: line 4: leaves_us isn't allowed here. Did you mean leave_us?"
  `"run_us": 600,`, ""                     => "tasks[1].run_us: is needed"
  `"yaw"`, `"pitch"`                       => ": two tasks have the same name"
  `"yaw"`, `"y\naw"`                       => "tasks[3].name: must be a line of text that isn't blank"
}

// The message for the example with more fields for pitch, which runs for 2,500 us in every 10,000.
fn pitch_error(fields: Str) -> Text {
  _ = parse(turbine_with([("pitch", fields)])) catch e { return "{e.path}: {e.reason}" }
  "none"
}

test pitch_error {
  `"deadline_us": 1`     => "none"
  `"deadline_us": 10000` => "none"
  `"deadline_us": 0`     => "tasks[0].deadline_us: must be 1 to 31536000000000"
  `"deadline_us": 10001` => "tasks[0]: deadline_us can't be longer than period_us"
  `"deadline_us": null`  => "tasks[0].deadline_us: is null"
  `"jitter_us": 0`       => "none"
  `"jitter_us": 9999`    => "none"
  `"jitter_us": -1`      => "tasks[0].jitter_us: must be 0 to 31536000000000"
  `"jitter_us": 10000`   => "tasks[0]: jitter_us must be less than the deadline"
  `"lock_us": 0`         => "none"
  `"lock_us": 2500`      => "none"
  `"lock_us": -1`        => "tasks[0].lock_us: must be 0 to 31536000000000"
  `"lock_us": 2501`      => "tasks[0]: lock_us can't be longer than run_us"
  `"priority": 0`        => "tasks[0].priority: must be 1 to 1000000"
  `"priority": 1000001`  => "tasks[0].priority: must be 1 to 1000000"
  `"priority": null`     => "tasks[0].priority: is null"
  `"priority": 1`        => ": either every task has a priority or none does"
}

// The chunks in a block, or else the message, if the example has this `block_bytes`.
fn read_block(value: Str) -> Text {
  source = add_fields(turbine_json, `"chunk_bytes": 64`, "\"block_bytes\": {value}")
  parsed = parse(source) catch e { return "{e.path}: {e.reason}" }
  "{parsed.block_chunks}"
}

test read_block {
  "64"         => "1"
  "640"        => "10"
  "1073741824" => "16777216"
  "1073741888" => "block_bytes: must be 1 to 1073741824"
  "0"          => "block_bytes: must be 1 to 1073741824"
  "-64"        => "block_bytes: must be 1 to 1073741824"
  "32"         => ": block_bytes must be a multiple of chunk_bytes"
  "96"         => ": block_bytes must be a multiple of chunk_bytes"
  "null"       => "block_bytes: is null"
}
