// The files that tests read, and a safe way to vary them.
pub const turbine_json: Str = embed "../examples/turbine.json"
pub const tight_json: Str = embed "../examples/tight.json"
pub const timed_json: Str = embed "../examples/timed.json"

const controllers = embed "../test/controllers/"
const reports = embed "../test/reports/"

fn text_of(name: Str, folder: [(Str, [u8])]) -> Text {
  (_, bytes) = folder.first_where(file => file.0 == name) else panic("there's a file called {name}")
  bytes.utf8() else panic("it's text")
}

pub fn controller_json(name: Str) -> Text { text_of(name, controllers) }

// The text that a command should print.
pub fn saved_report(name: Str) -> Text { text_of("{name}.txt", reports) }

// A run prints its plan first.
pub fn plan_and_run(plan: Str, run: Str) -> Text { "{saved_report(plan)}\n{saved_report(run)}" }

// If the piece were missing, a plain `replace` would leave the test to check the wrong file.
pub fn replace_once(source: Str, piece: Str, replacement: Str) -> Text {
  expect source.count(piece) == 1
  source.replace(piece, replacement)
}

// Adds fields to the object that has this text, just after it.
pub fn add_fields(source: Str, after: Str, fields: Str) -> Text {
  replace_once(source, "{after},", "{after}, {fields},")
}

// This is for a file that has chunks of 64 bytes.
pub fn with_block_bytes(source: Str, value: Str) -> Text {
  add_fields(source, `"chunk_bytes": 64`, "\"block_bytes\": {value}")
}
