import ./samples
import ./simulation
import ./tick_model { TickRun }
import ./workload { Style }

type Ticks = Int where 1 <= it <= 1000

// The whole numbers in a line, with its times in nanoseconds and without its percentages.
fn numbers_in(line: Str) -> List<Int> {
  words = line.replace(",", "").replace("(", "").words().map(word => "{word}")
  var numbers = List<Int>()
  for at, word in words {
    (digits, fraction) = word.cut('.')
    whole = digits.to_int() else continue
    if words.get(at + 1) == "us" {
      numbers.push(whole * 1000 + ((fraction else "0").to_int() else panic("it's a time")))
    } else if fraction is none {
      numbers.push(whole)
    }
  }

  numbers
}

fn numbers_after(label: Str, lines: [Str]) -> List<Int> {
  numbers_in(lines.first_where(line => line.starts_with(label)) else panic("it has {label}"))
}

test "the headroom and the windows that are printed are what a tick-by-tick model counts" (
  seed: u32,
  style: Style,
  duration: Ticks,
) {
  chosen = samples.tiny_plan(seed)
  settings = Settings { duration, style, seed }
  model = TickRun(chosen, settings)
  text = describe_run(chosen, settings, simulation.run(chosen, settings))
  lines = text.lines()

  chunk_bytes = 4 * chosen.controller.layout.chunk_words
  peak = chosen.heap_chunks - model.fewest_free
  expect lines[0].starts_with("Run passed") == (model.failure is none and model.cycles >= 2)
  expect lines[0].starts_with("Run too short") == (model.failure is none and model.cycles < 2)
  expect numbers_after("Ran for", lines) == [model.is_paused.size, model.cycles]
  expect numbers_after("Peak use", lines) == [peak * chunk_bytes, peak]
  expect numbers_after("Headroom", lines) == [model.fewest_free * chunk_bytes, model.fewest_free]

  windows = chosen.controller.windows
  for at, row in lines.last_items(windows.size) {
    left = model.time_left(windows[at].length)
    match numbers_in(row) {
      [length] => expect length == windows[at].length and left == [] and row.contains("longer than")
      [length, least, start] =>
        expect length == windows[at].length and least == left.min() and least == left.get(start)
      else => panic("a window's row has one number or three")
    }
  }
}

// The percentage in a line, in tenths.
fn tenths_in(line: Str) -> Int {
  word = line.words().first_where(word => word.contains("%")) else panic("it has a percentage")
  word.trim_chars(ascii_set("()%")).replace(".", "").to_int() else panic("it's a number")
}

fn expect_rounded_down(line: Str, part: Int, whole: Int) {
  expect tenths_in(line) * whole <= 1000 * part < (tenths_in(line) + 1) * whole
}

test "no percentage flatters a plan or its run, or is off by as much as a tenth" (seed: u32) {
  chosen = samples.tiny_plan(seed)
  slots = chosen.slots
  settings = Settings { duration: 1000, style: :steady, seed }
  outcome = simulation.run(chosen, settings)
  text = describe_plan(chosen) + describe_run(chosen, settings, outcome)
  for line in text.lines().filter(line => line.contains("%")) {
    if line.starts_with("Slots") {
      share = tenths_in(line)
      expect (share - 1) * slots.period < 1000 * slots.length <= share * slots.period
    } else if line.starts_with("Headroom") {
      expect_rounded_down(line, outcome.fewest_free, chosen.heap_chunks)
    } else {
      numbers = numbers_in(line)  // A window's row has its length, and then the time that's left.
      expect_rounded_down(line, numbers[1], numbers[0])
    }
  }
}
