// The text that the commands print.
import unicode
import ./controller { Controller, nanos_per_micro }
import ./plan { NoPlan, Plan, Refusal, Unworkable }
import ./simulation { Outcome, Settings }
import ./tags { max_chunks, tag_bytes }

pub fn describe_plan(shown: Plan) -> Text {
  refusals = shown.refusals().map(refusal => refused(explain(shown, refusal)))
  verdict = if refusals.is_empty() { "Plan accepted.\n" } else { refusals.join("") }
  [verdict, plan_summary(shown), task_bounds(shown), window_bounds(shown)].join("\n")
}

pub fn describe_unworkable(controller: Controller, reason: Unworkable) -> Text {
  least = controller.collector.shortest_slot()
  refused(match reason {
    :slot_too_short => "a slot needs {micros(least)} to switch and take one step"
    :cycle_too_long => "a cycle would take more than a year"
  })
}

pub fn describe_no_plan(controller: Controller, reason: NoPlan) -> Text {
  match reason {
    :late_without_slots(tasks) => tasks
      .map(task => refused("{task.name} may miss its deadline even with no collector"))
      .join("")
    :no_time_for_slots =>
      refused("the deadlines, the windows and the longest slot leave no room for a slot")
    :cannot_keep_up => refused(
      "the collector can't keep up with any heap of up to "
        + "{commas(max_chunks)} chunks and a cycle of up to a year"
    )
    :unsuitable_heap(smallest, next) => {
      var text = refused(
        "no slots were found for a heap of that size. "
          + "The smallest that has a plan is {heap_size(controller, smallest)}"
      )

      if next is some(size) {
        text.add("A larger heap takes longer to sweep, ")
        text.add("and the next that has a plan is {heap_size(controller, size)}.\n")
      }

      text
    }
  }
}

pub fn describe_run(shown: Plan, settings: Settings, outcome: Outcome) -> Text {
  claim result.starts_with("Run passed") == (outcome.failure is none and outcome.cycles >= 2)

  verdict = match outcome.failure {
    // Nothing that's allocated is freed before the second cycle.
    none if outcome.cycles < 2 =>
      "Run too short: nothing failed, but it takes two whole cycles to test the heap.\n"
    none => "Run passed: the heap never ran out, and no deadline was missed.\n"
    some(:exhausted(name)) => "Run failed: the heap had no room for an array of {name}.\n"
    some(:missed_deadline(name)) => "Run failed: {name} missed its deadline.\n"
  }

  summary = run_summary(shown, settings, outcome)
  [verdict, summary, task_records(shown, outcome), worst_windows(outcome)].join("\n")
}

fn refused(reason: Str) -> Text { "Plan refused: {reason}.\n" }

fn explain(shown: Plan, refusal: Refusal) -> Text {
  match refusal {
    :slot_too_long =>
      "a slot can't be longer than {micros(shown.controller.collector.longest_slot)}"
    :heap_too_small => "the heap doesn't cover the live data and two cycles of allocation"
    :late_task(task) => "{task.name} may miss its deadline"
    :starved_window(window) =>
      "a window of {micros(window.length)} may have less than {micros(window.reserved)} left"
  }
}

fn plan_summary(shown: Plan) -> Text {
  slots = shown.slots
  share = percent_taken(slots.length, slots.period)
  needed = plan.needed_chunks(shown.controller, shown.cycle)
  live = plan.live_chunks(shown.controller)
  labeled([
    ("Slots", "{micros(slots.length)} in every {micros(slots.period)} ({share} of the processor)"),
    ("Cycle", "{micros(shown.cycle)} ({count(shown.cycle / slots.period, "slot")})"),
    ("Heap", heap_size(shown.controller, shown.heap_chunks)),
    (
      "Needed",
      "{commas(needed)} chunks "
        + "({commas(live)} live, and {commas(needed - live)} allocated in two cycles)",
    ),
    ("Tags", "{commas(shown.heap_chunks * tag_bytes)} bytes, which the collector keeps beside it"),
  ])
}

fn task_bounds(shown: Plan) -> Text {
  layout = shown.controller.layout
  var rows: List<List<Text>> = [
    ["Task", "Period", "Deadline", "Live chunks", "Chunks per job", "Ends within"],
  ]
  for position, task in shown.controller.tasks {
    rows.push([
      task.name,
      micros(task.period),
      micros(task.deadline),
      commas(layout.budget_chunks(task.live)),
      commas(layout.budget_chunks(task.allocation)),
      shown.response_time(position).map(time => micros(time)) else "may be late",
    ])
  }

  // The deadlines are left out if they'd only repeat the periods.
  if shown.controller.tasks.all(task => task.deadline == task.period) {
    for edit row in rows { row.remove(2) }
  }

  unicode.format_table(rows, [:left, :right, :right, :right, :right, :right])
}

fn window_bounds(shown: Plan) -> Text {
  var rows: List<List<Text>> = [["Window", "Must leave", "Leaves at least"]]
  for window in shown.controller.windows {
    rows.push([
      micros(window.length),
      if window.reserved > 0 { micros(window.reserved) } else { "-" },
      time_left(shown.slots.least_left(window.length), window.length),
    ])
  }

  unicode.format_table(rows, [:right, :right, :right])
}

fn run_summary(shown: Plan, settings: Settings, outcome: Outcome) -> Text {
  seed = if settings.style == :varied { ", seed {settings.seed}" } else { "" }
  free_share = if shown.heap_chunks > 0 {
    ", {percent_left(outcome.fewest_free, shown.heap_chunks)} of the heap"
  } else {
    ""
  }

  labeled([
    ("Workload", "{settings.style.name}{seed}"),
    ("Ran for", "{micros(outcome.duration)} ({count(outcome.cycles, "whole cycle")})"),
    ("Peak use", heap_size(shown.controller, shown.heap_chunks - outcome.fewest_free)),
    ("Headroom", "{heap_size(shown.controller, outcome.fewest_free)}{free_share}"),
  ])
}

fn task_records(shown: Plan, outcome: Outcome) -> Text {
  var rows: List<List<Text>> = [["Task", "Jobs done", "Slowest job"]]
  for position, record in outcome.tasks {
    slowest = if record.jobs > 0 { micros(record.longest_response) } else { "-" }
    rows.push([shown.controller.tasks[position].name, commas(record.jobs), slowest])
  }

  unicode.format_table(rows, [:left, :right, :right])
}

fn worst_windows(outcome: Outcome) -> Text {
  var rows: List<List<Text>> = [["Window", "Least time left", "Beginning at"]]
  for meter in outcome.windows {
    if meter.length > outcome.duration {
      rows.push([micros(meter.length), "longer than the run", "-"])
    } else {
      left = time_left(meter.least_left(), meter.length)
      rows.push([micros(meter.length), left, micros(meter.worst_start)])
    }
  }

  unicode.format_table(rows, [:right, :right, :right])
}

fn labeled(lines: [(Text, Text)]) -> Text {
  unicode.format_table(lines.map(((label, text)) => [label, text]), [])
}

fn heap_size(controller: Controller, chunks: Int) -> Text {
  "{commas(chunks * controller.layout.chunk_bytes())} bytes ({count(chunks, "chunk")})"
}

fn time_left(left: Size, window: Size) -> Text { "{micros(left)} ({percent_left(left, window)})" }

fn count(number: Int, noun: Str) -> Text {
  "{commas(number)} {noun}{if number == 1 { "" } else { "s" }}"
}

// A refused plan can need more chunks than an Int holds.
fn commas(number: i128) -> Text {
  if number < 1000 {
    "{number}"
  } else {
    "{commas(number / 1000)},{Int(number % 1000).zero_pad(3)}"
  }
}

// Times are never rounded.
fn micros(nanos: Size) -> Text {
  whole = commas(nanos / nanos_per_micro)
  fraction = nanos % nanos_per_micro
  if fraction == 0 { "{whole} us" } else { "{whole}.{fraction.zero_pad(3)} us" }
}

// This rounds down, so that time or memory that's left is never overstated.
fn percent_left(part: Size, whole: Size) -> Text { percent(i128(part) * 1000 / whole) }

// This rounds up, so that a cost is never understated.
fn percent_taken(part: Size, whole: Size) -> Text {
  percent((i128(part) * 1000 + whole - 1) / whole)
}

fn percent(tenths: i128) -> Text { "{tenths / 10}.{tenths % 10}%" }

test micros {
  0         => "0 us"
  5         => "0.005 us"
  1_234_560 => "1,234.560 us"
}

test percent_left {
  0, 3 => "0.0%"
  2, 3 => "66.6%"
  3, 3 => "100.0%"
}

test percent_taken {
  1, 1_000_000 => "0.1%"
  1, 5         => "20.0%"
  1, 3         => "33.4%"
  3, 3         => "100.0%"
}
