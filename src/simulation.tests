import ./controller { Collector, Controller, Task, Window }
import ./given_slots
import ./heap { StepCosts }
import ./layout { Budget, Layout }
import ./run_length { default_duration }
import ./samples
import ./schedule { Slots }
import ./search
import ./tick_model { TickRun }

// A cycle marks 3 roots, 4 live chunks and up to 2 of a job's, in 10 ns each. A sweep takes 5.
pub const tiny = Controller {
  layout: Layout { chunk_words: 4 },
  collector: Collector {
    steps: StepCosts { mark: 10, sweep: 5 },
    switch_time: 3,
    longest_slot: 50,
  },
  tasks: [
    Task {
      name: "pitch",
      period: 200,
      deadline: 200,
      running_time: 100,
      allocation: Budget { bytes: 0, arrays: 2 },
      live: Budget { bytes: 0, arrays: 4 },
    },
  ],
  windows: [Window { length: 150, reserved: 0 }],
}

// Runs that controller, with slots of 50 ns.
fn run_tiny(
  duration: Nanos,
  tasks: List<Task> = tiny.tasks,
  slot_period: Nanos = 100,
  heap_chunks: ChunkCount = 16,
  style: Style = :heavy,
) -> Outcome {
  slots = Slots { length: 50, period: slot_period }
  run(Plan(Controller { ..tiny, tasks }, slots, heap_chunks), Settings { duration, style, seed: 0 })
}

test "a run that's worked out by hand" {
  chosen = Plan(tiny, Slots { length: 50, period: 100 }, 16)
  expect chosen.cycle == 500 and chosen.refusals() == []

  var pauses = List<(Int, Int)>()
  outcome = run_watching(chosen, Settings { duration: 520, style: :heavy, seed: 0 }, pause => {
    pauses.push((pause.start, pause.end))
  })

  // 4 marks, then 3 marks and 3 sweeps, 9 sweeps, 4 sweeps, an idle slot, and one that's cut short.
  expect pauses == [(0, 43), (100, 148), (200, 248), (300, 323), (500, 520)]
  expect outcome.failure is none and outcome.duration == 520 and outcome.cycles == 1
  expect outcome.tasks == [TaskRecord { jobs: 3, longest_response: 191 }]
  expect outcome.fewest_free == 16 - 4 - 3 * 2
  expect outcome.windows[0].least_left() == 150 - 2 * 48
}

test "a refused plan can run out of chunks, or make a task late" {
  expect run_tiny(1000, heap_chunks: 3).failure == :exhausted("pitch")
  expect run_tiny(1000, heap_chunks: 3).duration == 0
  expect run_tiny(1000, heap_chunks: 7).failure == :exhausted("pitch")
  expect run_tiny(1000, slot_period: 60, heap_chunks: 14).failure == :missed_deadline("pitch")
}

test "an array that has no room fails at the instant that it's due" {
  // Pauses take 0 to 43 and 100 to 148. A heavy run's first job allocates at its end.
  expect run_tiny(1000, heap_chunks: 5).duration == 191
  expect run_tiny(1000, heap_chunks: 5).tasks == [TaskRecord {}]

  // Of three even arrays, the first is due after a third of 100 ns, and the second after two.
  task = Task { ..tiny.tasks[0], allocation: Budget { bytes: 0, arrays: 3 } }
  for (heap_chunks, due) in [(4, 43 + 34), (5, 43 + 48 + 67)] {
    outcome = run_tiny(1000, [task], heap_chunks: heap_chunks, style: :steady)
    expect outcome.failure == :exhausted("pitch") and outcome.duration == due
  }
}

test "if two deadlines are missed at one instant of a pause, the higher priority is named" {
  tasks = ["first", "second"].map(name => Task { ..tiny.tasks[0], name, period: 30, deadline: 30 })
  outcome = run_tiny(1000, tasks)
  expect outcome.failure == :missed_deadline("first") and outcome.duration == 30
}

test "a job may end exactly at its deadline, and otherwise fails the run at that instant" {
  // Pauses take 0 to 43 and 100 to 148, and the first job ends at 191.
  expect run_tiny(520, [Task { ..tiny.tasks[0], deadline: 191 }]).failure is none

  deadline = each(1, 43, 44, 100, 120, 148, 190)
  outcome = run_tiny(each(deadline, 520), [Task { ..tiny.tasks[0], deadline }])
  expect outcome.failure == :missed_deadline("pitch") and outcome.duration == deadline
}

test "a late job waits for its release, and is timed from its period's start" {
  // The first job runs from 60 to 70. The second is on time, and runs from 248 to 258.
  late = Task { ..tiny.tasks[0], running_time: 10, jitter: 60 }
  expect run_tiny(69, [late]).tasks == [TaskRecord {}]
  expect run_tiny(70, [late]).tasks == [TaskRecord { jobs: 1, longest_response: 70 }]
  expect run_tiny(258, [late]).tasks == [TaskRecord { jobs: 2, longest_response: 70 }]
  expect run_tiny(258, [Task { ..late, deadline: 69 }]).duration == 69
}

test "a lock holds off a higher task until its stretch ends, and resumes first after a slot" {
  logger = samples.plain_task(period: 200, running_time: 70, name: "logger")
  urgent = samples.plain_task(period: 200, running_time: 5, name: "urgent")

  // Pauses take 0 to 43 and 100 to 148, so the logger has run for 57 ns when the second begins.
  (jitter, lock, urgent_end) = each(
    (43, 20, 43 + 5),  // The logger has yet to run.
    (44, 20, 63 + 5),
    (63, 20, 63 + 5),
    (64, 20, 83 + 5),
    (84, 20, 148 + 3 + 5),
    (120, 19, 148 + 5),       // A stretch ends just as the slot begins.
    (149, 50, 148 + 13 + 5),  // The job's end cuts its last stretch short.
  )

  outcome = run_tiny(199, [Task { ..urgent, jitter }, Task { ..logger, lock }])
  expect outcome.tasks[0] == TaskRecord { jobs: 1, longest_response: urgent_end }
}

test "a heap that covers only one cycle of allocation isn't enough" {
  var controller = samples.turbine()
  controller.tasks.truncate(2)
  slots = Slots { length: 50_000, period: 20_000_000 }
  safe = given_slots.plan_with_slots(controller, slots, none)
  one_cycle = plan.live_chunks(controller) + plan.most_allocated(controller, safe.cycle)
  settings = Settings { duration: default_duration(safe), style: :heavy, seed: 0 }
  expect run(safe, settings).failure is none
  expect run(Plan(controller, slots, Int(one_cycle)), settings).failure is :exhausted(_)
}

fn paused_in_window(pauses: [Pause], start: Int, length: Int) -> Int {
  pauses.sum(pause => max(min(pause.end, start + length) - max(pause.start, start), 0))
}

test "an accepted plan keeps every promise, and its worst windows are exact" (
  seed: u32,
  style: Style,
  is_roomy: Bool,
) {
  var controller = samples.small_controller(seed)
  controller.windows.append(controller.tasks.map(task => Window {
    length: task.period,
    reserved: 0,
  }))

  tight = search.find_plan(controller, none) catch _ { return }
  chosen = if is_roomy {
    search.find_plan(controller, 2 * tight.heap_chunks) catch _ { tight }
  } else {
    tight
  }

  var pauses = List<Pause>()
  duration = max(min(default_duration(chosen), 3_000_000), 60_000)
  outcome = run_watching(chosen, Settings { duration, style, seed }, pause => pauses.push(pause))
  expect outcome.failure is none and outcome.duration == duration
  expect outcome.cycles >= duration / chosen.cycle
  for position, record in outcome.tasks {
    expect record.jobs >= duration / controller.tasks[position].period - 1
    expect chosen.response_time(position) is some(bound) and record.longest_response <= bound
  }

  for pause in pauses {
    expect pause.start % chosen.slots.period == 0 and pause.end - pause.start <= chosen.slots.length
  }

  // The meter tries windows that end with a pause. This tries those that begin with one.
  for at, window in controller.windows {
    (length, meter) = (window.length, outcome.windows[at])
    worst =
      pauses.map(pause => paused_in_window(pauses, min(pause.start, duration - length), length))
    expect meter.most_paused == worst.max()
    expect meter.most_paused == paused_in_window(pauses, meter.worst_start, length)
    expect meter.worst_start + length <= duration
    expect meter.least_left() >= chosen.slots.least_left(length)
  }
}

type Ticks = Int where 1 <= it <= 2000

fn check_against_model(chosen: Plan, settings: Settings) -> Outcome {
  outcome = run(chosen, settings)
  model = TickRun(chosen, settings)
  expect outcome.failure == model.failure and outcome.duration == model.is_paused.size
  expect outcome.cycles == model.cycles and outcome.tasks == model.records
  expect outcome.fewest_free == model.fewest_free
  expect model.most_live <= plan.live_chunks(chosen.controller)
  expect model.failure is none or not chosen.refusals().is_empty()
  for position, record in model.records {
    if chosen.response_time(position) is some(bound) { expect record.longest_response <= bound }
  }

  lengths = chosen.controller.windows.map(window => window.length)
  expect outcome.windows.map(meter => meter.length) == lengths
  for meter in outcome.windows {
    if meter.length > outcome.duration { continue }
    left = model.time_left(meter.length)
    expect meter.least_left() == left.min() and meter.least_left() == left.get(meter.worst_start)
    expect meter.least_left() >= chosen.slots.least_left(meter.length)
  }

  outcome
}

test "under any plan, a run's headroom and worst windows are what a tick-by-tick model counts" (
  seed: u32,
  style: Style,
  duration: Ticks,
) {
  _ = check_against_model(samples.tiny_plan(seed), Settings { duration, style, seed })
}

test "the model is compared on runs that are accepted, forced, exhausted and late" {
  var endings = Map<Text, Int>()
  for seed in 0..300 {
    chosen = samples.tiny_plan(seed)
    outcome =
      check_against_model(chosen, Settings { duration: 1500, style: Style.all[seed % 3], seed })
    if outcome.duration < 100 { continue }
    endings.increment(match outcome.failure {
      none => if chosen.refusals().is_empty() { "accepted" } else { "forced" }
      some(:exhausted(_)) => "exhausted"
      some(:missed_deadline(_)) => "late"
    })
  }

  expect endings.size == 4 and endings.all((_, count) => count >= 10)
}

test "a failed run ends at its first failure, and tells of nothing after it" (
  seed: u32,
  style: Style,
) {
  chosen = samples.tiny_plan(seed)
  settings = Settings { duration: 5000, style, seed }
  failed = run(chosen, settings)
  if failed.failure is none or failed.duration < 2 { return }
  expect run(chosen, Settings { ..settings, duration: failed.duration - 1 }).failure is none

  // A run that's stopped at that instant can't know of anything later.
  stopped = run(chosen, Settings { ..settings, duration: failed.duration })
  expect failed.cycles == stopped.cycles and failed.tasks == stopped.tasks
  expect failed.windows.map(meter => (meter.worst_start, meter.least_left()))
    == stopped.windows.map(meter => (meter.worst_start, meter.least_left()))
}
