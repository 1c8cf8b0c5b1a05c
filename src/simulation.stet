// Runs a plan: real allocation and collection, on a simulated clock and processor.
import ./controller { Nanos, NanosOrZero, max_nanos }
import ./heap { ChunkHeap, Exhausted }
import ./meter { Pause, WindowMeter }
import ./pacing
import ./plan { Plan }
import ./tags { ChunkCount }
import ./workload { Style, Workload }

pub data Settings { duration: Nanos, style: Style, seed: Int }

// A run stops at its first failure. Each names a task.
pub type Failure = exhausted(Text) | missed_deadline(Text)

pub data TaskRecord { jobs: Size = 0, longest_response: Size = 0 }

pub data Outcome {
  duration: NanosOrZero,
  failure: Failure?,
  cycles: Size,
  fewest_free: ChunkCount,
  tasks: List<TaskRecord>,  // These are in order of priority.
  windows: List<WindowMeter>,
}

type RunningTask { workload: Workload, next_release: Int = 0, record: TaskRecord = TaskRecord {} }

type Machine {
  plan: read Plan,
  heap: ChunkHeap,
  tasks: List<RunningTask>,
  end: Nanos,
  now: NanosOrZero = 0,
  next_slot: Int = 0,
  next_release: Int = 0,
  cycles: Size = 0,
}
  claim pacing.is_on_schedule(@plan, @heap, @next_slot)
  claim @now <= @next_slot

// Long enough for ten cycles, and for the longest period or window to pass twice.
pub fn default_duration(plan: Plan) -> Nanos {
  min(max(10 * plan.cycle, 2 * plan.controller.longest_span()), max_nanos)
}

pub fn run(plan: Plan, settings: Settings) -> Outcome {
  run_watching(plan, settings, _ => {})
}

fn run_watching(plan: Plan, settings: Settings, on_pause: fn(Pause)) -> Outcome {
  var machine = Machine(plan, settings), failure: Failure? = none
  var windows = plan.controller.windows.map(window => WindowMeter(window.length))
  machine.run(pause => {
    for edit meter in windows { meter.record(pause) }
    on_pause(pause)
  }) catch reason {
    failure = reason
  }

  Outcome {
    duration: machine.now,
    failure,
    cycles: machine.cycles,
    fewest_free: machine.heap.fewest_free(),
    tasks: machine.tasks.map(task => task.record),
    windows,
  }
}

fn Machine.new(plan: Plan, settings: Settings) -> Machine {
  controller = plan.controller
  Machine {
    plan,
    heap: ChunkHeap(controller.layout, plan.heap_chunks, controller.root_count()),
    tasks: List.filled_by(controller.tasks.size, priority => RunningTask {
      workload: Workload(controller.tasks[priority], priority, settings.style, settings.seed),
    }),
    end: settings.duration,
  }
}

fn Machine.run(edit self, on_pause: fn(Pause)) {
  for edit task in @tasks {
    task.next_release = task.workload.start(edit @heap) catch Exhausted(_) {
      fail Failure.exhausted(task.workload.task.name)
    }
  }

  while @now < @end {
    if @now < @next_slot { @run_task() } else if @run_slot() is some(pause) { on_pause(pause) }
    if @now >= @next_release { @release_jobs() }
  }

  for edit task in @tasks { task.workload.check_live_data(edit @heap) }
}

// A job that was due during a pause is released late, but its response is timed from when it was
// due.
fn Machine.release_jobs(edit self) {
  var earliest = Int.max_value()
  for edit task in @tasks {
    while task.next_release <= @now {
      if task.workload.time_owed() > 0 { fail Failure.missed_deadline(task.workload.task.name) }
      task.workload.begin_job()
      task.next_release += task.workload.task.period
    }

    earliest = min(earliest, task.next_release)
  }

  @next_release = earliest
}

// Runs the most urgent job until it ends or something may preempt it.
fn Machine.run_task(edit self) {
  until = min(min(@next_slot, @next_release), @end)
  edit task = @tasks.first_where(task => task.workload.time_owed() > 0) else {
    @now = until
    return
  }

  nanos = min(until - @now, task.workload.time_owed())
  @now += nanos
  task.workload.run_for(edit @heap, nanos) catch Exhausted(_) {
    fail Failure.exhausted(task.workload.task.name)
  }

  if task.workload.time_owed() == 0 {
    release = task.next_release - task.workload.task.period
    task.record.jobs += 1
    task.record.longest_response = max(task.record.longest_response, @now - release)
  }
}

fn Machine.run_slot(edit self) -> Pause? {
  start = @next_slot
  @next_slot += @plan.slots.period
  finish = start + try pacing.run_slot(@plan, edit @heap, start)
  if finish <= @end and not @heap.is_collecting() { @cycles += 1 }
  @now = min(finish, @end)
  Pause { start, end: @now }
}
