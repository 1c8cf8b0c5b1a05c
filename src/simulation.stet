// Runs a plan: real allocation and collection, on a simulated clock and processor.
part simulation_proofs

import ./controller { Nanos, NanosOrZero, Task }
import ./heap { ChunkHeap, Exhausted }
import ./layout { Layout }
import ./meter { Pause, WindowMeter }
import ./pacing
import ./plan { Plan, job_chunks, live_chunks, most_in_use }
import ./tags { ChunkCount }
import ./workload { NoRoom, Style, Workload, allowance_is_within_limit }

pub data Settings { duration: Nanos, style: Style, seed: Int }

// A run ends at the instant of its first failure. Each names a task.
pub type Failure = exhausted(Text) | missed_deadline(Text)

pub data TaskRecord { jobs: Size = 0, longest_response: Size = 0 }

pub data Outcome {
  duration: NanosOrZero,
  failure: Failure?,
  cycles: Size,
  fewest_free: ChunkCount,
  tasks: List<TaskRecord>,  // These are in order of priority.
  windows: List<WindowMeter>,
  // This is the most chunks that were reachable when a cycle began, less the running jobs' own.
  most_live: ProofOnly<Int>,
}

type RunningTask { workload: Workload, next_period: Int = 0, record: TaskRecord = TaskRecord {} }

type Machine {
  plan: read Plan,
  heap: ChunkHeap,
  tasks: List<RunningTask>,
  end: Nanos,
  now: NanosOrZero = 0,
  next_slot: Int = 0,
  next_event: Int = 0,    // No task has an event before this.
  last_to_run: Size = 0,  // Only the task at this position can be in a locked stretch.
  cycles: Size = 0,
  next_cycle: ProofOnly<Int> = proof_only(0),
  most_live: ProofOnly<Int> = proof_only(0),
}
  claim pacing.is_on_schedule(@plan, @heap, @next_slot)
  claim @now <= @next_slot
  claim @next_cycle % @plan.cycle == 0 and @next_slot <= @next_cycle < @next_slot + @plan.cycle
  claim @heap.layout == @plan.controller.layout and are_running(@tasks, @plan.controller.tasks)
  claim @heap.snapshot.reachable_count() <= @most_live + job_chunks(@plan.controller)

  // The clock never passes the deadline of a job that hasn't ended.
  claim every task in @tasks { task.has_no_overdue_job(@now) }

// When the period of the task's latest job began.
fn RunningTask.period_start(self) -> Int { @next_period - @workload.task.period }

// The deadline of the task's current job, or of its next if that has ended.
fn RunningTask.next_deadline(self) -> Int {
  start = if @workload.time_owed() > 0 { @period_start() } else { @next_period }
  start + @workload.task.deadline
}

fn RunningTask.release(self) -> Int { @period_start() + @workload.release_delay() }

fn RunningTask.is_ready(self, now: Int) -> Bool { @workload.time_owed() > 0 and @release() <= now }

// The next time that the scheduler has to look at this task.
fn RunningTask.next_event(self, now: Int) -> Int {
  if @workload.time_owed() == 0 { return @next_period }
  if now < @release() { @release() } else { @next_deadline() }
}

pub fn run(plan: Plan, settings: Settings) -> Outcome {
  // An accepted heap is never exhausted, unless the tasks keep more live data than they declared.
  claim if plan.refusals().is_empty() and result.most_live <= live_chunks(plan.controller) {
    result.failure is not :exhausted(_)
  }

  run_watching(plan, settings, _ => {})
}

fn run_watching(plan: Plan, settings: Settings, on_pause: fn(Pause)) -> Outcome {
  var machine = Machine(plan, settings), failure: Failure? = none
  var windows = plan.controller.windows.map(window => WindowMeter(window.length))
  machine.run(pause => {
    for edit meter in windows { meter.record(pause) }
    on_pause(pause)
  }) catch reason {
    failure = reason
  }

  Outcome {
    duration: machine.now,
    failure,
    cycles: machine.cycles,
    fewest_free: machine.heap.fewest_free(),
    tasks: machine.tasks.map(task => task.record),
    windows,
    most_live: machine.most_live,
  }
}

fn Machine.new(plan: Plan, settings: Settings) -> Machine {
  claim result.plan == plan and result.is_unstarted()

  controller = plan.controller
  Machine {
    plan,
    heap: ChunkHeap(controller.layout, plan.heap_chunks, controller.root_count()),
    tasks: List.filled_by(controller.tasks.size, position => RunningTask {
      workload: Workload(controller.tasks[position], position, settings.style, settings.seed),
    }),
    end: settings.duration,
  }
}

fn Machine.run(edit self, on_pause: fn(Pause)) {
  proved require @is_unstarted()
  claim if @must_have_room() { never fails Failure.exhausted(_) }

  @start_tasks()
  while @now < @end {
    // Each step keeps this, and it's why no job can exhaust an accepted heap.
    invariant @has_room_for_two_cycles() and @is_up_to_date()

    if @now < @next_slot { @run_task() } else if @run_slot() is some(pause) { on_pause(pause) }
    if @now >= @next_event { @handle_events() }
  }

  for edit task in @tasks { task.workload.check_live_data(edit @heap) }
}

fn Machine.start_tasks(edit self) {
  proved require @is_unstarted()
  claim if @must_have_room() { succeeds }
  claim if succeeds { @has_room_for_two_cycles() and @is_up_to_date() }

  for at, edit task in @tasks {
    invariant @heap.fresh_chunks <= live_total(@heap.layout, @plan.controller.tasks[..at])

    proof live_data_fits(@plan, at)
    task.next_period = task.workload.start(edit @heap) catch Exhausted(_) {
      fail Failure.exhausted(task.workload.task.name)
    }
  }

  proof two_cycles_cover(@plan, @tasks, 0, 0)
  proof two_cycles_cover(@plan, @tasks, 0, @plan.cycle)
}

// Begins the jobs whose periods have begun, and fails if a deadline is missed. A job that was due
// during a pause begins late, but its response is timed from its period's start.
fn Machine.handle_events(edit self) {
  proved require @has_room_for_two_cycles()
  claim never fails Failure.exhausted(_)
  claim if succeeds { @has_room_for_two_cycles() and @is_up_to_date() }

  var earliest = Int.max_value()
  for edit task in @tasks {
    // Beginning a job only turns a future job's chunks into the current job's.
    invariant pending(@tasks, @heap.layout, @next_cycle)
      <= pending(old @tasks, @heap.layout, @next_cycle)
    invariant pending(@tasks, @heap.layout, @next_cycle + @plan.cycle)
      <= pending(old @tasks, @heap.layout, @next_cycle + @plan.cycle)

    task.handle_events(@now, proof_only(@heap.layout))
    earliest = min(earliest, task.next_event(@now))
  }

  @next_event = earliest
}

fn RunningTask.handle_events(edit self, now: NanosOrZero, layout: ProofOnly<Layout>) {
  claim @workload.task == old @workload.task
  claim never fails Failure.exhausted(_)
  claim if succeeds { @is_up_to_date(now) }
  claim every until: Int {
    if until >= now { @pending(layout, until) <= (old self).pending(layout, until) }
  }

  if @next_deadline() <= now { fail Failure.missed_deadline(@workload.task.name) }
  if @next_period <= now {
    @workload.begin_job()
    @next_period += @workload.task.period
    proof allowance_is_within_limit(@workload, layout)
  }
}

// Runs the most urgent job until it ends or something may preempt it. A job that's in a locked
// stretch finishes that first.
fn Machine.run_task(edit self) {
  proved require @has_room_for_two_cycles() and @is_up_to_date()
  claim if @must_have_room() { succeeds }
  claim if succeeds { @has_room_for_two_cycles() }
  claim every at, task in @tasks { task.next_period == (old @tasks)[at].next_period }

  proof pending_covers_each_job(@tasks, @heap.layout, @next_cycle)
  until = min(min(@next_slot, @next_event), @end)
  most_urgent = @tasks.find_where(task => task.is_ready(@now)) else {
    @now = until
    return
  }

  lock_left = @tasks[@last_to_run].workload.lock_left()
  is_blocked = most_urgent != @last_to_run and lock_left > 0
  if not is_blocked { @last_to_run = most_urgent }

  edit task = @tasks[@last_to_run]
  nanos = min(until - @now, if is_blocked { lock_left } else { task.workload.time_owed() })
  task.workload.run_for(edit @heap, nanos) catch NoRoom(no_room) {
    @now += no_room.after
    fail Failure.exhausted(task.workload.task.name)
  }

  @now += nanos
  if task.workload.time_owed() == 0 {
    task.record.jobs += 1
    task.record.longest_response = max(task.record.longest_response, @now - task.period_start())
  }
}

// Runs the slot that's due, and returns its pause if the collector had any work.
fn Machine.run_slot(edit self) -> Pause? {
  proved require @has_room_for_two_cycles() and @is_up_to_date() and @now == @next_slot
  claim @has_room_for_two_cycles()
  claim @most_live
    == if old @next_slot % @plan.cycle == 0 {
      max(old @most_live, (old @heap).graph().reachable_count() - working(@tasks, @heap.layout))
    } else {
      old @most_live
    }

  start = @now
  finish = start + try @collect()
  @now = @pause_end(finish)
  if @now == finish and not @heap.is_collecting() { @cycles += 1 }
  Pause { start, end: @now }
}

// A pause is cut short if the run ends. No job runs during it, so the first deadline in it is
// missed, which ends the run too.
fn Machine.pause_end(self, finish: Int) -> Int {
  var until = min(finish, @end)

  // There can't be a deadline before the next event.
  if @next_event < until {
    for task in @tasks { until = min(until, task.next_deadline()) }
  }

  until
}

// Does a slot's work without moving the clock, and returns how long it takes. The rest of this is
// for the proof, which follows when each cycle begins and how much is live then.
fn Machine.collect(edit self) -> Size? {
  proved require @has_room_for_two_cycles() and @is_up_to_date() and @now == @next_slot
  claim @has_room_for_two_cycles()

  start = @next_slot
  proof slot_is_in_cycle(@plan, start, @next_cycle)
  proof two_cycles_cover(@plan, @tasks, start, start + 2 * @plan.cycle)
  length = pacing.run_slot(@plan, edit @heap, start)
  @next_slot += @plan.slots.period
  spec live = @heap.snapshot.reachable_count() - working(@tasks, @heap.layout)
  @most_live = proof_only(if start == @next_cycle { max(@most_live, live) } else { @most_live })
  @next_cycle = proof_only(if start == @next_cycle { start + @plan.cycle } else { @next_cycle })
  length
}
