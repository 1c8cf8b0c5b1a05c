// A slow model of a run, which goes a nanosecond at a time. It has the real heap and workloads, but
// its own scheduler and its own counts.
import ./heap { ChunkHeap, StepCosts }
import ./plan { Plan }
import ./simulation { Failure, Settings, TaskRecord }
import ./workload { Style, Workload }

data TickTask {
  workload: Workload,
  phase: Int = 0,
  begun: Int = 0,
  ticks: Int = 0,       // The running job has had these.
  job_chunks: Int = 0,  // The running job has allocated these.
}

pub type TickRun {
  pub readonly is_paused: List<Bool> = [],  // This has an item for each nanosecond of the run.
  pub readonly failure: Failure? = none,
  pub readonly cycles: Int = 0,
  pub readonly fewest_free: Int,
  // This is the most that was reachable when a cycle began, less the running jobs' chunks.
  pub readonly most_live: Int = 0,
  pub readonly records: List<TaskRecord>,
  plan: Plan,
  end: Int,
  style: Style,
  heap: ChunkHeap,
  tasks: List<TickTask>,
}

pub fn TickRun.new(chosen: Plan, settings: Settings) -> TickRun {
  controller = chosen.controller
  var run = TickRun {
    fewest_free: chosen.heap_chunks,
    records: controller.tasks.map(_ => TaskRecord {}),
    plan: chosen,
    end: settings.duration,
    style: settings.style,
    heap: ChunkHeap(controller.layout, chosen.heap_chunks, controller.root_count()),
    tasks: List.filled_by(controller.tasks.size, position => TickTask {
      workload: Workload(controller.tasks[position], position, settings.style, settings.seed),
    }),
  }

  run.run() catch failure { run.failure = failure }
  run.count_free_chunks()
  run
}

// The time left in each window that lies within the run, by where it begins.
pub fn TickRun.time_left(self, length: Int) -> List<Int> {
  List.filled_by(max(@is_paused.size - length + 1, 0), start => {
    @is_paused[start..start + length].count(paused => not paused)
  })
}

fn TickRun.now(self) -> Int { @is_paused.size }

// When the period of the job with this number begins. The first is number 1.
fn TickTask.period_start(self, job: Int) -> Int { @phase + (job - 1) * @workload.task.period }

// Only a varied job's delay is taken from the workload.
fn TickTask.release(self, style: Style) -> Int {
  delay = match style {
    :heavy => if @begun % 2 == 1 { @workload.task.jitter } else { 0 }
    :steady => 0
    :varied => @workload.release_delay()
  }

  @period_start(@begun) + delay
}

// A job can be preempted only when it has run for a whole multiple of its lock.
fn TickTask.is_locked(self, style: Style) -> Bool {
  lock = match style {
    :heavy => @workload.task.lock
    :steady => 0
    :varied => workload.job_lock(@workload)
  }

  lock > 0 and @ticks % lock != 0
}

fn TickRun.run(edit self) {
  for edit task in @tasks {
    task.phase = task.workload.start(edit @heap) catch _ {
      fail Failure.exhausted(task.workload.task.name)
    }
  }

  while @now() < @end {
    @count_free_chunks()
    if @now() % @plan.cycle == 0 {
      @most_live = max(@most_live, reachable_chunks(@heap) - @tasks.sum(task => task.job_chunks))
      @heap.begin_cycle()
    }

    if @now() % @plan.slots.period == 0 and @heap.is_collecting() { @pause() } else { @tick() }
    @begin_jobs()
  }
}

fn TickRun.count_free_chunks(edit self) {
  var free = 0
  for chunk in 1..=@plan.heap_chunks {
    if not @heap.is_allocated(u32(chunk)) { free += 1 }
  }

  @fewest_free = min(@fewest_free, free)
}

fn TickRun.pause(edit self) {
  collector = @plan.controller.collector
  work = @heap.collect(collector.steps, @plan.slots.length - collector.switch_time)
  for _ in 0..collector.switch_time + work {
    @begin_jobs()
    if @now() == @end { return }
    @is_paused.push(true)
  }

  if not @heap.is_collecting() { @cycles += 1 }
}

fn TickRun.tick(edit self) {
  now = @now()
  @is_paused.push(false)
  locked = @tasks.find_where(task => task.is_locked(@style))
  ready = @tasks.find_where(task => task.workload.time_owed() > 0 and task.release(@style) <= now)
  position = (locked else ready) else return
  free_before = @heap.free_chunks()
  @tasks[position].workload.run_for(edit @heap, 1) catch _ {
    // An array at a job's start is due as this nanosecond begins, and any other as it ends.
    if workload.allocates_at_start(@tasks[position].workload) { _ = @is_paused.pop() }
    fail Failure.exhausted(@plan.controller.tasks[position].name)
  }

  @tasks[position].job_chunks += free_before - @heap.free_chunks()
  @tasks[position].ticks += 1
  if @tasks[position].workload.time_owed() > 0 { return }
  @tasks[position].ticks = 0
  @tasks[position].job_chunks = 0
  response = @now() - @tasks[position].period_start(@tasks[position].begun)
  edit record = @records[position]
  record.jobs += 1
  record.longest_response = max(record.longest_response, response)
}

fn TickRun.begin_jobs(edit self) {
  now = @now()
  for edit task in @tasks {
    deadline = task.period_start(task.begun) + task.workload.task.deadline
    if now == deadline and task.workload.time_owed() > 0 {
      fail Failure.missed_deadline(task.workload.task.name)
    }

    if task.period_start(task.begun + 1) <= now {
      task.workload.begin_job()
      task.begun += 1
    }
  }
}

// A cycle that nothing interrupts is proved to leave just these.
pub fn reachable_chunks(heap: ChunkHeap) -> Int {
  costs = StepCosts { mark: 1, sweep: 1 }
  var scratch = copy heap
  _ = scratch.collect(costs, 1 << 40)
  scratch.begin_cycle()
  _ = scratch.collect(costs, 1 << 40)
  scratch.capacity() - scratch.free_chunks()
}
