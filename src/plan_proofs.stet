// Shows that a cycle is long enough, an accepted heap is large enough and no job is late, in terms
// of the actual jobs and arrays of any workload, and not of the formulas that sized them.
part of plan

pub spec data AllocatingJob { period_start: Int, arrays: List<ArrayBytes> }

// What one task has live when a cycle begins, and its jobs that run in that cycle or the next. A
// job that was already running has all its arrays here, including those that it held as the cycle
// began.
pub spec data Usage { live: List<ArrayBytes>, jobs: List<AllocatingJob> }

pub spec fn chunks_of(layout: Layout, arrays: [ArrayBytes]) -> Int {
  arrays.sum(size => layout.array_chunks(size))
}

pub spec fn Usage.chunks(self, layout: Layout) -> Int {
  chunks_of(layout, @live) + @jobs.sum(job => chunks_of(layout, job.arrays))
}

// The task keeps to its declared limits, and each job can be running between `from` and `to`.
pub spec fn Usage.is_allowed(self, task: Task, from: Int, to: Int) -> Bool {
  @live.size <= task.live.arrays
    and @live.sum() <= task.live.bytes
    and (every job in @jobs {
      job.arrays.size <= task.allocation.arrays and job.arrays.sum() <= task.allocation.bytes
    })
    and (every job in @jobs {
      job.period_start + task.deadline >= from and job.period_start < to
    })
    and every at in 1..@jobs.size {
      @jobs[at].period_start >= @jobs[at - 1].period_start + task.period
    }
}

// However the tasks are phased and whatever sizes they choose, an accepted heap holds all that
// they can reach when a cycle begins, and all that's allocated until the next one ends.
pub proof fn accepted_heap_holds_two_cycles(plan: Plan, from: Int, usages: [Usage]) {
  require plan.refusals().is_empty()
  require usages.size == plan.controller.tasks.size
  require every at, usage in usages {
    usage.is_allowed(plan.controller.tasks[at], from, from + 2 * plan.cycle)
  }

  claim usages.sum(usage => usage.chunks(plan.controller.layout)) <= plan.heap_chunks

  tasks_are_covered(plan.controller.layout, plan.controller.tasks, usages, from, 2 * plan.cycle)
}

// So the collector's own heap has room for the next array. `usages` covers the chunks that the last
// cycle kept, those that were allocated since, and that array. The heap's claims show that every
// other chunk is free, and `split_array.allocate` needs no more than that.
pub proof fn accepted_heap_has_room(
  plan: Plan,
  heap: ChunkHeap,
  from: Int,
  usages: [Usage],
  size: ArrayBytes,
) {
  require plan.refusals().is_empty() and heap.capacity() == plan.heap_chunks
  require heap.layout == plan.controller.layout
  require usages.size == plan.controller.tasks.size
  require every at, usage in usages {
    usage.is_allowed(plan.controller.tasks[at], from, from + 2 * plan.cycle)
  }

  require heap.kept_before + heap.fresh_chunks + heap.layout.array_chunks(size)
    <= usages.sum(usage => usage.chunks(heap.layout))

  claim heap.free_chunks() >= heap.layout.array_chunks(size)

  accepted_heap_holds_two_cycles(plan, from, usages)
}

// All that one task can reach at some instant: its live data, and its running job's arrays.
pub spec data Holding { live: List<ArrayBytes>, working: List<ArrayBytes> }

pub spec fn Holding.is_allowed(self, task: Task) -> Bool {
  @live.size <= task.live.arrays
    and @live.sum() <= task.live.bytes
    and @working.size <= task.allocation.arrays
    and @working.sum() <= task.allocation.bytes
}

// It takes a step to mark each of the task's three roots, and each of its chunks.
pub spec fn Holding.marks(self, layout: Layout) -> Int {
  3 + chunks_of(layout, @live) + chunks_of(layout, @working)
}

// Whatever the tasks hold when a cycle begins, its slots have time to mark that and sweep the heap.
pub proof fn cycle_has_time_for_all_that_is_held(plan: Plan, holdings: [Holding]) {
  require holdings.size == plan.controller.tasks.size
  require every at, holding in holdings { holding.is_allowed(plan.controller.tasks[at]) }

  spec collector = plan.controller.collector
  claim holdings.sum(holding => holding.marks(plan.controller.layout)) * collector.steps.mark
      + plan.heap_chunks * collector.steps.sweep
    <= plan.cycle / plan.slots.period * work_per_slot(collector, plan.slots.length)

  holdings_are_covered(plan.controller.layout, plan.controller.tasks, holdings)
}

// However phases, releases and locks fall, a job ends within the response time that's reported, and
// so by its deadline. The claims of `late_tasks` show that an accepted plan has one for every task.
pub proof fn job_ends_within_its_response_time(
  plan: Plan,
  history: schedule.History,
  position: Size,
  job: schedule.ReleasedJob,
  time: Nanos,
) {
  require history.is_allowed(plan.slots, plan.controller.tasks)
  require position < history.jobs.size and history.jobs[position].has(job)
  require plan.response_time(position) == time and job.period_start + time <= history.ticks.size

  claim history.has_ended(position, job, job.period_start + time)
  claim time <= plan.controller.tasks[position].deadline

  schedule.job_ends_in_time(plan.slots, plan.controller.tasks, history, position, time, job)
}

proof fn holdings_are_covered(layout: Layout, tasks: [Task], holdings: [Holding]) {
  require holdings.size == tasks.size
  require every at, holding in holdings { holding.is_allowed(tasks[at]) }

  claim holdings.sum(holding => holding.marks(layout))
    <= 3 * tasks.size
      + tasks.sum(task => layout.budget_chunks(task.live))
      + tasks.sum(task => layout.budget_chunks(task.allocation))

  if tasks.is_empty() { return }
  last = tasks.size - 1
  holdings_are_covered(layout, tasks[..last], holdings[..last])
  budget_covers_any_arrays(layout, tasks[last].live, holdings[last].live)
  budget_covers_any_arrays(layout, tasks[last].allocation, holdings[last].working)
}

proof fn tasks_are_covered(layout: Layout, tasks: [Task], usages: [Usage], from: Int, span: Size) {
  require usages.size == tasks.size
  require every at, usage in usages { usage.is_allowed(tasks[at], from, from + span) }

  claim usages.sum(usage => usage.chunks(layout)) <= most_in_use(layout, tasks, span)

  if tasks.is_empty() { return }
  last = tasks.size - 1
  tasks_are_covered(layout, tasks[..last], usages[..last], from, span)
  task_is_covered(layout, tasks[last], usages[last], from, span)
}

proof fn task_is_covered(layout: Layout, task: Task, usage: Usage, from: Int, span: Size) {
  require usage.is_allowed(task, from, from + span)

  claim usage.chunks(layout)
    <= layout.budget_chunks(task.live)
      + most_jobs(task, span) * layout.budget_chunks(task.allocation)

  budget_covers_any_arrays(layout, task.live, usage.live)
  per_job = layout.budget_chunks(task.allocation)
  prove every job in usage.jobs { chunks_of(layout, job.arrays) <= per_job } by {
    budget_covers_any_arrays(layout, task.allocation, job.arrays)
  }

  prove usage.jobs.sum(job => chunks_of(layout, job.arrays)) <= usage.jobs.size * per_job
  if not usage.jobs.is_empty() {
    periods_are_spread(usage.jobs, task.period, usage.jobs.size - 1)
  }

  prove usage.jobs.size <= most_jobs(task, span)
}

proof fn periods_are_spread(jobs: [AllocatingJob], period: Int, last: Int) {
  require 0 <= last < jobs.size
  require every at in 1..jobs.size { jobs[at].period_start >= jobs[at - 1].period_start + period }

  claim jobs[last].period_start >= jobs[0].period_start + last * period

  if last > 0 { periods_are_spread(jobs, period, last - 1) }
}
