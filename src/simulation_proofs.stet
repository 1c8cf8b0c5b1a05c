// Why a run never exhausts an accepted heap. The heap's room is set against all that the tasks may
// still allocate, which only shrinks as they run, until the next cycle begins.
part of simulation

// The heap is large enough, and no cycle has begun with more live data than was declared.
spec fn Machine.must_have_room(self) -> Bool {
  @plan.heap_chunks >= needed(@plan) and @most_live <= live_chunks(@plan.controller)
}

// There's room for all that the tasks may allocate until the next cycle begins. And what this cycle
// keeps leaves room for all that they may allocate until the one after that.
spec fn Machine.has_room_for_two_cycles(self) -> Bool {
  kept = @heap.snapshot.reachable_count() + @heap.fresh_chunks
  if @must_have_room() {
    pending(@tasks, @heap.layout, @next_cycle) <= @heap.sure_room()
      and kept + pending(@tasks, @heap.layout, @next_cycle + @plan.cycle) <= @plan.heap_chunks
  }
}

spec fn Machine.is_unstarted(self) -> Bool {
  @now == 0
    and @next_event == 0
    and @next_cycle == 0
    and @heap.snapshot.reachable_count() == 0
    and @heap.kept_before == 0
    and @heap.fresh_chunks == 0
    and every task in @tasks { task.workload.time_owed() == 0 and task.next_period == 0 }
}

spec fn Machine.is_up_to_date(self) -> Bool {
  every task in @tasks {
    task.is_up_to_date(@now) and @next_event <= task.quiet_until()
  }
}

// Before this time, the task neither begins a period nor misses a deadline.
spec fn RunningTask.quiet_until(self) -> Int {
  task = @workload.task
  if @workload.time_owed() > 0 { @next_period - task.period + task.deadline } else { @next_period }
}

// Before a run's first slot, a task's first job may be due but not yet begun.
spec fn RunningTask.is_up_to_date(self, now: Int) -> Bool {
  @quiet_until() > now or (@next_period == now and @workload.time_owed() == 0)
}

// A job that's due may not have begun yet, and its deadline counts too.
spec fn RunningTask.has_no_overdue_job(self, now: Int) -> Bool {
  task = @workload.task
  now <= @next_period + task.deadline
    and if @workload.time_owed() > 0 { now <= @next_period - task.period + task.deadline }
}

// The most chunks that a task may still allocate, in its current job and in those whose periods
// begin by the time `until`.
spec fn RunningTask.pending(self, layout: Layout, until: Int) -> Int {
  task = @workload.task
  periods = if @next_period > until { 0 } else { (until - @next_period) / task.period + 1 }
  @workload.allowance(layout) + periods * layout.budget_chunks(task.allocation)
}

spec fn pending(running: [RunningTask], layout: Layout, until: Int) -> Int {
  running.sum(task => task.pending(layout, until))
}

spec fn working(running: [RunningTask], layout: Layout) -> Int {
  running.sum(task => task.workload.working_chunks(layout))
}

spec fn are_running(running: [RunningTask], tasks: [Task]) -> Bool {
  running.size == tasks.size and every at, task in tasks { running[at].workload.task == task }
}

spec fn needed(plan: Plan) -> Int {
  most_in_use(plan.controller.layout, plan.controller.tasks, 2 * plan.cycle)
}

spec fn live_total(layout: Layout, tasks: [Task]) -> Int {
  tasks.sum(task => layout.budget_chunks(task.live))
}

// The plan's bound covers the live data, what the running jobs hold, and all that's pending for up
// to two cycles from now.
proof fn two_cycles_cover(plan: Plan, running: [RunningTask], now: Int, until: Int) {
  require are_running(running, plan.controller.tasks), until <= now + 2 * plan.cycle
  require every task in running { task.is_up_to_date(now) }

  spec layout = plan.controller.layout
  claim 0 <= working(running, layout) <= job_chunks(plan.controller)
  claim live_chunks(plan.controller) + working(running, layout) + pending(running, layout, until)
    <= needed(plan)

  span_covers(layout, plan.controller.tasks, running, now, until, 2 * plan.cycle)
}

proof fn span_covers(
  layout: Layout,
  tasks: [Task],
  running: [RunningTask],
  now: Int,
  until: Int,
  span: Size,
) {
  require are_running(running, tasks), until <= now + span
  require every task in running { task.is_up_to_date(now) }

  claim 0 <= working(running, layout) <= tasks.sum(task => layout.budget_chunks(task.allocation))
  claim live_total(layout, tasks) + working(running, layout) + pending(running, layout, until)
    <= most_in_use(layout, tasks, span)

  if tasks.is_empty() { return }
  last = tasks.size - 1
  span_covers(layout, tasks[..last], running[..last], now, until, span)
  span_covers_task(layout, running[last], now, until, span)
  allowance_is_within_limit(running[last].workload, layout)
}

proof fn span_covers_task(layout: Layout, running: RunningTask, now: Int, until: Int, span: Size) {
  require running.is_up_to_date(now), until <= now + span

  claim running.workload.working_chunks(layout) + running.pending(layout, until)
    <= (span + running.workload.task.deadline).ceil_div(running.workload.task.period)
      * layout.budget_chunks(running.workload.task.allocation)
}

proof fn live_data_fits(plan: Plan, last: Int) {
  require 0 <= last < plan.controller.tasks.size

  claim live_total(plan.controller.layout, plan.controller.tasks[..last + 1]) <= needed(plan)
}

proof fn pending_covers_each_job(running: [RunningTask], layout: Layout, until: Int) {
  claim every task in running {
    task.workload.allowance(layout) <= pending(running, layout, until)
  }
}

proof fn slot_is_in_cycle(plan: Plan, start: Int, next_cycle: Int) {
  require start >= 0, start % plan.slots.period == 0
  require next_cycle % plan.cycle == 0, start <= next_cycle < start + plan.cycle

  claim (start % plan.cycle == 0) == (start == next_cycle)
  claim start + plan.slots.period
    <= if start == next_cycle { start + plan.cycle } else { next_cycle }
  claim (next_cycle + plan.cycle) % plan.cycle == 0
}
