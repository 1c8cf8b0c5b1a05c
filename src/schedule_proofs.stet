// Shows that no job outlasts its response time, in terms of any history of the processor that keeps
// to the declared limits, and not of the formula.
//
// While a task or a higher one has work waiting, each nanosecond goes to that work, to a slot, or
// to the one lock that a lower task was already in. The span has time for all of those, so the
// waiting work runs out at least once in every span.
part of schedule

pub spec data ReleasedJob { period_start: Int, release: Int, running_time: Int }

// One nanosecond of the processor.
pub spec data Tick {
  // The task at this position runs, unless it's paused. One past the last means that none does.
  task: Int,
  is_paused: Bool,  // The collector has the processor.
  lock_left: Int,   // This much remains of a locked stretch that began in an earlier tick.
}

// Each task's jobs, by its position, and what the processor did.
pub spec data History { jobs: List<List<ReleasedJob>>, ticks: List<Tick> }

// The running time of the jobs that were released before this time.
pub spec fn released(jobs: [ReleasedJob], time: Int) -> Int {
  jobs.sum(job => if job.release < time { job.running_time } else { 0 })
}

// How long the task at this position had run by this time.
pub spec fn History.ran(self, position: Int, time: Int) -> Int {
  tick = @ticks.get(time - 1) else return 0
  @ran(position, time - 1) + if tick.task == position and not tick.is_paused { 1 } else { 0 }
}

// The work that a task had been given before this time, and had yet to do.
pub spec fn History.owed(self, position: Int, time: Int) -> Int {
  released(@jobs.get(position) else [], time) - @ran(position, time)
}

// A task does its jobs in order, so one has ended when it has run for all that came no later.
pub spec fn History.has_ended(self, position: Int, job: ReleasedJob, time: Int) -> Bool {
  @ran(position, time) >= released(@jobs.get(position) else [], job.release + 1)
}

// The jobs can have any phase, and any releases and running times within the task's limits.
pub spec fn are_allowed(jobs: [ReleasedJob], task: Task) -> Bool {
  (every job in jobs {
    0 <= job.period_start <= job.release <= job.period_start + task.jitter
      and 0 <= job.running_time <= task.running_time
  })
    and every at in 1..jobs.size {
      jobs[at].period_start >= jobs[at - 1].period_start + task.period
    }
}

// The collector only runs in its slots. A task may lock whenever it runs, for up to its limit, and
// outside a locked stretch it runs only if no higher task has work waiting.
pub spec fn History.is_allowed_at(self, slots: Slots, tasks: [Task], time: Int) -> Bool {
  tick = @ticks.get(time) else return true
  limit = if tasks.get(tick.task) is some(task) { task.lock } else { 0 }
  0 <= tick.lock_left <= limit
    and (if tick.is_paused { time % slots.period < slots.length })
    and (if not tick.is_paused and tick.lock_left == 0 {
      every higher in 0..min(tick.task, tasks.size) {
        released(@jobs.get(higher) else [], time + 1) <= @ran(higher, time)
      }
    })
    and 0 <= tick.task
    and if @ticks.get(time + 1) is some(next) and next.lock_left > 0 { tick.leads_to(next) }
}

// A locked stretch goes on in the same task. It stands still in a pause, and otherwise runs down.
pub spec fn Tick.leads_to(self, next: Tick) -> Bool {
  next.task == @task
    and if @is_paused {
      next.lock_left == @lock_left
    } else {
      @lock_left == 0 or next.lock_left == @lock_left - 1
    }
}

pub spec fn History.is_allowed(self, slots: Slots, tasks: [Task]) -> Bool {
  @jobs.size == tasks.size
    and (every position, task in tasks { are_allowed(@jobs[position], task) })
    and (every time in 0..@ticks.size { @is_allowed_at(slots, tasks, time) })
    and every position in 0..tasks.size {
      every time in 0..=@ticks.size { @owed(position, time) >= 0 }
    }
}

// However phases, releases and locks fall, a job ends within the time that has room for it.
pub proof fn job_ends_in_time(
  slots: Slots,
  tasks: [Task],
  history: History,
  position: Int,
  time: Int,
  job: ReleasedJob,
) {
  require history.is_allowed(slots, tasks), ends_within(slots, tasks, position, time)
  require history.jobs[position].has(job), job.period_start + time <= history.ticks.size

  claim history.has_ended(position, job, job.period_start + time)

  end = job.period_start + time
  caught_up = history.last_caught_up(position + 1, end)
  work_runs_out(slots, tasks, history, position, time, end)
  prove job.release < caught_up  // So this job was among the work that ran out.
  none_is_owed(slots, tasks, history, position, caught_up)
}

// The rules above aren't so strict that they rule out the cases that matter. Here a lower task
// locks just before a late release, a slot pauses it, and it resumes first.
pub proof fn a_blocked_job_is_allowed(urgent: Task, logger: Task) {
  require urgent.running_time == 1 and urgent.jitter == 2
  require logger.running_time == 3 and logger.lock == 3

  spec history = History {
    jobs: [
      [ReleasedJob { period_start: 0, release: 2, running_time: 1 }],
      [ReleasedJob { period_start: 0, release: 0, running_time: 3 }],
    ],
    ticks: [
      Tick { task: 2, is_paused: true, lock_left: 0 },
      Tick { task: 1, is_paused: false, lock_left: 0 },
      Tick { task: 1, is_paused: false, lock_left: 2 },
      Tick { task: 1, is_paused: true, lock_left: 1 },
      Tick { task: 1, is_paused: false, lock_left: 1 },
      Tick { task: 0, is_paused: false, lock_left: 0 },
    ],
  }

  claim history.is_allowed(Slots { length: 1, period: 3 }, [urgent, logger])
  claim not history.has_ended(0, history.jobs[0][0], 5)
    and history.has_ended(0, history.jobs[0][0], 6)
}

// These are totals for the highest `count` tasks.
spec fn History.all_ran(self, count: Int, time: Int) -> Int {
  if count <= 0 { 0 } else { @all_ran(count - 1, time) + @ran(count - 1, time) }
}

spec fn History.all_owed(self, count: Int, time: Int) -> Int {
  if count <= 0 { 0 } else { @all_owed(count - 1, time) + @owed(count - 1, time) }
}

// The latest time, up to this one, at which those tasks had done all that they'd been given.
spec fn History.last_caught_up(self, count: Int, time: Int) -> Int {
  claim if time >= 0 { 0 <= result <= time }
  claim result == 0 or @all_owed(count, result) <= 0

  if time <= 0 { return 0 }
  if @all_owed(count, time) <= 0 { time } else { @last_caught_up(count, time - 1) }
}

// What's left of a lock that holds those tasks off.
spec fn History.blocking(self, count: Int, time: Int) -> Int {
  if @ticks.get(time) is some(tick) and tick.task >= count { tick.lock_left } else { 0 }
}

proof fn work_runs_out(
  slots: Slots,
  tasks: [Task],
  history: History,
  position: Int,
  time: Int,
  now: Int,
) {
  require history.is_allowed(slots, tasks), ends_within(slots, tasks, position, time)
  require 0 <= now <= history.ticks.size

  claim now - history.last_caught_up(position + 1, now) < time - tasks[position].jitter

  if now == 0 { return }
  work_runs_out(slots, tasks, history, position, time, now - 1)
  count = position + 1
  span = time - tasks[position].jitter
  start = history.last_caught_up(count, now)
  if now - start != span { return }

  time_is_accounted_for(slots, tasks, history, count, now)
  none_is_owed(slots, tasks, history, count, start)
  first_window_is_worst(slots, start, span)
  prove slots.time_before(span) <= slot_time(slots, span)
  releases_fit(slots, tasks, history, count, start, span)

  // The span ends by the deadline, so it has only one of the task's own jobs.
  prove (span + tasks[position].jitter).ceil_div(tasks[position].period) == 1
}

// Since the tasks were last caught up, every nanosecond has gone to them, a slot or that one lock.
proof fn time_is_accounted_for(
  slots: Slots,
  tasks: [Task],
  history: History,
  count: Int,
  now: Int,
) {
  require history.is_allowed(slots, tasks), 0 <= count <= tasks.size, 0 <= now <= history.ticks.size

  spec start = history.last_caught_up(count, now)
  claim now - start
    <= (history.all_ran(count, now) - history.all_ran(count, start))
      + (slots.time_before(now) - slots.time_before(start))
      + (history.blocking(count, start) - history.blocking(count, now))

  if start == now { return }
  time_is_accounted_for(slots, tasks, history, count, now - 1)
  one_tick_passes(history, count, now - 1)
  one_slot_tick_passes(slots, now - 1)
}

proof fn one_tick_passes(history: History, count: Int, time: Int) {
  require 0 <= time < history.ticks.size, 0 <= count

  spec tick = history.ticks[time]
  claim history.all_ran(count, time + 1)
    == history.all_ran(count, time)
      + if 0 <= tick.task < count and not tick.is_paused { 1 } else { 0 }
  claim if history.all_owed(count, time + 1) > 0 {
    any position in 0..count {
      released(history.jobs.get(position) else [], time + 1) > history.ran(position, time)
    }
  }

  if count > 0 { one_tick_passes(history, count - 1, time) }
}

proof fn one_slot_tick_passes(slots: Slots, time: Int) {
  require time >= 0

  claim slots.time_before(time + 1)
    == slots.time_before(time) + if time % slots.period < slots.length { 1 } else { 0 }
}

proof fn none_is_owed(slots: Slots, tasks: [Task], history: History, count: Int, time: Int) {
  require history.is_allowed(slots, tasks),
    0 <= count <= tasks.size,
    0 <= time <= history.ticks.size

  claim history.all_owed(count, time) >= 0
  claim if time == 0 { history.all_owed(count, time) == 0 }

  if count > 0 { none_is_owed(slots, tasks, history, count - 1, time) }
}

proof fn releases_fit(
  slots: Slots,
  tasks: [Task],
  history: History,
  count: Int,
  start: Int,
  span: Int,
) {
  require history.is_allowed(slots, tasks), 0 <= count <= tasks.size, span > 0

  claim history.all_owed(count, start + span) + history.all_ran(count, start + span)
    <= history.all_owed(count, start)
      + history.all_ran(count, start)
      + job_time(tasks[..count], span)

  if count == 0 { return }
  releases_fit(slots, tasks, history, count - 1, start, span)
  task_releases_fit(history.jobs[count - 1], tasks[count - 1], start, start + span, start + span)
}

// Each job that's released from `start` until `end` has a period that begins before `limit`.
proof fn task_releases_fit(jobs: [ReleasedJob], task: Task, start: Int, end: Int, limit: Int) {
  require are_allowed(jobs, task), start <= end, limit + task.jitter + task.period > start
  require if jobs.last() is some(last) { limit >= end or last.period_start < limit }

  claim released(jobs, end) - released(jobs, start)
    <= (limit - start + task.jitter).ceil_div(task.period) * task.running_time

  job = jobs.last() else return
  earlier = jobs[..jobs.size - 1]
  if start <= job.release < end {
    task_releases_fit(earlier, task, start, end, job.period_start + 1 - task.period)
  } else {
    task_releases_fit(earlier, task, start, end, limit)
  }
}
