// What the collector's slots leave for the tasks, at worst.
part schedule_proofs

import ./controller { Nanos, NanosOrZero, Task }
import ./fixed_point

// A slot begins at each multiple of `period`, and preempts every task.
pub data Slots { length: Nanos, period: Nanos } where length <= period

// The time that slots cover from the start until `time`.
pub spec fn Slots.time_before(self, time: Int) -> Int {
  time / @period * @length + min(time % @period, @length)
}

// The least time that the slots leave in a window of this length, wherever it begins.
pub fn Slots.least_left(self, window: Nanos) -> Int {
  claim result == window - @time_before(window)
  claim every start: Int {
    if start >= 0 {
      result <= window - (@time_before(start + window) - @time_before(start))
    }
  }

  prove every start: Int {
    if start >= 0 {
      @time_before(start + window) <= @time_before(start) + @time_before(window)
    }
  } by {
    first_window_is_worst(self, start, window)
  }

  window - window / @period * @length - min(window % @period, @length)
}

proof fn first_window_is_worst(slots: Slots, start: Int, window: Int) {
  require start >= 0, window >= 0
  claim slots.time_before(start + window) <= slots.time_before(start) + slots.time_before(window)

  period = slots.period
  carry = if start % period + window % period >= period { 1 } else { 0 }
  prove (start + window) / period == start / period + window / period + carry
}

// The longest that a job of the task at this position can take from its period's start to its
// end, or none if it may miss its deadline. The worst case is its latest release, just after a
// lower task has locked, together with a slot and the latest release of every higher task, whose
// next jobs then come on time.
pub fn response_time(slots: Slots?, tasks: [Task], position: Size) -> Nanos? {
  require position < tasks.size
  claim if result is some(time) { ends_within(slots, tasks, position, time) }

  task = tasks[position]
  blocking = longest_lock(tasks[position + 1..])
  span = try fixed_point.find(task.deadline - task.jitter, span => {
    i128(task.running_time) + blocking + preemption(slots, tasks[..position], span)
  })

  task.jitter + span
}

// The tasks that may miss their deadlines, with these slots or with none, by priority.
pub fn late_tasks(slots: Slots?, tasks: [Task]) -> List<Task> {
  claim result.is_empty()
    == every position in 0..tasks.size { response_time(slots, tasks, position) is not none }

  // If none is late, each task has a time within its deadline that's enough for its job.
  claim if result.is_empty() {
    every position, task in tasks {
      any time in 1..=task.deadline { ends_within(slots, tasks, position, time) }
    }
  }

  var late = List<Task>()
  for position, task in tasks {
    if response_time(slots, tasks, position) is none { late.push(task) }
  }

  late
}

// Whether `time` is within the deadline, and the span that it leaves after the latest release has
// time for a job, for any lower task's lock, and for all that can preempt it.
pub spec fn ends_within(slots: Slots?, tasks: [Task], position: Int, time: Int) -> Bool {
  task = tasks.get(position) else return false
  span = time - task.jitter
  spare = span - task.running_time - slot_time(slots, span) - job_time(tasks[..position], span)
  task.jitter < time <= task.deadline
    and spare >= 0
    and every lower in tasks[position + 1..] { lower.lock <= spare }
}

spec fn slot_time(slots: Slots?, span: Int) -> Int {
  if slots is some(given) { span.ceil_div(given.period) * given.length } else { 0 }
}

spec fn job_time(tasks: [Task], span: Int) -> Int {
  tasks.sum(task => (span + task.jitter).ceil_div(task.period) * task.running_time)
}

fn longest_lock(tasks: [Task]) -> NanosOrZero {
  claim every task in tasks { task.lock <= result }

  var longest: NanosOrZero = 0
  for task in tasks { longest = max(longest, task.lock) }
  longest
}

fn preemption(slots: Slots?, higher: [Task], span: Size) -> i128 {
  claim result == slot_time(slots, span) + job_time(higher, span)

  in_slots = if slots is some(given) { i128(span.ceil_div(given.period)) * given.length } else { 0 }
  in_slots
    + higher.sum(other => i128((span + other.jitter).ceil_div(other.period)) * other.running_time)
}
