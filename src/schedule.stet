// What the collector's slots leave for the tasks, at worst.
import ./controller { Nanos, Task }
import ./fixed_point

// A slot begins at each multiple of `period`, and preempts every task.
pub data Slots { length: Nanos, period: Nanos } where length <= period

// The time that slots cover from the start until `time`.
pub spec fn Slots.time_before(self, time: Int) -> Int {
  time / @period * @length + min(time % @period, @length)
}

// The least time that the slots leave in a window of this length, wherever it begins.
pub fn Slots.least_left(self, window: Nanos) -> Int {
  claim result == window - @time_before(window)
  claim every start: Int {
    if start >= 0 {
      result <= window - (@time_before(start + window) - @time_before(start))
    }
  }

  prove every start: Int {
    if start >= 0 {
      @time_before(start + window) <= @time_before(start) + @time_before(window)
    }
  } by {
    first_window_is_worst(self, start, window)
  }

  window - window / @period * @length - min(window % @period, @length)
}

proof fn first_window_is_worst(slots: Slots, start: Int, window: Int) {
  require start >= 0, window >= 0
  claim slots.time_before(start + window) <= slots.time_before(start) + slots.time_before(window)

  period = slots.period
  carry = if start % period + window % period >= period { 1 } else { 0 }
  prove (start + window) / period == start / period + window / period + carry
}

// The longest that a job can take from its period's start to its end, or none if it may miss its
// deadline. The worst case is its latest release, together with a slot and with the latest release
// of every task that has priority, whose next jobs then come on time.
pub fn response_time(slots: Slots, task: Task, higher: [Task]) -> Nanos? {
  claim if result is some(time) {
    task.jitter < time <= task.deadline and fits_in(slots, task, higher, time - task.jitter)
  }

  limit = task.deadline - task.jitter
  task.jitter + try fixed_point.find(limit, span => demand(slots, task, higher, span))
}

// Whether there's time in `span` for a job, and for all that can begin then and preempt it.
pub spec fn fits_in(slots: Slots, task: Task, higher: [Task], span: Int) -> Bool {
  span
    >= task.running_time
      + span.ceil_div(slots.period) * slots.length
      + higher.sum(other => (span + other.jitter).ceil_div(other.period) * other.running_time)
}

fn demand(slots: Slots, task: Task, higher: [Task], span: Size) -> i128 {
  i128(task.running_time)
    + i128(span.ceil_div(slots.period)) * slots.length
    + higher.sum(other => i128((span + other.jitter).ceil_div(other.period)) * other.running_time)
}
