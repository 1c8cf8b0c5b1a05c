import ./layout { Budget }

type Small = Int where 1 <= it <= 40
type Brief = Int where 1 <= it <= 4
type Extra = Int where 0 <= it <= 10
data Timing { period: Small, running_time: Brief, slack: Extra, jitter: Extra }
type Timings = List<Timing> where 1 <= it.size <= 4

fn task_with(period: Nanos, running_time: Nanos) -> Task {
  nothing = Budget { bytes: 0, arrays: 0 }
  Task { name: "task", period, deadline: period, running_time, allocation: nothing, live: nothing }
}

test "a window holds one more slot than its whole periods, or a part of one" {
  slots = Slots { length: 3, period: 10 }
  expect [1, 3, 4, 10, 12, 25].map(window => slots.least_left(window)) == [0, 0, 1, 7, 7, 16]
}

test "a job may end exactly at its deadline" {
  slots = Slots { length: 1, period: 5 }
  expect response_time(slots, task_with(10, 8), []) == 10
  expect response_time(slots, task_with(10, 9), []) is none
  expect response_time(slots, Task { ..task_with(20, 8), deadline: 10 }, []) == 10
  expect response_time(slots, Task { ..task_with(20, 8), deadline: 9 }, []) is none
}

// Runs everything from a common release, a tick at a time, until the last task's first job ends.
// Each task's first job is as late as it may be, and the rest are on time.
fn first_response(slots: Slots, tasks: [Task]) -> Int? {
  last = tasks.size - 1
  var owed = List.filled(tasks.size, 0)
  for tick in 0..tasks[last].deadline - tasks[last].jitter {
    for at, task in tasks {
      if tick == 0 or (tick + task.jitter) % task.period == 0 { owed[at] += task.running_time }
    }

    if tick % slots.period < slots.length { continue }
    if owed.find_where(time => time > 0) is some(at) { owed[at] -= 1 }
    if owed[last] == 0 { return tasks[last].jitter + tick + 1 }
  }

  none
}

fn Timing.to_task(self) -> Task {
  deadline = @period - @slack % @period
  Task { ..task_with(@period, @running_time), deadline, jitter: @jitter % deadline }
}

test "a response time is what a tick-by-tick schedule gives" (
  length: Brief,
  gap: Small,
  timings: Timings,
) {
  slots = Slots { length, period: length + gap - 1 }
  tasks = timings.map(timing => timing.to_task())
  last = tasks.size - 1
  expect response_time(slots, tasks[last], tasks[..last]) == first_response(slots, tasks)
}
