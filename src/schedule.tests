import ./samples { plain_task }

type Small = Int where 1 <= it <= 40
type Brief = Int where 1 <= it <= 4
type Extra = Int where 0 <= it <= 10
data Timing { period: Small, running_time: Brief, slack: Extra, jitter: Extra, lock: Extra }
type Timings = List<Timing> where 1 <= it.size <= 4

test "a window holds one more slot than its whole periods, or a part of one" {
  slots = Slots { length: 3, period: 10 }
  expect [1, 3, 4, 10, 12, 25].map(window => slots.least_left(window)) == [0, 0, 1, 7, 7, 16]
}

test "a job may end exactly at its deadline" {
  slots = Slots { length: 1, period: 5 }
  expect response_time(slots, [plain_task(10, 8)], 0) == 10
  expect response_time(slots, [plain_task(10, 9)], 0) is none
  expect response_time(slots, [Task { ..plain_task(20, 8), deadline: 10 }], 0) == 10
  expect response_time(slots, [Task { ..plain_task(20, 8), deadline: 9 }], 0) is none
}

// Runs everything from a common release, a tick at a time, until one task's first job ends.
// Each task's first job is as late as it may be, and the rest are on time. The longest lock below
// that task has just begun.
fn first_response(slots: Slots?, tasks: [Task], position: Size) -> Int? {
  var owed = List.filled(tasks.size, 0)
  var lock_left = tasks[position + 1..].map(task => task.lock).max() else 0
  for tick in 0..tasks[position].deadline - tasks[position].jitter {
    for at, task in tasks {
      if tick == 0 or (tick + task.jitter) % task.period == 0 { owed[at] += task.running_time }
    }

    if slots is some(given) and tick % given.period < given.length { continue }
    if lock_left > 0 {
      lock_left -= 1
    } else if owed.find_where(time => time > 0) is some(at) {
      owed[at] -= 1
    }

    if owed[position] == 0 { return tasks[position].jitter + tick + 1 }
  }

  none
}

fn Timing.to_task(self) -> Task {
  deadline = @period - @slack % @period
  lock = @lock % (@running_time + 1)
  Task { ..plain_task(@period, @running_time), deadline, jitter: @jitter % deadline, lock }
}

test "a response time is what a tick-by-tick schedule gives" (
  length: Brief,
  gap: Small,
  timings: Timings,
) {
  slots: Slots? = each(some(Slots { length, period: length + gap - 1 }), none)
  tasks = timings.map(timing => timing.to_task())
  for position in 0..tasks.size {
    expect response_time(slots, tasks, position) == first_response(slots, tasks, position)
  }
}
