// How long slots can be, and how close together, if they're to leave the tasks enough time.
import ./controller { Controller, Nanos, nanos_per_micro }
import ./schedule { Slots }

// Long slots could have billions of lengths, so every one is tried only up to this many
// microseconds. Beyond it, those that are tried are about 1 part in `sampling` apart.
const exact_micros = 100_000
const sampling = 4096

// Whole microseconds, from the shortest slot that can take a step to the longest that could work.
pub fn slot_lengths(controller: Controller) -> List<Nanos> {
  var limit: Int = controller.collector.longest_slot
  for task in controller.tasks {
    limit = min(limit, task.deadline - task.jitter - task.running_time)
  }

  shortest = controller.collector.shortest_slot().ceil_div(nanos_per_micro)
  longest = limit / nanos_per_micro
  var lengths = List<Nanos>()
  for micros in shortest..=min(longest, exact_micros) { lengths.push(micros * nanos_per_micro) }

  var sample = shortest
  while sample <= longest {
    if sample > exact_micros { lengths.push(sample * nanos_per_micro) }
    sample += 1 + (sample - shortest) / sampling
  }

  lengths
}

// Slots of this length, as close together as the windows and the deadlines allow. Once a period is
// longer than any of those, a still longer one can't help.
pub fn densest_slots(controller: Controller, length: Nanos) -> Slots? {
  limit = controller.longest_span()
  var period = try first_time_where(length, limit, period => {
    suits_windows(controller, Slots { length, period })
  })

  // The lowest priority usually decides, and then each of the others takes one test.
  for position in reverse 0..controller.tasks.size {
    period = try first_time_where(period, limit, longer => {
      suits_deadline(controller, Slots { length, period: longer }, position)
    })
  }

  Slots { length, period }
}

pub fn suits_windows(controller: Controller, slots: Slots) -> Bool {
  controller.windows.all(window => slots.least_left(window.length) >= window.reserved)
}

pub fn suits_every_task(controller: Controller, slots: Slots) -> Bool {
  for position in reverse 0..controller.tasks.size {
    if not suits_deadline(controller, slots, position) { return false }
  }

  true
}

fn suits_deadline(controller: Controller, slots: Slots, position: Size) -> Bool {
  schedule.response_time(slots, controller.tasks, position) is not none
}

// The first time from `low` to `high`, in steps of a microsecond, that passes a test. Every later
// time has to pass it too.
pub fn first_time_where(low: Nanos, high: Nanos, passes: fn(Nanos) -> Bool) -> Nanos? {
  if passes(low) { return low }

  var failing = 0, passing = (high - low) / nanos_per_micro
  if not passes(low + passing * nanos_per_micro) { return none }
  while passing - failing > 1 {
    middle = (failing + passing) / 2
    if passes(low + middle * nanos_per_micro) { passing = middle } else { failing = middle }
  }

  low + passing * nanos_per_micro
}
