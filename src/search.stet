// Chooses slots and a heap. This only proposes plans, and `Plan.refusals` decides.
import ./controller { Controller, Nanos, max_nanos, nanos_per_micro }
import ./fixed_point
import ./plan { Plan }
import ./schedule { Slots }
import ./tags { ChunkCount, max_chunks }

pub type NoPlan = no_time_for_slots | cannot_keep_up | unsuitable_heap(smallest: ChunkCount)

// Finds the slots that take the least of the processor while keeping a heap of this size safe. If
// there's no size, it uses the smallest that any slots allow.
pub fn find_plan(controller: Controller, heap_chunks: ChunkCount?) -> Plan {
  claim if succeeds {
    result.refusals().is_empty() and result.controller == controller
  }

  claim if succeeds and heap_chunks is some(chosen) { result.heap_chunks == chosen }

  options = slot_lengths(controller).filter_map(length => densest_slots(controller, length))
  if options.is_empty() { fail NoPlan.no_time_for_slots }

  heaps = options.filter_map(slots => smallest_heap(controller, slots))
  smallest = heaps.min() else fail NoPlan.cannot_keep_up
  size = heap_chunks else smallest

  candidates = options.filter_map(slots => spread_out(controller, slots, size))
  for slots in candidates.sorted_by(slots => (share(slots), slots.length)) {
    candidate = Plan(controller, slots, size) catch _ { panic("spread_out found its cycle") }
    if candidate.refusals().is_empty() { return candidate }
  }

  fail NoPlan.unsuitable_heap(smallest)
}

// Completes a plan whose slots were chosen by hand. It may have refusals.
pub fn plan_with_slots(controller: Controller, slots: Slots, heap_chunks: ChunkCount?) -> Plan {
  if heap_chunks is some(size) { return Plan(controller, slots, size) }

  // If no cycle can finish even with nothing to sweep, that's the failure to report.
  _ = plan.shortest_cycle(controller, slots, 0)
  Plan(controller, slots, smallest_heap(controller, slots) else fail NoPlan.cannot_keep_up)
}

// A larger heap takes longer to sweep, and so has to hold more allocation. If that never settles,
// the collector can't keep up.
fn smallest_heap(controller: Controller, slots: Slots) -> ChunkCount? {
  size = try fixed_point.find(max_chunks, size => {
    needed_with(controller, slots, size) else i128(max_chunks) + 1
  })

  size
}

// The chunks that are needed if the heap has this many, or none if a cycle wouldn't finish.
fn needed_with(controller: Controller, slots: Slots, heap_chunks: ChunkCount) -> i128? {
  cycle = plan.shortest_cycle(controller, slots, heap_chunks) catch _ { return none }
  plan.needed_chunks(controller, cycle)
}

fn share(slots: Slots) -> F64 { F64(slots.length) / F64(slots.period) }

// Whole microseconds, from the longest slot that could work to the shortest, 1 part in 64 apart.
fn slot_lengths(controller: Controller) -> List<Nanos> {
  var longest: Int = controller.collector.longest_slot
  for task in controller.tasks { longest = min(longest, task.period - task.running_time) }

  var lengths = List<Nanos>(), micros = longest / nanos_per_micro
  while micros > 0 and plan.work_per_slot(controller.collector, micros * nanos_per_micro) > 0 {
    lengths.push(micros * nanos_per_micro)
    micros -= max(1, micros / 64)
  }

  lengths
}

// Slots of this length, as close together as the windows and the deadlines allow. Once a period is
// longer than any of those, a still longer one can't help.
fn densest_slots(controller: Controller, length: Nanos) -> Slots? {
  limit = controller.longest_span()
  var period = try first_time_where(length, limit, period => {
    slots = Slots { length, period }
    controller.windows.all(window => slots.least_left(window.length) >= window.reserved)
  })

  // The lowest priority usually decides, and then each of the others takes one test.
  for priority, task in reverse controller.tasks {
    period = try first_time_where(period, limit, longer => {
      slots = Slots { length, period: longer }
      schedule.response_time(slots, task, controller.tasks[..priority]) is not none
    })
  }

  Slots { length, period }
}

// Moves slots as far apart as the heap allows. Returns none if they're too far apart already.
fn spread_out(controller: Controller, slots: Slots, heap_chunks: ChunkCount) -> Slots? {
  too_long = first_time_where(slots.period, max_nanos, period => {
    needed = needed_with(controller, Slots { ..slots, period }, heap_chunks) else return true
    needed > heap_chunks
  }) else return Slots { ..slots, period: max_nanos }

  if too_long == slots.period {
    none
  } else {
    Slots { ..slots, period: too_long - nanos_per_micro }
  }
}

// The first time from `low` to `high`, in steps of a microsecond, that passes a test. Every later
// time has to pass it too.
fn first_time_where(low: Nanos, high: Nanos, passes: fn(Nanos) -> Bool) -> Nanos? {
  if passes(low) { return low }

  var failing = 0, passing = (high - low) / nanos_per_micro
  if not passes(low + passing * nanos_per_micro) { return none }
  while passing - failing > 1 {
    middle = (failing + passing) / 2
    if passes(low + middle * nanos_per_micro) { passing = middle } else { failing = middle }
  }

  low + passing * nanos_per_micro
}
