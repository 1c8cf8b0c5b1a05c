import ./controller { max_nanos }
import ./layout { Budget }
import ./samples

fn is_accepted(controller: Controller, slots: Slots, heap_chunks: ChunkCount) -> Bool {
  proposed = Plan(controller, slots, heap_chunks) catch _ { return false }
  proposed.refusals().is_empty()
}

// Every choice of slots in whole microseconds that a small controller could use.
fn all_slots(controller: Controller) -> List<Slots> {
  var found = List<Slots>()
  for length in 1000..=controller.collector.longest_slot by 1000 {
    for period in length..=controller.longest_span() by 1000 {
      found.push(Slots { length, period })
    }
  }

  found
}

test "no other slots allow a smaller heap, or the same heap with less of the processor" (
  seed: u32,
) {
  controller = samples.small_controller(seed)
  workable = all_slots(controller).filter_map(slots => {
    size = try smallest_heap(controller, slots)
    if is_accepted(controller, slots, size) { size } else { none }
  })

  best = find_plan(controller, none) catch _ {
    expect workable == []
    return
  }

  expect best.heap_chunks == workable.min()
  rivals = all_slots(controller).filter(slots => is_accepted(controller, slots, best.heap_chunks))
  expect rivals.all(slots => share(slots) >= share(best.slots))
}

test "no heap below the smallest is accepted" (seed: u32) {
  controller = samples.small_controller(seed)
  best = find_plan(controller, none) catch _ { return }
  for size in 1..min(best.heap_chunks, 500) { expect not is_accepted(controller, best.slots, size) }
}

test "more memory leaves more of the processor" {
  tight = find_plan(samples.turbine(), none)
  roomy = find_plan(samples.turbine(), 2 * tight.heap_chunks)
  expect share(roomy.slots) < share(tight.slots) / 2.0
}

test "it says why there's no plan" {
  smallest = find_plan(samples.turbine(), none).heap_chunks
  expect find_plan(samples.turbine(), smallest - 1) fails :unsuitable_heap(size)
    and size == smallest

  var overloaded = samples.turbine()
  overloaded.tasks[1].running_time = 7_000_000
  expect find_plan(overloaded, none) fails :no_time_for_slots

  var wasteful = samples.turbine()
  wasteful.tasks[0].allocation.bytes = 1_000_000
  expect find_plan(wasteful, none) fails :cannot_keep_up
}

test "if nothing is allocated, slots spread out until a cycle would be too long" {
  var idle = samples.turbine()
  for edit task in idle.tasks { task.allocation = Budget { bytes: 0, arrays: 0 } }
  idle.tasks[4].period = max_nanos
  found = find_plan(idle, none)
  expect found.heap_chunks == plan.live_chunks(idle)
  expect max_nanos / 2 < found.cycle <= max_nanos
}

// One task, whose slots are costly to enter and leave.
fn costly_switch(switch_micros: Int, period_micros: Int) -> Controller {
  var controller = samples.tight()
  controller.collector.switch_time = switch_micros * 1000
  controller.collector.longest_slot = max_nanos
  controller.windows.clear()
  edit task = controller.tasks[0]
  task.period = period_micros * 1000
  task.running_time = task.period / 4
  task.allocation = Budget { bytes: 100, arrays: 1 }
  task.live = Budget { bytes: 4096, arrays: 4 }
  controller
}

test "a roomy heap lets slots be further apart than any period or window" {
  controller = costly_switch(50, 1000)
  by_hand = Slots { length: 700_000, period: 1_000_000_000 }
  expect is_accepted(controller, by_hand, 62_500)
  expect share(find_plan(controller, 62_500).slots) <= share(by_hand)
}
