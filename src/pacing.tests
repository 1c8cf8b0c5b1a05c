import ./samples
import ./schedule { Slots }

// Makes a chain of chunks that hangs from the first root.
fn keep_alive(edit heap: ChunkHeap, count: Int) {
  for _ in 0..count {
    chunk = heap.allocate(1)
    heap.set_reference(chunk, 0, heap.root(0))
    heap.set_root(0, chunk)
  }
}

// Runs one cycle's slots, and returns the lengths of their pauses.
fn run_cycle(plan: Plan, edit heap: ChunkHeap) -> List<Int> {
  var pauses = List<Int>()
  for start in 0..plan.cycle by plan.slots.period {
    if run_slot(plan, edit heap, start) is some(length) { pauses.push(length) }
  }

  pauses
}

type Extra = Int where 0 <= it <= 300

test "with the most that can be reachable, a cycle ends in its slots, however short they are" (
  seed: u32,
  slack: Extra,
  spare_chunks: Extra,
) {
  controller = samples.small_controller(seed)
  collector = controller.collector
  length = collector.switch_time + max(collector.steps.mark, collector.steps.sweep) + slack
  reachable = Int(most_reachable(controller))
  chosen = Plan(controller, Slots { length, period: 2 * length }, reachable + spare_chunks)

  var heap = ChunkHeap(controller.layout, chosen.heap_chunks, controller.root_count())
  keep_alive(edit heap, reachable)
  for _ in 0..spare_chunks { _ = heap.allocate(0) }
  pauses = run_cycle(chosen, edit heap)
  expect not heap.is_collecting() and heap.free_chunks() == spare_chunks
  expect pauses.all(pause => pause <= length)
  expect pauses.sum(pause => pause - collector.switch_time)
    == (controller.root_count() + reachable) * collector.steps.mark
      + chosen.heap_chunks * collector.steps.sweep
}

test "a cycle of the example has no slot to spare, and overruns with too much live data" {
  controller = samples.turbine()
  chosen = Plan(controller, Slots { length: 494_000, period: 2_500_000 }, 24_470)
  var heap = ChunkHeap(controller.layout, chosen.heap_chunks, controller.root_count())
  keep_alive(edit heap, Int(most_reachable(controller)))
  expect run_cycle(chosen, edit heap).size == 20 and not heap.is_collecting()

  keep_alive(edit heap, 200)
  expect run_cycle(chosen, edit heap).size == 20 and heap.is_collecting()
}
