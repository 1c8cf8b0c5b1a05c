// Drives a heap's collector by a plan's slots. The claims show that each cycle ends in time.
import ./controller { NanosOrZero }
import ./heap { ChunkHeap }
import ./plan { Plan, most_reachable, work_per_slot }

// Whether the slots from the one at `start` until the next cycle are enough for the work that's
// left. That's only promised for a cycle that began with no more reachable than the limits allow.
pub spec fn is_on_schedule(plan: Plan, heap: ChunkHeap, start: Int) -> Bool {
  collector = plan.controller.collector
  heap.capacity() == plan.heap_chunks
    and heap.snapshot.roots.size == plan.controller.root_count()
    and start >= 0
    and start % plan.slots.period == 0
    and if heap.is_collecting() and is_within_limits(plan, heap) {
      start % plan.cycle != 0
        and heap.work_left(collector.steps)
          <= slots_left(plan, start) * work_per_slot(collector, plan.slots.length)
    }
}

pub spec fn is_within_limits(plan: Plan, heap: ChunkHeap) -> Bool {
  heap.snapshot.reachable_count() <= most_reachable(plan.controller)
}

// This counts the slot at `start`, and the rest of its cycle's.
spec fn slots_left(plan: Plan, start: Int) -> Int {
  (plan.cycle - start % plan.cycle) / plan.slots.period
}

// When it's time for a cycle to begin, the one before has ended.
pub proof fn cycle_ends_in_time(plan: Plan, heap: ChunkHeap, start: Int) {
  require is_on_schedule(plan, heap, start), is_within_limits(plan, heap), start % plan.cycle == 0

  claim not heap.is_collecting()
}

// Runs the slot that begins at `start`, and returns how long the collector kept the processor. The
// tasks get back the part of a slot that it can't use, and all of an idle one.
pub fn run_slot(plan: Plan, edit heap: ChunkHeap, start: NanosOrZero) -> Size? {
  proved require is_on_schedule(plan, heap, start)
  claim is_on_schedule(plan, heap, start + plan.slots.period)
  claim if result is some(length) { length <= plan.slots.length }

  // A cycle begins at each multiple of the plan's, and at no other time.
  claim heap.snapshot
    == if start % plan.cycle == 0 { (old heap).graph() } else { old heap.snapshot }

  claim heap.kept_before
    == if start % plan.cycle == 0 {
      old heap.snapshot.reachable_count() + old heap.fresh_chunks
    } else {
      old heap.kept_before
    }

  claim heap.fresh_chunks == if start % plan.cycle == 0 { 0 } else { old heap.fresh_chunks }

  proof one_slot_passes(plan, start)
  if start % plan.cycle == 0 {
    if heap.is_collecting() { panic("a cycle overran the slots that were planned for it") }
    heap.begin_cycle()
  }

  if not heap.is_collecting() { return none }

  collector = plan.controller.collector
  collector.switch_time + heap.collect(collector.steps, plan.slots.length - collector.switch_time)
}

proof fn one_slot_passes(plan: Plan, start: Int) {
  require start >= 0, start % plan.slots.period == 0

  claim (start + plan.slots.period) % plan.slots.period == 0
  claim if start % plan.cycle == 0 { slots_left(plan, start) == plan.cycle / plan.slots.period }
  claim slots_left(plan, start)
    == if (start + plan.slots.period) % plan.cycle == 0 {
      1
    } else {
      slots_left(plan, start + plan.slots.period) + 1
    }
}
