// Plans whose slots are given by hand, which leaves at most the heap to choose.
import ./controller { Controller }
import ./plan { NoPlan, Plan }
import ./schedule { Slots }
import ./sizing { Fit, HeapSizes }
import ./tags { ChunkCount }

// Completes a plan whose slots were chosen by hand. It may have refusals.
pub fn plan_with_slots(controller: Controller, slots: Slots, heap_chunks: ChunkCount?) -> Plan {
  proved require if heap_chunks is some(chosen) { controller.is_whole_blocks(chosen) }
  claim if succeeds { result.controller == controller and result.slots == slots }
  claim if succeeds and heap_chunks is some(chosen) { result.heap_chunks == chosen }

  if heap_chunks is some(size) { return Plan(controller, slots, size) }

  // If no cycle can finish even with nothing to sweep, that's the failure to report.
  _ = plan.shortest_cycle(controller, slots.length, slots.period, 0)

  fit = sizing.fewest_blocks(
    controller,
    least: 1,  // Unlike the search, given slots get one block even if the tasks need no heap.
    tightest_of: sizes => tightest_fit(controller, slots, sizes),
    slots_for: size => if more_blocks_may_help(controller, slots, size) { none } else { slots },
  ) else fail NoPlan.cannot_keep_up

  Plan(controller, slots, fit.heap_chunks)
}

fn tightest_fit(controller: Controller, slots: Slots, sizes: HeapSizes) -> Fit? {
  heap_chunks = try sizing.smallest_heap(controller, slots.length, slots.period, sizes)
  Fit { slots, heap_chunks }
}

// They can only help if the heap is all that's wrong with the plan.
fn more_blocks_may_help(controller: Controller, slots: Slots, heap_chunks: ChunkCount) -> Bool {
  proved require controller.is_whole_blocks(heap_chunks)

  proposed = Plan(controller, slots, heap_chunks) catch _ { return false }
  proposed.refusals() == [:heap_too_small]
}
