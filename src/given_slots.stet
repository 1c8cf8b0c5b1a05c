// Plans whose slots are given by hand, which leaves at most the heap to choose.
import ./controller { Controller }
import ./plan { NoPlan, Plan }
import ./schedule { Slots }
import ./sizing { blocks_from, chunks_from }
import ./tags { ChunkCount }

// Completes a plan whose slots were chosen by hand. It may have refusals.
pub fn plan_with_slots(controller: Controller, slots: Slots, heap_chunks: ChunkCount?) -> Plan {
  proved require if heap_chunks is some(chosen) { controller.is_whole_blocks(chosen) }
  claim if succeeds { result.controller == controller and result.slots == slots }
  claim if succeeds and heap_chunks is some(chosen) { result.heap_chunks == chosen }

  if heap_chunks is some(size) { return Plan(controller, slots, size) }

  // If no cycle can finish even with nothing to sweep, that's the failure to report.
  _ = plan.shortest_cycle(controller, slots.length, slots.period, 0)

  // Unlike the search, given slots get one block even if the tasks need no heap.
  least = sizing.smallest_heap(controller, slots.length, slots.period, chunks_from(1))
    else fail NoPlan.cannot_keep_up
  size = sizing.round_up_to_blocks(controller, least) else fail NoPlan.cannot_keep_up
  rounded = Plan(controller, slots, size)
  if size == least or rounded.refusals() != [:heap_too_small] { return rounded }

  // Sweeping the extra chunks has made the cycle too long for them, and only more blocks can help.
  sizes = blocks_from(controller, size)
  larger = sizing.smallest_heap(controller, slots.length, slots.period, sizes)
    else fail NoPlan.cannot_keep_up
  Plan(controller, slots, larger)
}
