// Chooses slots and a heap. This only proposes plans, and `Plan.refusals` decides.
//
// Slots that are longer or closer together are better for the heap, and worse for the deadlines and
// windows. So no length in a range can beat slots that work as its longest does, but take only the
// time of its shortest. That rules out most lengths without trying them.
part search_proofs

import ./cheapest
import ./controller { Controller, Nanos, max_nanos, nanos_per_micro }
import ./plan { NoPlan, Plan }
import ./schedule { Slots }
import ./sizing { HeapSizes, blocks_from, chunks_from }
import ./spacing
import ./tags { ChunkCount }

// Finds the slots that take the least of the processor while keeping a heap of this size safe. If
// there's no size, it uses the smallest of whole blocks that any slots allow.
pub fn find_plan(controller: Controller, heap_chunks: ChunkCount?) -> Plan {
  proved require if heap_chunks is some(chosen) { controller.is_whole_blocks(chosen) }
  claim if succeeds {
    result.refusals().is_empty() and result.controller == controller
  }

  claim if succeeds and heap_chunks is some(chosen) { result.heap_chunks == chosen }

  // A heap is unsuitable only if it was chosen, and isn't one that's offered in its place.
  claim if fails NoPlan.unsuitable_heap(smallest, next) {
    heap_chunks is some(chosen)
      and chosen != smallest
      and if next is some(size) { smallest < chosen < size }
  }

  claim if fails NoPlan.unsuitable_heap(smallest, next) {
    controller.is_whole_blocks(smallest)
      and if next is some(size) { controller.is_whole_blocks(size) }
  }

  lengths = spacing.slot_lengths(controller)
  if lengths.is_empty() or spacing.densest_slots(controller, lengths[0]) is none {
    late = schedule.late_tasks(none, controller.tasks)
    if not late.is_empty() { fail NoPlan.late_without_slots(late) }
    fail NoPlan.no_time_for_slots
  }

  if heap_chunks is some(size) and sparsest_slots(controller, lengths, size) is some(slots) {
    return checked_plan(controller, slots, size)
  }

  tightest = tightest_fit(controller, lengths, chunks_from(0)) else fail NoPlan.cannot_keep_up
  smallest = fit_to_blocks(controller, lengths, tightest) else fail NoPlan.cannot_keep_up
  if heap_chunks is some(size) and size != smallest.heap_chunks {
    next = if size > smallest.heap_chunks { next_fit(controller, lengths, size) } else { none }

    // If a response time is estimated, it can refuse the sparsest slots though denser ones will do.
    if next is some(fit) and fit.heap_chunks == size {
      return checked_plan(controller, fit.slots, size)
    }

    fail NoPlan.unsuitable_heap(smallest.heap_chunks, next?.heap_chunks)
  }

  // If a response time is estimated, it can refuse slots that leave more time than the tightest do.
  slots = sparsest_slots(controller, lengths, smallest.heap_chunks) else smallest.slots
  checked_plan(controller, slots, smallest.heap_chunks)
}

fn checked_plan(controller: Controller, slots: Slots, heap_chunks: ChunkCount) -> Plan {
  proved require controller.is_whole_blocks(heap_chunks)

  found = Plan(controller, slots, heap_chunks) catch _ { panic("the search found its cycle") }
  if not found.refusals().is_empty() { panic("the search keeps to every limit") }
  found
}

// The smallest of these sizes that any slots allow, and some slots that do.
fn tightest_fit(controller: Controller, lengths: [Nanos], sizes: HeapSizes) -> Fit? {
  claim if result is some(fit) {
    fit.heap_chunks % sizes.step == 0 and fit.heap_chunks >= sizes.least
  }

  cheapest.find(
    lengths,
    (shortest, longest) => best_case_heap(controller, shortest, longest, sizes),
    fit => F64(fit.heap_chunks),
  )
}

fn sparsest_slots(controller: Controller, lengths: [Nanos], heap_chunks: ChunkCount) -> Slots? {
  cheapest.find(
    lengths,
    (shortest, longest) => best_case_slots(controller, shortest, longest, heap_chunks),
    share,
  )
}

// Rounds the tightest heap up to whole blocks. If no slots can sweep the extra chunks in time, it
// takes the fewest further blocks that have a plan.
fn fit_to_blocks(controller: Controller, lengths: [Nanos], tightest: Fit) -> Fit? {
  claim if result is some(fit) { controller.is_whole_blocks(fit.heap_chunks) }

  size = try sizing.round_up_to_blocks(controller, tightest.heap_chunks)
  if size == tightest.heap_chunks { return tightest }
  if sparsest_slots(controller, lengths, size) is some(slots) {
    return Fit { slots, heap_chunks: size }
  }

  tightest_fit(controller, lengths, blocks_from(controller, size))
}

// The fewest whole blocks, from `size` on, that have a plan. With estimates, a search that begins
// at another's answer might not agree with it, so this returns only a heap for which it does.
fn next_fit(controller: Controller, lengths: [Nanos], size: ChunkCount) -> Fit? {
  claim if result is some(fit) {
    fit.heap_chunks >= size
      and tightest_fit(controller, lengths, blocks_from(controller, fit.heap_chunks)) == fit
  }

  claim if tightest_fit(controller, lengths, blocks_from(controller, size)) is some(fit) {
    if fit.heap_chunks == size { result == fit }
  }

  var least = size
  loop {
    fit = try tightest_fit(controller, lengths, blocks_from(controller, least))
    if fit.heap_chunks == least { return fit }
    least = fit.heap_chunks
  }
}

fn share(slots: Slots) -> F64 { F64(slots.length) / F64(slots.period) }

data Fit { slots: Slots, heap_chunks: ChunkCount }

// The densest slots of the shortest length, and the heap that they'd need if they had the longest.
fn best_case_heap(
  controller: Controller,
  shortest: Nanos,
  longest: Nanos,
  sizes: HeapSizes,
) -> Fit? {
  slots = try spacing.densest_slots(controller, shortest)

  // An estimated response time can fail after a later task has moved the slots further apart.
  if shortest == longest and not spacing.suits_every_task(controller, slots) { return none }
  Fit { slots, heap_chunks: try sizing.smallest_heap(controller, longest, slots.period, sizes) }
}

// Slots of the shortest length, as far apart as the heap allows for those of the longest. Returns
// none if they still don't leave enough time.
fn best_case_slots(
  controller: Controller,
  shortest: Nanos,
  longest: Nanos,
  heap_chunks: ChunkCount,
) -> Slots? {
  too_long = spacing.first_time_where(shortest, max_nanos, period => {
    needed = sizing.needed_with(controller, longest, period, heap_chunks) else return true
    needed > heap_chunks
  })

  if too_long == shortest { return none }
  period = if too_long is some(time) { time - nanos_per_micro } else { max_nanos }
  slots = Slots { length: shortest, period }
  if spacing.suits_windows(controller, slots) and spacing.suits_every_task(controller, slots) {
    slots
  } else {
    none
  }
}
