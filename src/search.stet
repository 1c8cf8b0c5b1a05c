// Chooses slots and a heap. This only proposes plans, and `Plan.refusals` decides.
//
// Slots that are longer or closer together are better for the heap, and worse for the deadlines and
// windows. So no length in a range can beat slots that work as its longest does, but take only the
// time of its shortest. That rules out most lengths without trying them.
part search_estimates, search_proofs

import ./cheapest
import ./controller { Controller, Nanos, max_nanos, nanos_per_micro }
import ./plan { NoPlan, Plan }
import ./schedule { Slots }
import ./sizing { Fit, HeapSizes, blocks_from }
import ./spacing
import ./tags { ChunkCount }

// Finds the slots that take the least of the processor while keeping a heap of this size safe. If
// there's no size, it uses the smallest of whole blocks that any slots allow.
pub fn find_plan(controller: Controller, heap_chunks: ChunkCount?) -> Plan {
  proved require if heap_chunks is some(chosen) { controller.is_whole_blocks(chosen) }
  claim if succeeds {
    result.refusals().is_empty() and result.controller == controller
  }

  claim if succeeds and heap_chunks is some(chosen) { result.heap_chunks == chosen }

  // A heap is unsuitable only if it was chosen, and isn't one that's offered in its place.
  claim if fails NoPlan.unsuitable_heap(smallest, next) {
    heap_chunks is some(chosen)
      and chosen != smallest
      and if next is some(size) { smallest < chosen < size }
  }

  claim if fails NoPlan.unsuitable_heap(smallest, next) {
    controller.is_whole_blocks(smallest)
      and if next is some(size) { controller.is_whole_blocks(size) }
  }

  lengths = usable_lengths(controller)
  fit = match heap_chunks {
    none => fit_smallest_heap(controller, lengths)
    some(size) => fit_chosen_heap(controller, lengths, size)
  }

  found = Plan(controller, fit.slots, fit.heap_chunks) catch _ {
    panic("the search found its cycle")
  }

  if not found.refusals().is_empty() { panic("the search keeps to every limit") }
  found
}

// The lengths of slot to search. It fails if even the shortest leaves the tasks too little time.
fn usable_lengths(controller: Controller) -> List<Nanos> {
  lengths = spacing.slot_lengths(controller)
  if lengths.is_empty() or spacing.densest_slots(controller, lengths[0]) is none {
    late = schedule.late_tasks(none, controller.tasks)
    if not late.is_empty() { fail NoPlan.late_without_slots(late) }
    fail NoPlan.no_time_for_slots
  }

  lengths
}

// An estimate can refuse the sparsest slots, and the heap then keeps those that it was found with.
fn fit_smallest_heap(controller: Controller, lengths: [Nanos]) -> Fit {
  smallest = smallest_fit(controller, lengths)
  slots = sparsest_slots(controller, lengths, smallest.heap_chunks) else smallest.slots
  Fit { ..smallest, slots }
}

// If no slots suit this size, the refusal offers the smallest heap, and the next that's larger.
fn fit_chosen_heap(controller: Controller, lengths: [Nanos], size: ChunkCount) -> Fit {
  if sparsest_slots(controller, lengths, size) is some(slots) {
    return Fit { slots, heap_chunks: size }
  }

  smallest = smallest_fit(controller, lengths)
  next = if size > smallest.heap_chunks { next_fit(controller, lengths, size) } else { none }
  denser_fit(size, smallest, next) else fail NoPlan.unsuitable_heap(
    smallest.heap_chunks,
    confirmed_heap(controller, lengths, next),
  )
}

// The fewest whole blocks that any slots allow, and some slots that do.
fn smallest_fit(controller: Controller, lengths: [Nanos]) -> Fit {
  claim if succeeds { controller.is_whole_blocks(result.heap_chunks) }

  sizing.fewest_blocks(
    controller,
    least: 0,  // `--heap 0` is accepted for tasks that need no heap, so that's their smallest.
    tightest_of: sizes => tightest_fit(controller, lengths, sizes),
    slots_for: size => sparsest_slots(controller, lengths, size),
  ) else fail NoPlan.cannot_keep_up
}

// The fewest whole blocks, from `size` on, that any slots allow, and some slots that do.
fn next_fit(controller: Controller, lengths: [Nanos], size: ChunkCount) -> Fit? {
  tightest_fit(controller, lengths, blocks_from(controller, size))
}

// The smallest of these sizes that any slots allow, and some slots that do.
fn tightest_fit(controller: Controller, lengths: [Nanos], sizes: HeapSizes) -> Fit? {
  claim if result is some(fit) {
    fit.heap_chunks % sizes.step == 0 and fit.heap_chunks >= sizes.least
  }

  cheapest.find(
    lengths,
    (shortest, longest) => best_case_heap(controller, shortest, longest, sizes),
    fit => F64(fit.heap_chunks),
  )
}

// Of the slots that suit this heap, those that take the least of the processor.
fn sparsest_slots(controller: Controller, lengths: [Nanos], heap_chunks: ChunkCount) -> Slots? {
  cheapest.find(
    lengths,
    (shortest, longest) => best_case_slots(controller, shortest, longest, heap_chunks),
    share,
  )
}

fn share(slots: Slots) -> F64 { F64(slots.length) / F64(slots.period) }

// The densest slots of the shortest length, and the heap that they'd need if they had the longest.
fn best_case_heap(
  controller: Controller,
  shortest: Nanos,
  longest: Nanos,
  sizes: HeapSizes,
) -> Fit? {
  slots = try confirmed_densest_slots(controller, shortest, longest)
  Fit { slots, heap_chunks: try sizing.smallest_heap(controller, longest, slots.period, sizes) }
}

// Slots of the shortest length, as far apart as the heap allows for those of the longest. Returns
// none if they still don't leave enough time.
fn best_case_slots(
  controller: Controller,
  shortest: Nanos,
  longest: Nanos,
  heap_chunks: ChunkCount,
) -> Slots? {
  too_long = spacing.first_time_where(shortest, max_nanos, period => {
    needed = sizing.needed_with(controller, longest, period, heap_chunks) else return true
    needed > heap_chunks
  })

  if too_long == shortest { return none }
  period = if too_long is some(time) { time - nanos_per_micro } else { max_nanos }
  slots = Slots { length: shortest, period }
  if spacing.suits_windows(controller, slots) and spacing.suits_every_task(controller, slots) {
    slots
  } else {
    none
  }
}
