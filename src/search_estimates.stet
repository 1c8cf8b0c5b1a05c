// What the search does because a response time or a heap size may be an estimate (see fixed_point).
//
// An exact response time never grows as slots move apart, but an estimate can. So slots can be
// refused though denser ones are accepted, and two searches can disagree. If every answer were
// exact, nothing here would change the search's result.
part of search

// A heap's sparsest slots can be refused, and the heap still be one that would be offered in its
// place. It then gets the denser slots that were found with that offer. `fit_smallest_heap` keeps
// its denser slots in the same way.
fn denser_fit(size: ChunkCount, smallest: Fit, next: Fit?) -> Fit? {
  if smallest.heap_chunks == size { return smallest }
  if next is some(fit) and fit.heap_chunks == size { fit } else { none }
}

// A heap that's offered has to be accepted when it's asked for, but a search that begins at
// another's answer might not agree with it. So this returns only a heap for which it does.
fn confirmed_heap(controller: Controller, lengths: [Nanos], found: Fit?) -> ChunkCount? {
  claim if result is some(size) {
    found is some(first)
      and size >= first.heap_chunks
      and next_fit(controller, lengths, size) is some(fit)
      and fit.heap_chunks == size
  }

  var size = (try found).heap_chunks
  loop {
    fit = try next_fit(controller, lengths, size)
    if fit.heap_chunks == size { return size }
    size = fit.heap_chunks
  }
}

// The densest slots of the shortest length. A task can be late with them, if another moved them
// further apart after it was tested. That rules out one length, but not a range of them.
fn confirmed_densest_slots(controller: Controller, shortest: Nanos, longest: Nanos) -> Slots? {
  slots = try spacing.densest_slots(controller, shortest)
  if shortest < longest or spacing.suits_every_task(controller, slots) { slots } else { none }
}
