// How large a heap has to be for some slots.
import ./controller { BlockChunks, Controller, Nanos }
import ./fixed_point
import ./plan
import ./schedule { Slots }
import ./tags { ChunkCount, max_chunks }

// A heap, and slots that go with it.
pub data Fit { slots: Slots, heap_chunks: ChunkCount }

// The multiples of `step` chunks, from `least` on.
pub data HeapSizes { least: ChunkCount, step: BlockChunks }

pub fn chunks_from(least: ChunkCount) -> HeapSizes { HeapSizes { least, step: 1 } }

pub fn blocks_from(controller: Controller, least: ChunkCount) -> HeapSizes {
  HeapSizes { least, step: controller.block_chunks }
}

// Rounds the tightest heap, of `least` chunks or more, up to whole blocks. The extra chunks take
// time to sweep, so that size may not do, and it then takes the fewest further blocks that will.
// `tightest_of` finds the smallest of some sizes that will do, and `slots_for` tries just one.
pub fn fewest_blocks(
  controller: Controller,
  least: ChunkCount,
  tightest_of: fn(HeapSizes) -> Fit?,
  slots_for: fn(ChunkCount) -> Slots?,
) -> Fit? {
  tightest = try tightest_of(chunks_from(least))
  size = try ChunkCount.of(tightest.heap_chunks.round_up(controller.block_chunks))
  if size == tightest.heap_chunks { return tightest }
  if slots_for(size) is some(slots) { return Fit { slots, heap_chunks: size } }
  tightest_of(blocks_from(controller, size))
}

// A larger heap takes longer to sweep, and so has to hold more allocation. If that never settles,
// the collector can't keep up.
pub fn smallest_heap(
  controller: Controller,
  length: Nanos,
  period: Nanos,
  sizes: HeapSizes,
) -> ChunkCount? {
  claim if result is some(size) { size % sizes.step == 0 and size >= sizes.least }

  // Tasks that keep and allocate nothing need no heap, but `fixed_point.find` begins at 1.
  if sizes.least == 0 and needed_with(controller, length, period, 0) == 0 { return 0 }

  steps = try fixed_point.find(max_chunks / sizes.step, steps => {
    needed = needed_with(controller, length, period, steps * sizes.step) else i128(max_chunks) + 1
    (max(needed, i128(sizes.least)) + sizes.step - 1) / sizes.step
  })

  steps * sizes.step
}

// The chunks that are needed if the heap has this many, or none if a cycle wouldn't finish.
pub fn needed_with(
  controller: Controller,
  length: Nanos,
  period: Nanos,
  heap_chunks: ChunkCount,
) -> i128? {
  cycle = plan.shortest_cycle(controller, length, period, heap_chunks) catch _ { return none }
  plan.needed_chunks(controller, cycle)
}
