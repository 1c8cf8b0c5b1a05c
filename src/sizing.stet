// How large a heap has to be for some slots.
import ./controller { BlockChunks, Controller, Nanos }
import ./fixed_point
import ./plan
import ./tags { ChunkCount, max_chunks }

// Returns none if that would be too many chunks.
pub fn round_up_to_blocks(controller: Controller, chunks: ChunkCount) -> ChunkCount? {
  ChunkCount.of(chunks.round_up(controller.block_chunks))
}

// The multiples of `step` chunks, from `least` on.
pub data HeapSizes { least: ChunkCount, step: BlockChunks }

pub fn chunks_from(least: ChunkCount) -> HeapSizes { HeapSizes { least, step: 1 } }

pub fn blocks_from(controller: Controller, least: ChunkCount) -> HeapSizes {
  HeapSizes { least, step: controller.block_chunks }
}

// A larger heap takes longer to sweep, and so has to hold more allocation. If that never settles,
// the collector can't keep up.
pub fn smallest_heap(
  controller: Controller,
  length: Nanos,
  period: Nanos,
  sizes: HeapSizes,
) -> ChunkCount? {
  claim if result is some(size) { size % sizes.step == 0 and size >= sizes.least }

  // Tasks that keep and allocate nothing need no heap, but `fixed_point.find` begins at 1.
  if sizes.least == 0 and needed_with(controller, length, period, 0) == 0 { return 0 }

  steps = try fixed_point.find(max_chunks / sizes.step, steps => {
    needed = needed_with(controller, length, period, steps * sizes.step) else i128(max_chunks) + 1
    (max(needed, i128(sizes.least)) + sizes.step - 1) / sizes.step
  })

  steps * sizes.step
}

// The chunks that are needed if the heap has this many, or none if a cycle wouldn't finish.
pub fn needed_with(
  controller: Controller,
  length: Nanos,
  period: Nanos,
  heap_chunks: ChunkCount,
) -> i128? {
  cycle = plan.shortest_cycle(controller, length, period, heap_chunks) catch _ { return none }
  plan.needed_chunks(controller, cycle)
}
