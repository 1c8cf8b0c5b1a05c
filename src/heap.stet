// A heap of equal chunks, with an incremental mark-and-sweep collector.
//
// A cycle keeps what was reachable when it began, and what's allocated while it runs, and frees all
// the rest. So its work is fixed when it begins, whatever the tasks do between its steps: one step
// to mark each root and each reachable chunk, and one to sweep each chunk of the heap.
import ./layout { Layout }
import ./memory { Memory }
import ./tags { Chunk, ChunkCount, TagTable, no_chunk }

pub type StepNanos = Int where 1 <= it <= 1_000_000_000

// How long each of the collector's steps takes. A step can't be interrupted.
pub data StepCosts { mark: StepNanos, sweep: StepNanos }

type Phase = idle | marking | sweeping

pub type ChunkHeap {
  pub readonly layout: Layout,
  memory: Memory,
  tags: TagTable,
  roots: List<Chunk>,
  phase: Phase = :idle,
  roots_scanned: Size = 0,
  chunks_swept: Size = 0,
}

pub data Exhausted {}

pub fn ChunkHeap.new(layout: Layout, capacity: ChunkCount, root_count: Size) -> ChunkHeap {
  ChunkHeap {
    layout,
    memory: Memory(layout.chunk_words, capacity),
    tags: TagTable(capacity),
    roots: List.filled(root_count, no_chunk),
  }
}

pub fn ChunkHeap.capacity(self) -> ChunkCount { @tags.capacity }

pub fn ChunkHeap.free_chunks(self) -> ChunkCount { @tags.free_chunks }

pub fn ChunkHeap.fewest_free(self) -> ChunkCount { @tags.fewest_free }

// Returns a zeroed chunk. To outlive this cycle, it has to be reachable when the next one begins.
pub fn ChunkHeap.allocate(edit self, reference_words: Size) -> Chunk {
  require reference_words <= @layout.chunk_words
  claim fails == (old @free_chunks() == 0)
  claim if succeeds { @free_chunks() == old @free_chunks() - 1 }

  if @free_chunks() == 0 { fail Exhausted {} }
  chunk = @tags.take_free(u16(reference_words))
  @memory.clear(chunk)
  chunk
}

pub fn ChunkHeap.is_allocated(self, chunk: Chunk) -> Bool { @tags.is_allocated(chunk) }

pub fn ChunkHeap.word(self, chunk: Chunk, at: Int) -> u32 {
  require @is_allocated(chunk), 0 <= at < @layout.chunk_words

  @memory.word(chunk, at)
}

pub fn ChunkHeap.set_data(edit self, chunk: Chunk, at: Int, value: u32) {
  require @is_allocated(chunk), @tags.reference_words(chunk) <= at < @layout.chunk_words

  @memory.set_word(chunk, at, value)
}

// The write barrier marks the reference that's overwritten, so that a task can't hide a chunk by
// moving it to a place that the collector has already scanned.
pub fn ChunkHeap.set_reference(edit self, chunk: Chunk, at: Int, target: Chunk) {
  require @is_allocated(chunk), 0 <= at < @tags.reference_words(chunk)

  @tags.mark(@memory.word(chunk, at))
  @memory.set_word(chunk, at, target)
}

pub fn ChunkHeap.root(self, index: Int) -> Chunk { @roots[index] }

// Roots have the barrier too, which lets the collector scan them a step at a time.
pub fn ChunkHeap.set_root(edit self, index: Int, target: Chunk) {
  overwritten = replace(edit @roots[index], target)
  @tags.mark(overwritten)
}

pub fn ChunkHeap.is_collecting(self) -> Bool { @phase != :idle }

pub fn ChunkHeap.begin_cycle(edit self) {
  require not @is_collecting()

  @tags.clear_marks()
  @phase = :marking
  @roots_scanned = 0
  @chunks_swept = 0
}

// Takes steps until the cycle ends or the next one doesn't fit, and returns the time that they
// took.
pub fn ChunkHeap.collect(edit self, costs: StepCosts, nanos: Size) -> Size {
  claim never allocates
  claim result <= nanos

  // The planner relies on this: a slot wastes less than one step.
  claim if @is_collecting() { nanos - result < max(costs.mark, costs.sweep) }

  var spent = 0
  if @phase == :marking { spent += @run_marking(nanos / costs.mark) * costs.mark }
  if @phase == :sweeping {
    spent += @run_sweep((nanos - spent) / costs.sweep) * costs.sweep
  }

  spent
}

// Returns the number of steps taken.
fn ChunkHeap.run_marking(edit self, max_steps: Size) -> Size {
  claim result <= max_steps
  claim @phase == :sweeping or (result == max_steps and @phase == old @phase)

  var steps = 0
  while @tags.has_unscanned() or @roots_scanned < @roots.size {
    if steps == max_steps { return steps }
    steps += 1
    if @tags.has_unscanned() { @scan_next_chunk() } else { @scan_next_root() }
  }

  @phase = :sweeping
  steps
}

fn ChunkHeap.scan_next_root(edit self) {
  @tags.mark(@roots[@roots_scanned])
  @roots_scanned += 1
}

fn ChunkHeap.scan_next_chunk(edit self) {
  chunk = @tags.take_unscanned()
  for at in 0..@tags.reference_words(chunk) { @tags.mark(@memory.word(chunk, at)) }
}

// Returns the number of steps taken.
fn ChunkHeap.run_sweep(edit self, max_steps: Size) -> Size {
  claim result <= max_steps
  claim result == max_steps or @phase == :idle

  steps = min(max_steps, @capacity() - @chunks_swept)
  first = @chunks_swept + 1
  @tags.sweep(first, first + steps)
  @chunks_swept += steps
  if @chunks_swept == @capacity() { @phase = :idle }
  steps
}
