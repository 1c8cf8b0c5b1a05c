// A heap of equal chunks, with an incremental mark-and-sweep collector.
//
// A cycle keeps what was reachable when it began, and what's allocated while it runs, and frees all
// the rest. So its work is fixed when it begins, whatever the tasks do between its steps: one step
// to mark each root and each reachable chunk, and one to sweep each chunk of the heap.
import ./layout { Layout }

// Chunks are numbered from 1, so that a zeroed word refers to nothing.
pub type Chunk = u32
pub const no_chunk: Chunk = 0

pub const max_chunks = 0xffff_ffff
pub type ChunkCount = Int where 0 <= it <= max_chunks

pub type StepNanos = Int where 1 <= it <= 1_000_000_000

// How long each of the collector's steps takes. A step can't be interrupted.
pub data StepCosts { mark: StepNanos, sweep: StepNanos }

// `even` and `odd` take turns to mean "marked", so a new cycle needn't clear any marks.
type Color = free | even | odd

// What the collector keeps for each chunk, outside the chunk.
type Tag {
  next: Chunk,  // This links the free list, or else the marked chunks that are yet to be scanned.
  reference_words: u16,  // The chunk begins with this many references, and the rest is data.
  color: Color,
}

pub const tag_bytes = 8

type Phase = idle | marking | sweeping

pub type ChunkHeap {
  pub readonly layout: Layout,
  pub readonly capacity: ChunkCount,
  pub readonly free_chunks: ChunkCount,
  pub readonly fewest_free: ChunkCount,
  words: List<u32>,
  tags: List<Tag>,
  roots: List<Chunk>,
  first_free: Chunk,
  first_unscanned: Chunk = no_chunk,
  marked: Color = :even,
  phase: Phase = :idle,
  roots_scanned: Size = 0,
  chunks_swept: Size = 0,
}

pub data Exhausted {}

pub fn ChunkHeap.new(layout: Layout, capacity: ChunkCount, root_count: Size) -> ChunkHeap {
  ChunkHeap {
    layout,
    capacity,
    free_chunks: capacity,
    fewest_free: capacity,
    words: List.filled((capacity + 1) * layout.chunk_words, u32(0)),
    tags: List.filled_by(capacity + 1, chunk => Tag {
      next: if chunk < capacity { u32(chunk + 1) } else { no_chunk },
      reference_words: 0,
      color: :free,
    }),
    roots: List.filled(root_count, no_chunk),
    first_free: if capacity > 0 { 1 } else { no_chunk },
  }
}

// Returns a zeroed chunk. To outlive this cycle, it has to be reachable when the next one begins.
pub fn ChunkHeap.allocate(edit self, reference_words: Size) -> Chunk {
  require reference_words <= @layout.chunk_words
  claim fails == (old @free_chunks == 0)
  claim if succeeds { @free_chunks == old @free_chunks - 1 }

  if @free_chunks == 0 { fail Exhausted {} }
  chunk = @first_free
  @first_free = @tags[chunk].next
  @tags[chunk] = Tag { next: no_chunk, reference_words: u16(reference_words), color: @marked }
  @free_chunks -= 1
  @fewest_free = min(@fewest_free, @free_chunks)

  start = @first_word(chunk)
  @words[start..start + @layout.chunk_words].fill(0)
  chunk
}

pub fn ChunkHeap.is_allocated(self, chunk: Chunk) -> Bool { @tags[chunk].color != :free }

fn ChunkHeap.first_word(self, chunk: Chunk) -> Int { Int(chunk) * @layout.chunk_words }

pub fn ChunkHeap.word(self, chunk: Chunk, at: Int) -> u32 {
  require @is_allocated(chunk), 0 <= at < @layout.chunk_words

  @words[@first_word(chunk) + at]
}

pub fn ChunkHeap.set_data(edit self, chunk: Chunk, at: Int, value: u32) {
  require @is_allocated(chunk), @tags[chunk].reference_words <= at < @layout.chunk_words

  @words[@first_word(chunk) + at] = value
}

// The write barrier marks the reference that's overwritten, so that a task can't hide a chunk by
// moving it to a place that the collector has already scanned.
pub fn ChunkHeap.set_reference(edit self, chunk: Chunk, at: Int, target: Chunk) {
  require @is_allocated(chunk), 0 <= at < @tags[chunk].reference_words

  overwritten = replace(edit @words[@first_word(chunk) + at], target)
  @mark(overwritten)
}

pub fn ChunkHeap.root(self, index: Int) -> Chunk { @roots[index] }

// Roots have the barrier too, which lets the collector scan them a step at a time.
pub fn ChunkHeap.set_root(edit self, index: Int, target: Chunk) {
  overwritten = replace(edit @roots[index], target)
  @mark(overwritten)
}

pub fn ChunkHeap.is_collecting(self) -> Bool { @phase != :idle }

pub fn ChunkHeap.begin_cycle(edit self) {
  require not @is_collecting()

  @marked = @unmarked()
  @phase = :marking
  @roots_scanned = 0
  @chunks_swept = 0
}

// Takes steps until the cycle ends or the next one doesn't fit, and returns the time that they
// took.
pub fn ChunkHeap.collect(edit self, costs: StepCosts, nanos: Size) -> Size {
  claim never allocates
  claim result <= nanos

  // The planner relies on this: a slot wastes less than one step.
  claim if @is_collecting() { nanos - result < max(costs.mark, costs.sweep) }

  var spent = 0
  if @phase == :marking { spent += @run_marking(nanos / costs.mark) * costs.mark }
  if @phase == :sweeping {
    spent += @run_sweep((nanos - spent) / costs.sweep) * costs.sweep
  }

  spent
}

fn ChunkHeap.unmarked(self) -> Color {
  if @marked == :even { :odd } else { :even }
}

fn ChunkHeap.mark(edit self, chunk: Chunk) {
  if chunk == no_chunk { return }
  edit tag = @tags[chunk]
  if tag.color == @marked { return }
  if tag.color == :free { panic("a chunk was freed while something referred to it") }
  tag.color = @marked
  tag.next = @first_unscanned
  @first_unscanned = chunk
}

// Returns the number of steps taken.
fn ChunkHeap.run_marking(edit self, max_steps: Size) -> Size {
  claim result <= max_steps
  claim @phase == :sweeping or (result == max_steps and @phase == old @phase)

  var steps = 0
  while @first_unscanned != no_chunk or @roots_scanned < @roots.size {
    if steps == max_steps { return steps }
    steps += 1
    if @first_unscanned == no_chunk { @scan_next_root() } else { @scan_next_chunk() }
  }

  @phase = :sweeping
  steps
}

fn ChunkHeap.scan_next_root(edit self) {
  @mark(@roots[@roots_scanned])
  @roots_scanned += 1
}

fn ChunkHeap.scan_next_chunk(edit self) {
  start = @first_word(@first_unscanned)
  tag = @tags[@first_unscanned]
  @first_unscanned = tag.next
  for at in start..start + tag.reference_words { @mark(@words[at]) }
}

// Returns the number of steps taken.
fn ChunkHeap.run_sweep(edit self, max_steps: Size) -> Size {
  claim result <= max_steps
  claim result == max_steps or @phase == :idle

  steps = min(max_steps, @capacity - @chunks_swept)
  first = @chunks_swept + 1
  garbage = @unmarked()
  var first_free = @first_free, freed = 0
  for at, edit tag in @tags[first..first + steps] {
    if tag.color != garbage { continue }
    tag.color = :free
    tag.next = first_free
    first_free = u32(first + at)
    freed += 1
  }

  @first_free = first_free
  @free_chunks += freed
  @chunks_swept += steps
  if @chunks_swept == @capacity { @phase = :idle }
  steps
}
