// A heap of equal chunks, with an incremental mark-and-sweep collector.
//
// A cycle keeps what was reachable when it began, and what's allocated while it runs, and frees all
// the rest. So its work is fixed when it begins, whatever the tasks do between its steps: one step
// to mark each root and each reachable chunk, and one to sweep each chunk of the heap.
part heap_proofs

import ./graph { Graph, reachable_chunks_are_within, references_stay_reachable }
import ./layout { Layout }
import ./memory { Memory, zeros }
import ./tags { Chunk, ChunkCount, Status, TagTable, no_chunk }

pub type StepNanos = Int where 1 <= it <= 1_000_000_000

// How long each of the collector's steps takes. A step can't be interrupted.
pub data StepCosts { mark: StepNanos, sweep: StepNanos }

type Phase = idle | marking | sweeping

pub type ChunkHeap {
  pub readonly layout: Layout,
  memory: Memory,
  tags: TagTable,
  roots: List<Chunk>,
  phase: Phase = :idle,
  roots_scanned: Size,
  chunks_swept: Size,
  pub readonly snapshot: ProofOnly<Graph>,  // This is the heap as the latest cycle found it.
  pub readonly fresh_chunks: ProofOnly<Int> = proof_only(0),  // These were allocated since then.
  pub readonly kept_before: ProofOnly<Int> = proof_only(0),  // The cycle before kept this many.
  marks_taken: ProofOnly<Int>,
}
  claim @memory.chunk_words == @layout.chunk_words and @memory.rows.size == @tags.statuses.size
  claim every count in @tags.reference_counts { count <= @layout.chunk_words }
  claim @roots_scanned <= @roots.size and @chunks_swept <= @tags.capacity
  claim @snapshot.roots.size == @roots.size and @snapshot.rows.size == @tags.statuses.size

  // Nothing that's kept refers to a chunk that has been freed, or is about to be.
  claim refers_only_to_kept(graph_of(@roots, @memory, @tags), @snapshot, @tags.statuses)

  // Only what was reachable is marked, none of it is freed, and the rest of it can still be found.
  claim marks_follow(@snapshot, @tags.statuses)
  claim unmarked_can_be_found(
    graph_of(@roots, @memory, @tags),
    @snapshot,
    @tags.statuses,
    @roots_scanned,
  )
  claim if @phase == :marking {
    @chunks_swept == 0
  } else {
    @roots_scanned == @roots.size and marking_is_over(@snapshot, @tags.statuses)
  }
  claim if @phase == :idle { @chunks_swept == @tags.capacity }
  claim every chunk in 0..=@chunks_swept { @tags.statuses[chunk] != :unmarked }

  // No more is in use than the cycle before kept, and what has been allocated since this one began.
  claim @tags.capacity - @tags.free_chunks <= @kept_before + @fresh_chunks
  claim @fresh_chunks == @tags.statuses.count_of(:fresh)
  claim @marks_taken == @roots_scanned + @tags.statuses.count_of(:scanned)

  // The headroom that a run reports is the least that was ever free.
  claim every method { @fewest_free() == min(old @fewest_free(), @free_chunks()) }

// The roots and the chunks' words, as they are now.
pub spec fn ChunkHeap.graph(self) -> Graph { graph_of(@roots, @memory, @tags) }

// Whether a chunk was allocated since the latest cycle began.
pub spec fn ChunkHeap.is_fresh(self, chunk: Int) -> Bool { @tags.statuses.get(chunk) == :fresh }

// Whether the latest cycle keeps a chunk. Tasks may use only these.
pub spec fn ChunkHeap.keeps(self, chunk: Int) -> Bool { is_kept(@snapshot, @tags.statuses, chunk) }

// At least this many chunks are free, whatever the current cycle has yet to free.
pub spec fn ChunkHeap.sure_room(self) -> Int { @tags.capacity - @kept_before - @fresh_chunks }

pub spec fn ChunkHeap.marks_left(self) -> Int {
  @roots.size + @snapshot.reachable_count() - @marks_taken
}

// The time that the rest of this cycle's steps will take.
pub spec fn ChunkHeap.work_left(self, costs: StepCosts) -> Int {
  @marks_left() * costs.mark + (@tags.capacity - @chunks_swept) * costs.sweep
}

pub spec fn ChunkHeap.may_refer_to(self, target: Chunk) -> Bool {
  target == no_chunk or @keeps(target)
}

pub spec fn ChunkHeap.keeps_the_same_as(self, before: ChunkHeap) -> Bool {
  every chunk: Int {
    @keeps(chunk) == before.keeps(chunk) and @is_fresh(chunk) == before.is_fresh(chunk)
  }
}

pub spec fn with_word(rows: List<List<u32>>, chunk: Int, at: Int, value: u32) -> List<List<u32>> {
  require 0 <= chunk < rows.size, 0 <= at < rows[chunk].size

  rows.with_item_at(chunk, rows[chunk].with_item_at(at, value))
}

pub data Exhausted {}

pub fn ChunkHeap.new(layout: Layout, capacity: ChunkCount, root_count: Size) -> ChunkHeap {
  claim result.layout == layout and result.capacity() == capacity and not result.is_collecting()
  claim result.free_chunks() == capacity and result.fewest_free() == capacity
  claim result.snapshot.roots.size == root_count and result.snapshot.reachable_count() == 0
  claim result.kept_before == 0 and result.fresh_chunks == 0

  memory = Memory(layout.chunk_words, capacity)
  tags = TagTable(capacity)
  roots = List.filled(root_count, no_chunk)
  proof reachable_chunks_are_within(graph_of(roots, memory, tags), _ => false)
  ChunkHeap {
    layout,
    snapshot: proof_only(graph_of(roots, memory, tags)),
    memory,
    tags,
    roots,
    roots_scanned: root_count,
    chunks_swept: capacity,
    marks_taken: proof_only(root_count),
  }
}

pub fn ChunkHeap.capacity(self) -> ChunkCount { @tags.capacity }

pub fn ChunkHeap.free_chunks(self) -> ChunkCount { @tags.free_chunks }

pub fn ChunkHeap.fewest_free(self) -> ChunkCount { @tags.fewest_free }

// Returns a zeroed chunk. To outlive this cycle, it has to be reachable when the next one begins.
pub fn ChunkHeap.allocate(edit self, reference_words: Size) -> Chunk {
  require reference_words <= @layout.chunk_words
  claim never panics
  claim fails == (old @free_chunks() == 0)
  claim if succeeds {
    @free_chunks() == old @free_chunks() - 1 and @fresh_chunks == old @fresh_chunks + 1
  }

  claim if fails { identical(self, old self) }

  // The chunk wasn't in use, and no other chunk changes.
  claim if succeeds {
    result != no_chunk and not (old self).is_allocated(result) and not (old self).keeps(result)
  }

  claim if succeeds {
    every chunk: Int {
      @is_fresh(chunk) == (chunk == result or (old self).is_fresh(chunk))
    }
  }

  claim if succeeds {
    every chunk: Int {
      @keeps(chunk) == (chunk == result or (old self).keeps(chunk))
    }
  }

  claim if succeeds {
    @graph().rows == (old self).graph().rows.with_item_at(result, zeros(@layout.chunk_words))
  }

  if @free_chunks() == 0 { fail Exhausted {} }
  chunk = @tags.take_free(u16(reference_words))
  @memory.clear(chunk)
  @fresh_chunks = proof_only(@fresh_chunks + 1)
  chunk
}

pub fn ChunkHeap.is_allocated(self, chunk: Chunk) -> Bool { @tags.is_allocated(chunk) }

pub fn ChunkHeap.word(self, chunk: Chunk, at: Int) -> u32 {
  require @is_allocated(chunk), 0 <= at < @layout.chunk_words
  claim result == @graph().rows[chunk][at]

  @memory.word(chunk, at)
}

// What a kept chunk refers to is kept too.
pub fn ChunkHeap.reference(self, chunk: Chunk, at: Int) -> Chunk {
  require @is_allocated(chunk), 0 <= at < @tags.reference_words(chunk)
  claim result == @graph().reference(chunk, at)
  claim if @may_refer_to(chunk) { @may_refer_to(result) }

  @memory.word(chunk, at)
}

pub fn ChunkHeap.set_data(edit self, chunk: Chunk, at: Int, value: u32) {
  require @is_allocated(chunk), @tags.reference_words(chunk) <= at < @layout.chunk_words
  claim @graph().rows == with_word((old self).graph().rows, chunk, at, value)

  @memory.set_word(chunk, at, value)
}

// The write barrier marks the reference that's overwritten, so that a task can't hide a chunk by
// moving it to a place that the collector has already scanned.
pub fn ChunkHeap.set_reference(edit self, chunk: Chunk, at: Int, target: Chunk) {
  require @is_allocated(chunk), 0 <= at < @tags.reference_words(chunk)
  proved require @may_refer_to(chunk) and @may_refer_to(target)
  claim @graph().rows == with_word((old self).graph().rows, chunk, at, target)
  claim @keeps_the_same_as(old self)

  prove @may_refer_to(@graph().reference(chunk, at))
  @tags.mark(@memory.word(chunk, at))
  @memory.set_word(chunk, at, target)
}

pub fn ChunkHeap.root(self, index: Int) -> Chunk {
  claim result == @graph().roots[index] and @may_refer_to(result)

  @roots[index]
}

// Roots have the barrier too, which lets the collector scan them a step at a time.
pub fn ChunkHeap.set_root(edit self, index: Int, target: Chunk) {
  proved require @may_refer_to(target)
  claim @graph().roots == (old self).graph().roots.with_item_at(index, target)
  claim @keeps_the_same_as(old self)

  overwritten = replace(edit @roots[index], target)
  @tags.mark(overwritten)
}

pub fn ChunkHeap.is_collecting(self) -> Bool { @phase != :idle }

pub fn ChunkHeap.begin_cycle(edit self) {
  require not @is_collecting()
  claim never panics
  claim @is_collecting() and @snapshot == (old self).graph() and @graph() == (old self).graph()
  claim every chunk: Int { not @is_fresh(chunk) }
  claim @kept_before == old @snapshot.reachable_count() + old @fresh_chunks and @fresh_chunks == 0
  claim @marks_left() == @snapshot.roots.size + @snapshot.reachable_count()
  claim every costs: StepCosts {
    @work_left(costs) == @marks_left() * costs.mark + @capacity() * costs.sweep
  }

  proof idle_heap_holds_just_what_was_kept(self)
  proof references_stay_reachable(@graph())
  proof reachable_chunks_are_kept(self)
  @snapshot = proof_only(@graph())
  @kept_before = proof_only(@tags.capacity - @tags.free_chunks)
  @fresh_chunks = proof_only(0)
  @marks_taken = proof_only(0)
  @tags.clear_marks()
  @phase = :marking
  @roots_scanned = 0
  @chunks_swept = 0
}

// Takes steps until the cycle ends or the next one doesn't fit, and returns the time that they
// took.
pub fn ChunkHeap.collect(edit self, costs: StepCosts, nanos: Size) -> Size {
  claim never allocates
  claim never panics
  claim terminates
  claim result <= nanos

  // The collector changes no root and no word, and frees nothing that the cycle keeps.
  claim @graph() == (old self).graph() and @keeps_the_same_as(old self)

  // The planner relies on this: a slot wastes less than one step.
  claim if @is_collecting() { nanos - result < max(costs.mark, costs.sweep) }

  // All of the time goes to the cycle's work, and the cycle ends as soon as that's done.
  claim @work_left(costs) == (old self).work_left(costs) - result
  claim if @is_collecting() { @work_left(costs) > 0 } else { @work_left(costs) == 0 }

  var spent = 0
  if @phase == :marking { spent += @run_marking(nanos / costs.mark) * costs.mark }
  if @phase == :sweeping {
    spent += @run_sweep((nanos - spent) / costs.sweep) * costs.sweep
  }

  proof marks_left_are_needed(self)
  spent
}

// Returns the number of steps taken.
fn ChunkHeap.run_marking(edit self, max_steps: Size) -> Size {
  proved require @phase == :marking
  claim result <= max_steps
  claim @phase == :sweeping or (result == max_steps and @phase == :marking and @has_more_to_scan())
  claim @marks_taken == old @marks_taken + result
  claim @graph() == (old self).graph() and @keeps_the_same_as(old self)

  var steps = 0
  while @has_more_to_scan() {
    decreases max_steps - steps

    if steps == max_steps { return steps }
    steps += 1
    if @tags.has_unscanned() { @scan_next_chunk() } else { @scan_next_root() }
  }

  proof all_reachable_are_scanned(@graph(), @snapshot, @tags.statuses)
  @phase = :sweeping
  steps
}

fn ChunkHeap.has_more_to_scan(self) -> Bool {
  @tags.has_unscanned() or @roots_scanned < @roots.size
}

fn ChunkHeap.scan_next_root(edit self) {
  proved require @phase == :marking and @roots_scanned < @roots.size
  claim never panics
  claim @marks_taken == old @marks_taken + 1
  claim @graph() == (old self).graph() and @keeps_the_same_as(old self)

  @tags.mark(@roots[@roots_scanned])
  @roots_scanned += 1
  @marks_taken = proof_only(@marks_taken + 1)
}

fn ChunkHeap.scan_next_chunk(edit self) {
  proved require @tags.has_unscanned()
  claim never panics
  claim @marks_taken == old @marks_taken + 1
  claim @graph() == (old self).graph() and @keeps_the_same_as(old self)

  chunk = @tags.take_unscanned()
  @marks_taken = proof_only(@marks_taken + 1)
  spec taken = @tags.statuses
  for at, target in @memory.first_words(chunk, @tags.reference_words(chunk)) {
    invariant @tags.reference_counts == old @tags.reference_counts
    invariant @tags.statuses.count_of(:scanned) == taken.count_of(:scanned)
    invariant @tags.statuses.count_of(:fresh) == taken.count_of(:fresh)
    invariant has_only_found_more(@snapshot, taken, @tags.statuses)
    invariant every done in 0..at { @tags.statuses.get(@memory.rows[chunk][done]) != :unmarked }

    prove (old self).may_refer_to((old self).graph().reference(chunk, at))
    @tags.mark(target)
  }
}

// Returns the number of steps taken.
fn ChunkHeap.run_sweep(edit self, max_steps: Size) -> Size {
  proved require @phase == :sweeping
  claim result <= max_steps
  claim @phase == :idle
    or (result == max_steps and @phase == :sweeping and @chunks_swept < @capacity())
  claim @chunks_swept == old @chunks_swept + result
  claim @graph() == (old self).graph() and @keeps_the_same_as(old self)

  steps = min(max_steps, @capacity() - @chunks_swept)
  first = @chunks_swept + 1
  @tags.sweep(first, first + steps)
  @chunks_swept += steps
  if @chunks_swept == @capacity() { @phase = :idle }
  steps
}
