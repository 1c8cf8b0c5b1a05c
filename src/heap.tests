import random

const small = Layout { chunk_words: 4 }
const costs = StepCosts { mark: 3, sweep: 2 }

fn ChunkHeap.run_whole_cycle(edit self) -> Int {
  @begin_cycle()
  @collect(costs, 1_000_000)
}

test "a cycle frees a ring that nothing refers to, and keeps one that has a root" {
  var heap = ChunkHeap.new(small, 2, 1)
  first = heap.allocate(1)
  second = heap.allocate(1)
  expect heap.allocate(0) fails Exhausted {}
  heap.set_reference(first, 0, second)
  heap.set_reference(second, 0, first)
  heap.set_root(0, first)
  expect heap.run_whole_cycle() == 3 * 3 + 2 * 2
  expect heap.free_chunks() == 0

  heap.set_root(0, no_chunk)
  expect heap.run_whole_cycle() == 1 * 3 + 2 * 2
  expect heap.free_chunks() == 2 and heap.fewest_free() == 0
}

test "a chunk that's moved behind the collector survives" {
  var heap = ChunkHeap.new(small, 2, 2)
  parent = heap.allocate(1)
  child = heap.allocate(0)
  heap.set_root(1, parent)
  heap.set_reference(parent, 0, child)

  heap.begin_cycle()
  _ = heap.collect(costs, costs.mark)  // This scans root 0, which is empty.
  heap.set_root(0, child)
  heap.set_reference(parent, 0, no_chunk)
  _ = heap.collect(costs, 1000)
  expect heap.is_allocated(child) and not heap.is_collecting()
}

test "data that looks like a reference keeps nothing alive" {
  var heap = ChunkHeap.new(small, 2, 1)
  holder = heap.allocate(1)
  heap.set_root(0, holder)
  heap.set_data(holder, 1, heap.allocate(0))
  _ = heap.run_whole_cycle()
  expect heap.free_chunks() == 1
}

type Capacity = Int where 0 <= it <= 80
type RootCount = Int where 1 <= it <= 6
type Width = Int where 4 <= it <= 9
type Cost = Int where 1 <= it <= 7

// The model keeps a plain graph, and works out a cycle's garbage all at once when it begins.
data Node { words: List<u32>, reference_words: Size }

// A heap and its model, which get the same random changes.
type Trial {
  heap: ChunkHeap,
  rng: random.Rng,
  roots: List<Chunk>,
  nodes: Map<Chunk, Node> = Map(),
  kept: Set<Chunk> = Set(),  // What was reachable when the cycle began, or was allocated since.
  fewest_free: Int,
}

fn Trial.new(layout: Layout, capacity: ChunkCount, root_count: Size, seed: Int) -> Trial {
  Trial {
    heap: ChunkHeap(layout, capacity, root_count),
    rng: random.new(seed),
    roots: List.filled(root_count, no_chunk),
    fewest_free: capacity,
  }
}

fn Trial.reachable(self) -> List<Chunk> {
  var found = Set<Chunk>(), pending = copy @roots
  while pending.pop() is some(chunk) {
    if chunk == no_chunk or found.has(chunk) { continue }
    found.add(chunk)
    node = @nodes[chunk]
    pending.extend(node.words[..node.reference_words])
  }

  found.keys()
}

// Stores a reference in a random root or reachable chunk.
fn Trial.store(edit self, target: Chunk) {
  holders = @reachable().filter(chunk => @nodes[chunk].reference_words > 0)
  if @rng.chance(0.9) and @rng.choice(holders) is some(chunk) {
    at = @rng.below(@nodes[chunk].reference_words)
    @heap.set_reference(chunk, at, target)
    @nodes[chunk].words[at] = target
  } else {
    at = @rng.below(@roots.size)
    @heap.set_root(at, target)
    @roots[at] = target
  }
}

// Allocates a chunk of any shape, fills it with data that looks like references, and usually
// stores it.
fn Trial.allocate(edit self) {
  width = @heap.layout.chunk_words
  reference_words = @rng.below(width + 1)
  free = all_chunks(@heap.capacity()).filter(chunk => not @heap.is_allocated(chunk))
  expect @heap.free_chunks() == free.size
  if free.is_empty() {
    expect @heap.allocate(reference_words) fails Exhausted {}
    return
  }

  chunk = @heap.allocate(reference_words)
  expect free.has(chunk) and not @kept.has(chunk)
  @kept.add(chunk)
  @fewest_free = min(@fewest_free, free.size - 1)

  var words = List.filled(width, u32(0))
  expect words_of(@heap, chunk) == words
  for at in reference_words..width {
    words[at] = u32(@rng.below(@heap.capacity() + 2))
    @heap.set_data(chunk, at, words[at])
  }

  @nodes[chunk] = Node { words, reference_words }
  if @rng.chance(0.9) { @store(chunk) }
}

fn Trial.mutate(edit self, most_changes: Size) {
  for _ in 0..@rng.below(most_changes + 1) {
    if @rng.chance(0.6) {
      @allocate()
    } else {
      target = @rng.choice(@reachable() + [no_chunk]) else no_chunk
      @store(target)
    }
  }
}

fn Trial.check_kept_chunks(self) {
  for index, root in @roots { expect @heap.root(index) == root }
  for chunk in @kept {
    node = @nodes[chunk]
    expect @heap.is_allocated(chunk) and words_of(@heap, chunk) == node.words
    for at in 0..node.reference_words { expect @heap.reference(chunk, at) == node.words[at] }
  }
}

fn Trial.check_cycle(edit self, step_costs: StepCosts, longest_slice: Size) {
  @mutate(@heap.capacity())
  live = @reachable()
  @kept = Set.of(live)
  @heap.begin_cycle()

  var spent = 0
  while @heap.is_collecting() {
    @mutate(2)
    nanos = @rng.below(longest_slice + 1)
    spent += @heap.collect(step_costs, nanos)
    @check_kept_chunks()
  }

  capacity = @heap.capacity()
  expect spent == (@roots.size + live.size) * step_costs.mark + capacity * step_costs.sweep
  expect all_chunks(capacity).all(chunk => @heap.is_allocated(chunk) == @kept.has(chunk))
  expect @heap.free_chunks() == capacity - @kept.size
  expect @heap.fewest_free() == @fewest_free
}

fn all_chunks(capacity: Size) -> List<Chunk> { List.filled_by(capacity, at => u32(at + 1)) }

fn words_of(heap: ChunkHeap, chunk: Chunk) -> List<u32> {
  List.filled_by(heap.layout.chunk_words, at => heap.word(chunk, at))
}

test "whatever tasks do meanwhile, a cycle frees just what was garbage, in a fixed time" (
  seed: u32,
  capacity: Capacity,
  chunk_words: Width,
  root_count: RootCount,
  mark: Cost,
  sweep: Cost,
) {
  var trial = Trial(Layout { chunk_words }, capacity, root_count, seed)
  for _ in 0..8 {
    trial.check_cycle(StepCosts { mark, sweep }, 4 * max(mark, sweep))
  }
}

test "the model agrees on a heap of hundreds of chunks, and on the widest chunks" {
  (chunk_words, capacity) = each((16, 600), (16_384, 5))
  var trial = Trial(Layout { chunk_words }, capacity, 10, 1)
  for _ in 0..3 { trial.check_cycle(costs, capacity) }
}
