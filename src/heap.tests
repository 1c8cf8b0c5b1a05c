import random

const small = Layout { chunk_words: 4 }
const costs = StepCosts { mark: 3, sweep: 2 }

fn ChunkHeap.run_whole_cycle(edit self) -> Int {
  @begin_cycle()
  @collect(costs, 1_000_000)
}

test "a cycle frees a ring that nothing refers to, and keeps one that has a root" {
  var heap = ChunkHeap.new(small, 2, 1)
  first = heap.allocate(1)
  second = heap.allocate(1)
  expect heap.allocate(0) fails Exhausted {}
  heap.set_reference(first, 0, second)
  heap.set_reference(second, 0, first)
  heap.set_root(0, first)
  expect heap.run_whole_cycle() == 3 * 3 + 2 * 2
  expect heap.free_chunks == 0

  heap.set_root(0, no_chunk)
  expect heap.run_whole_cycle() == 1 * 3 + 2 * 2
  expect heap.free_chunks == 2 and heap.fewest_free == 0
}

test "a chunk that's moved behind the collector survives" {
  var heap = ChunkHeap.new(small, 2, 2)
  parent = heap.allocate(1)
  child = heap.allocate(0)
  heap.set_root(1, parent)
  heap.set_reference(parent, 0, child)

  heap.begin_cycle()
  _ = heap.collect(costs, costs.mark)  // This scans root 0, which is empty.
  heap.set_root(0, child)
  heap.set_reference(parent, 0, no_chunk)
  _ = heap.collect(costs, 1000)
  expect heap.is_allocated(child) and not heap.is_collecting()
}

test "data that looks like a reference keeps nothing alive" {
  var heap = ChunkHeap.new(small, 2, 1)
  holder = heap.allocate(1)
  heap.set_root(0, holder)
  heap.set_data(holder, 1, heap.allocate(0))
  _ = heap.run_whole_cycle()
  expect heap.free_chunks == 1
}

// The model keeps a plain graph, and works out a cycle's garbage all at once when it begins.
data Node { references: [Chunk; 2], value: u32 }
data Model { roots: [Chunk; 3] = [0; 3], nodes: Map<Chunk, Node> = Map() }

fn Model.reachable(self) -> List<Chunk> {
  var found = List<Chunk>(), pending = copy @roots[..]
  while pending.pop() is some(chunk) {
    if chunk == no_chunk or found.has(chunk) { continue }
    found.push(chunk)
    pending.extend(@nodes[chunk].references)
  }

  found
}

// Stores a reference in a random root or reachable chunk, of both the heap and the model.
fn store(edit heap: ChunkHeap, edit model: Model, edit rng: random.Rng, target: Chunk) {
  if rng.chance(0.85) and rng.choice(model.reachable()) is some(chunk) {
    at = rng.below(2)
    heap.set_reference(chunk, at, target)
    model.nodes[chunk].references[at] = target
  } else {
    at = rng.below(3)
    heap.set_root(at, target)
    model.roots[at] = target
  }
}

fn mutate(edit heap: ChunkHeap, edit model: Model, edit rng: random.Rng) {
  if rng.chance(0.6) and heap.free_chunks > 0 {
    chunk = heap.allocate(2)
    value = u32.wrap(rng.next())
    heap.set_data(chunk, 3, value)
    model.nodes[chunk] = Node { references: [0; 2], value }
    store(edit heap, edit model, edit rng, chunk)
  } else {
    target = rng.choice(model.reachable() + [no_chunk]) else no_chunk
    store(edit heap, edit model, edit rng, target)
  }
}

test "whatever tasks do meanwhile, a cycle frees just what was garbage, in a fixed time" (
  seed: u32,
) {
  capacity = 24
  var rng = random.new(seed), heap = ChunkHeap.new(small, capacity, 3), model = Model {}
  for _ in 0..8 {
    live = model.reachable()
    var kept = Set.of(live), spent = 0
    heap.begin_cycle()
    while heap.is_collecting() {
      for _ in 0..rng.below(3) {
        was_free = all_chunks(capacity).filter(chunk => not heap.is_allocated(chunk))
        mutate(edit heap, edit model, edit rng)
        kept.extend(was_free.filter(chunk => heap.is_allocated(chunk)))
      }

      spent += heap.collect(costs, rng.below(12))
    }

    expect spent == (3 + live.size) * costs.mark + capacity * costs.sweep
    expect all_chunks(capacity).all(chunk => heap.is_allocated(chunk) == kept.has(chunk))
    expect heap.free_chunks == capacity - kept.size
    for chunk in model.reachable() {
      node = model.nodes[chunk]
      expect [heap.word(chunk, 0), heap.word(chunk, 1)] == node.references
      expect heap.word(chunk, 3) == node.value
    }
  }
}

fn all_chunks(capacity: Size) -> List<Chunk> { List.filled_by(capacity, at => u32(at + 1)) }
