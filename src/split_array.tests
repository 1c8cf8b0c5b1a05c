import ./heap { StepCosts }
import ./layout { Layout }
import ./tags { no_chunk }

fn run_whole_cycle(edit heap: ChunkHeap) {
  heap.begin_cycle()
  _ = heap.collect(StepCosts { mark: 1, sweep: 1 }, 1_000_000)
}

fn pattern(index: Int) -> u8 { u8(index % 251) }

test "an array of any size fills its own chunks, and keeps its bytes through a cycle" {
  layout = Layout { chunk_words: each(4, 5, 16) }
  for bytes in List.filled_by(200, n => n) + [895, 896, 897, 1855, 1856, 1857, 20_000] {
    var heap = ChunkHeap.new(layout, layout.array_chunks(bytes), 1)
    array = allocate(edit heap, bytes)
    heap.set_root(0, array)
    for index in 0..bytes {
      expect byte(heap, array, index) == 0
      set_byte(edit heap, array, index, pattern(index))
    }

    run_whole_cycle(edit heap)
    expect heap.free_chunks() == 0
    expect size(heap, array) == bytes and link(heap, array) == no_chunk
    for index in 0..bytes { expect byte(heap, array, index) == pattern(index) }

    heap.set_root(0, no_chunk)
    run_whole_cycle(edit heap)
    expect heap.free_chunks() == heap.capacity()
  }
}

test "a large array fits in a heap where no two free chunks are adjacent" {
  layout = Layout { chunk_words: 4 }
  needed = layout.array_chunks(1000)
  var heap = ChunkHeap.new(layout, 2 * needed, 1)
  for _ in 0..needed {
    kept = allocate(edit heap, 8)
    set_link(edit heap, kept, heap.root(0))
    heap.set_root(0, kept)
    set_byte(edit heap, allocate(edit heap, 8), 0, 0xff)
  }

  run_whole_cycle(edit heap)
  for chunk in 1..=2 * needed { expect heap.is_allocated(u32(chunk)) == (chunk % 2 == 1) }
  expect allocate(edit heap, 1009) fails Exhausted {}
  array = allocate(edit heap, 1000)
  expect heap.free_chunks() == 0
  for index in 0..1000 { expect byte(heap, array, index) == 0 }
}

type Width = Int where 4 <= it <= 20
type Bytes = Int where 0 <= it <= 2000
type Arrays = List<(Bytes, Bool)> where it.size <= 6

test "arrays that are made during cycles share no bytes, and only the kept ones hold chunks" (
  chunk_words: Width,
  arrays: Arrays,
  steps: u8,
) {
  layout = Layout { chunk_words }
  capacity = arrays.sum(((bytes, _)) => layout.array_chunks(bytes))
  var heap = ChunkHeap.new(layout, capacity, arrays.size)
  for root, (bytes, is_kept) in arrays {
    if not heap.is_collecting() { heap.begin_cycle() }
    _ = heap.collect(StepCosts { mark: 1, sweep: 1 }, steps)
    array = allocate(edit heap, bytes)
    for index in 0..bytes { set_byte(edit heap, array, index, pattern(root + index)) }
    if is_kept { heap.set_root(root, array) }
  }

  _ = heap.collect(StepCosts { mark: 1, sweep: 1 }, 1_000_000)
  run_whole_cycle(edit heap)
  dropped = arrays.filter(((_, is_kept)) => not is_kept)
  expect heap.free_chunks() == dropped.sum(((bytes, _)) => layout.array_chunks(bytes))
  for root, (bytes, is_kept) in arrays {
    if not is_kept { continue }
    expect size(heap, heap.root(root)) == bytes
    for index in 0..bytes {
      expect byte(heap, heap.root(root), index) == pattern(root + index)
    }
  }
}
