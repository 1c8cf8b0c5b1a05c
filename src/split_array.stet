// Arrays of bytes on a heap of chunks. An array is known by its head chunk.
//
// A head's first word links to another array, and its last is the size. The words between hold the
// bytes if they fit, and otherwise the top of a tree. The tree's nodes are numbered breadth first,
// index chunks before data chunks, so the path to any byte follows from its position.
import ./heap { ChunkHeap, Exhausted }
import ./layout { ArrayBytes, word_bytes }
import ./tags { Chunk }

const link_word = 0
const first_head_word = 1

// Returns a zeroed array that links to nothing.
pub fn allocate(edit heap: ChunkHeap, size: ArrayBytes) -> Chunk {
  // Only the number of free chunks matters, and not where they are.
  claim fails == (old heap.free_chunks() < old heap.layout.array_chunks(size))
  claim heap.free_chunks()
    == old heap.free_chunks() - if fails { 0 } else { old heap.layout.array_chunks(size) }
  claim heap.fresh_chunks - old heap.fresh_chunks == old heap.free_chunks() - heap.free_chunks()
  claim if succeeds { heap.keeps(result) }

  layout = heap.layout
  if heap.free_chunks() < layout.array_chunks(size) { fail Exhausted {} }

  data_chunks = layout.data_chunks(size)
  index_chunks = layout.index_chunks(data_chunks)
  head = heap.allocate(first_head_word + if data_chunks > 0 { layout.head_words() } else { 0 })
  heap.set_data(head, layout.chunk_words - 1, u32(size))

  // Nodes are made in order, so each parent is filled before the next is looked up.
  var parent = head, at = first_head_word, end = first_head_word + layout.head_words()
  var next_parent = 0
  for node in 0..index_chunks + data_chunks {
    invariant heap.keeps(head) and heap.may_refer_to(parent)
    invariant heap.free_chunks() == old heap.free_chunks() - 1 - node

    if at == end {
      (parent, at, end) = (find_node(heap, head, next_parent), 0, layout.chunk_words)
      next_parent += 1
    }

    child = heap.allocate(if node < index_chunks { layout.chunk_words } else { 0 })
    heap.set_reference(parent, at, child)
    at += 1
  }

  head
}

pub fn size(heap: ChunkHeap, array: Chunk) -> ArrayBytes {
  heap.word(array, heap.layout.chunk_words - 1)
}

pub fn link(heap: ChunkHeap, array: Chunk) -> Chunk { heap.reference(array, link_word) }

pub fn set_link(edit heap: ChunkHeap, array: Chunk, target: Chunk) {
  proved require heap.may_refer_to(array) and heap.may_refer_to(target)

  heap.set_reference(array, link_word, target)
}

pub fn byte(heap: ChunkHeap, array: Chunk, index: Int) -> u8 {
  (chunk, at) = find_word(heap, array, index)
  u8.wrap(heap.word(chunk, at) >> bit_offset(index))
}

pub fn set_byte(edit heap: ChunkHeap, array: Chunk, index: Int, value: u8) {
  (chunk, at) = find_word(heap, array, index)
  other_bytes = heap.word(chunk, at) & ~(u32(0xff) << bit_offset(index))
  heap.set_data(chunk, at, other_bytes | (u32(value) << bit_offset(index)))
}

fn bit_offset(index: Size) -> Int { index % word_bytes * 8 }

// Returns the chunk that holds a byte, and the position of its word there.
fn find_word(heap: ChunkHeap, array: Chunk, index: Int) -> (Chunk, Int) {
  require 0 <= index < size(heap, array)

  layout = heap.layout
  word = index / word_bytes
  data_chunks = layout.data_chunks(size(heap, array))
  if data_chunks == 0 { return (array, first_head_word + word) }
  node = layout.index_chunks(data_chunks) + word / layout.chunk_words
  (find_node(heap, array, node), word % layout.chunk_words)
}

// This recurses once for each level of the tree, so never more than 15 times.
fn find_node(heap: ChunkHeap, head: Chunk, node: Size) -> Chunk {
  claim if heap.keeps(head) { heap.may_refer_to(result) }

  layout = heap.layout
  if node < layout.head_words() { return heap.reference(head, first_head_word + node) }
  below_head = node - layout.head_words()
  parent = find_node(heap, head, below_head / layout.chunk_words)
  heap.reference(parent, below_head % layout.chunk_words)
}
