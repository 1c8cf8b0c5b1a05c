// What the collector keeps for each chunk, outside the chunk: its color, and its place in the free
// list or among the marked chunks that are yet to be scanned.
//
// The claims give each chunk a `Status`, so that other modules' proofs needn't follow any links.

// Chunks are numbered from 1, so that a zeroed word refers to nothing.
pub type Chunk = u32
pub const no_chunk: Chunk = 0

pub const max_chunks = 0xffff_ffff
pub type ChunkCount = Int where 0 <= it <= max_chunks

// `even` and `odd` take turns to mean "marked", so a new cycle needn't clear any marks.
type Color = free | even | odd

type Tag {
  next: Chunk,  // This links the free list, or else the marked chunks that are yet to be scanned.
  reference_words: u16,  // The chunk begins with this many references, and the rest is data.
  color: Color,
}

pub const tag_bytes = 8

pub type Status =
  | free
  | unmarked
  | unscanned  // It's marked, but what it refers to may not be.
  | scanned
  | fresh  // It was allocated after the marks were last cleared.

pub type TagTable {
  pub readonly capacity: ChunkCount,
  pub readonly free_chunks: ChunkCount,
  pub readonly fewest_free: ChunkCount,
  pub readonly statuses: ProofOnly<List<Status>>,
  pub readonly reference_counts: ProofOnly<List<u16>>,
  tags: List<Tag>,
  first_free: Chunk,
  first_unscanned: Chunk = no_chunk,
  marked: Color = :even,
  free_list: ProofOnly<List<Chunk>>,
  unscanned_list: ProofOnly<List<Chunk>> = proof_only([]),
}
  claim @tags.size == @capacity + 1 and @statuses.size == @tags.size
  claim @reference_counts.size == @tags.size
  claim @marked != :free and @statuses[no_chunk] == :free
  claim every chunk, tag in @tags {
    (@statuses[chunk] == :free) == (tag.color == :free)
      and (@statuses[chunk] == :unmarked) == (tag.color == opposite(@marked))
      and @reference_counts[chunk] == tag.reference_words
  }

  // The count of free chunks is right. It leaves out `no_chunk`, which is never handed out.
  claim @free_chunks == @statuses.count_of(:free) - 1

  // The free list has every free chunk once, and nothing else. So does the other list, for its own.
  claim @free_list.size == @free_chunks
  claim are_distinct_with_status(@free_list, @statuses, :free)
  claim is_linked(@free_list, @first_free, @tags)
  claim @unscanned_list.size == @statuses.count_of(:unscanned)
  claim are_distinct_with_status(@unscanned_list, @statuses, :unscanned)
  claim is_linked(@unscanned_list, @first_unscanned, @tags)

  // `fewest_free` is the least that was ever free.
  claim @fewest_free <= @free_chunks
  claim every method { @fewest_free == min(old @fewest_free, @free_chunks) }

spec fn are_distinct_with_status(list: [Chunk], statuses: [Status], status: Status) -> Bool {
  (every chunk in list { 0 < chunk < statuses.size and statuses[chunk] == status })
    and every later in 0..list.size {
      every earlier in 0..later { list[earlier] != list[later] }
    }
}

// The links go through the list from its last item to its first, as a stack's do.
spec fn is_linked(list: [Chunk], first: Chunk, tags: [Tag]) -> Bool {
  first == item_before(list, list.size) and every at, chunk in list {
    chunk < tags.size and tags[chunk].next == item_before(list, at)
  }
}

spec fn item_before(list: [Chunk], at: Int) -> Chunk {
  if 0 < at <= list.size { list[at - 1] } else { no_chunk }
}

fn opposite(color: Color) -> Color {
  if color == :even { :odd } else { :even }
}

pub fn TagTable.new(capacity: ChunkCount) -> TagTable {
  claim result.capacity == capacity
  claim result.free_chunks == capacity and result.fewest_free == capacity
  claim every status in result.statuses { status == :free }
  claim every count in result.reference_counts { count == 0 }

  TagTable {
    capacity,
    free_chunks: capacity,
    fewest_free: capacity,
    statuses: proof_only(List.filled(capacity + 1, Status.free)),
    reference_counts: proof_only(List.filled(capacity + 1, u16(0))),
    tags: List.filled_by(capacity + 1, chunk => Tag {
      next: if chunk < capacity { u32(chunk + 1) } else { no_chunk },
      reference_words: 0,
      color: :free,
    }),
    first_free: if capacity > 0 { 1 } else { no_chunk },
    free_list: proof_only(range_list(0, capacity).map(at => u32.wrap(capacity - at))),
  }
}

pub fn TagTable.is_allocated(self, chunk: Chunk) -> Bool {
  claim result == (@statuses[chunk] != :free)

  @tags[chunk].color != :free
}

pub fn TagTable.reference_words(self, chunk: Chunk) -> u16 {
  claim result == @reference_counts[chunk]

  @tags[chunk].reference_words
}

pub fn TagTable.take_free(edit self, reference_words: u16) -> Chunk {
  require @free_chunks > 0
  claim never panics

  // The chunk wasn't in use, and no other changes.
  claim 0 < result <= @capacity and (old @statuses)[result] == :free
  claim @statuses == (old @statuses).with_item_at(result, :fresh)
  claim @reference_counts == (old @reference_counts).with_item_at(result, reference_words)
  claim @free_chunks == old @free_chunks - 1

  chunk = @first_free
  @first_free = @tags[chunk].next
  @tags[chunk] = Tag { next: no_chunk, reference_words, color: @marked }
  @free_chunks -= 1
  @fewest_free = min(@fewest_free, @free_chunks)
  @statuses = proof_only(@statuses.with_item_at(chunk, :fresh))
  @reference_counts = proof_only(@reference_counts.with_item_at(chunk, reference_words))
  @free_list = proof_only(@free_list[..@free_list.size - 1])
  chunk
}

pub fn TagTable.clear_marks(edit self) {
  proved require every status in @statuses { status != :unmarked and status != :unscanned }
  claim every chunk, status in @statuses {
    status == if (old @statuses)[chunk] == :free { :free } else { :unmarked }
  }

  @marked = opposite(@marked)
  @statuses = proof_only(
    @statuses.map(status => {
      if status == :free { Status.free } else { Status.unmarked }
    })
  )
}

pub fn TagTable.mark(edit self, chunk: Chunk) {
  proved require chunk == no_chunk or (chunk <= @capacity and @statuses[chunk] != :free)
  claim never panics
  claim @statuses
    == if (old @statuses)[chunk] == :unmarked {
      (old @statuses).with_item_at(chunk, :unscanned)
    } else {
      old @statuses
    }

  if chunk == no_chunk { return }
  edit tag = @tags[chunk]
  if tag.color == @marked { return }
  if tag.color == :free { panic("a chunk was freed while something referred to it") }
  tag.color = @marked
  tag.next = @first_unscanned
  @first_unscanned = chunk
  @statuses = proof_only(@statuses.with_item_at(chunk, :unscanned))
  @unscanned_list = proof_only(@unscanned_list + [chunk])
}

pub fn TagTable.has_unscanned(self) -> Bool {
  claim result == @statuses.has(:unscanned)

  @first_unscanned != no_chunk
}

// The caller has to mark all that this chunk refers to.
pub fn TagTable.take_unscanned(edit self) -> Chunk {
  require @has_unscanned()
  claim 0 < result <= @capacity and (old @statuses)[result] == :unscanned
  claim @statuses == (old @statuses).with_item_at(result, :scanned)

  chunk = @first_unscanned
  @first_unscanned = @tags[chunk].next
  @statuses = proof_only(@statuses.with_item_at(chunk, :scanned))
  @unscanned_list = proof_only(@unscanned_list[..@unscanned_list.size - 1])
  chunk
}

// Frees the unmarked chunks from `first` until just before `end`.
pub fn TagTable.sweep(edit self, first: Size, end: Size) {
  require 0 < first <= end <= @capacity + 1
  claim is_swept(old @statuses, @statuses, first, end)
  claim @free_chunks >= old @free_chunks
  claim @statuses.count_of(:scanned) == (old @statuses).count_of(:scanned)
  claim @statuses.count_of(:fresh) == (old @statuses).count_of(:fresh)

  garbage = opposite(@marked)
  var first_free = @first_free, freed = 0
  for at, edit tag in @tags[first..end] {
    invariant is_swept(old @statuses, @statuses, first, first + at)
    invariant @tags.size == @capacity + 1

    // The table's claims hold throughout, with the free list's head and size kept in locals.
    invariant is_linked(@free_list, first_free, @tags)
    invariant freed >= 0 and @free_chunks + freed == @statuses.count_of(:free) - 1
    invariant @free_list.size == @free_chunks + freed

    if tag.color != garbage { continue }
    tag.color = :free
    tag.next = first_free
    first_free = u32(first + at)
    freed += 1
    @statuses = proof_only(@statuses.with_item_at(first_free, :free))
    @free_list = proof_only(@free_list + [first_free])
  }

  @first_free = first_free
  @free_chunks += freed
}

pub spec fn is_swept(before: [Status], after: [Status], first: Int, end: Int) -> Bool {
  after.size == before.size and every chunk, status in before {
    after[chunk] == if first <= chunk < end and status == :unmarked { :free } else { status }
  }
}
