// How an array is split into equal chunks, and how many chunks that takes.
//
// Every array has a head chunk, with two words of header. A small array's bytes go in the rest of
// its head. A larger one's go in data chunks, which are the leaves of a tree of index chunks below
// the head. No two chunks have to be adjacent, so fragmentation can't block an allocation.

pub const word_bytes = 4
pub const header_words = 2

// An array's size is stored in one word.
pub type ArrayBytes = Int where 0 <= it <= 0xffff_ffff
pub type ArrayCount = Int where 0 <= it <= 0xffff_ffff
pub type ChunkWords = Int where 4 <= it <= 16_384

// At most this many bytes in all, in at most this many arrays.
pub data Budget { bytes: ArrayBytes, arrays: ArrayCount }

pub const empty_budget = Budget { bytes: 0, arrays: 0 }

pub data Layout { chunk_words: ChunkWords }

pub fn Layout.chunk_bytes(self) -> Int { @chunk_words * word_bytes }

// The words of a head chunk that follow its header.
pub fn Layout.head_words(self) -> Int { @chunk_words - header_words }

// The size of the largest array that fits in its head chunk.
pub fn Layout.inline_bytes(self) -> Int { @head_words() * word_bytes }

pub fn Layout.data_chunks(self, size: ArrayBytes) -> Int {
  // The array's bytes have somewhere to go.
  claim size <= if result == 0 { @inline_bytes() } else { result * @chunk_bytes() }

  if size <= @inline_bytes() { 0 } else { size.ceil_div(@chunk_bytes()) }
}

// An index chunk takes up one reference and holds `chunk_words` more.
pub fn Layout.index_chunks(self, data_chunks: Size) -> Int {
  // The head and the index chunks have room for a reference to every other chunk.
  claim result + data_chunks <= @head_words() + result * @chunk_words

  data_chunks / (@chunk_words - 1)
}

pub fn Layout.array_chunks(self, size: ArrayBytes) -> Int {
  data_chunks = @data_chunks(size)
  1 + data_chunks + @index_chunks(data_chunks)
}

// The most chunks that a budget can take, however its bytes are shared among its arrays.
pub fn Layout.budget_chunks(self, budget: Budget) -> Int {
  claim 0 <= result < 1 << 34

  // Each array that's split can leave all but one byte of its last data chunk unused.
  split_arrays = min(budget.arrays, budget.bytes / (@inline_bytes() + 1))
  data_chunks = (budget.bytes + split_arrays * (@chunk_bytes() - 1)) / @chunk_bytes()
  budget.arrays + data_chunks + @index_chunks(data_chunks)
}

// Arrays that keep to a budget never take more chunks than were allowed for it.
pub proof fn budget_covers_any_arrays(layout: Layout, budget: Budget, sizes: [ArrayBytes]) {
  require sizes.size <= budget.arrays and sizes.sum() <= budget.bytes

  claim sizes.sum(size => layout.array_chunks(size)) <= layout.budget_chunks(budget)

  totals_are_bounded(layout, sizes)
  prove split_count(layout, sizes) <= most_split(layout, budget)
  prove data_total(layout, sizes) * layout.chunk_bytes()
    <= budget.bytes + most_split(layout, budget) * (layout.chunk_bytes() - 1)
  prove data_total(layout, sizes) <= most_data(layout, budget)
}

// An array takes no more chunks than it removes from what its budget allows.
pub proof fn budget_pays_for_array(layout: Layout, budget: Budget, size: ArrayBytes, rest: Budget) {
  require rest.arrays == budget.arrays - 1 and rest.bytes == budget.bytes - size

  claim layout.array_chunks(size) + layout.budget_chunks(rest) <= layout.budget_chunks(budget)

  is_split = if size > layout.inline_bytes() { 1 } else { 0 }
  prove most_split(layout, rest) + is_split <= most_split(layout, budget)
  prove layout.data_chunks(size) * layout.chunk_bytes()
    <= size + is_split * (layout.chunk_bytes() - 1)
  quotients_add_up(
    layout.data_chunks(size),
    most_data(layout, rest),
    most_data(layout, budget),
    layout.chunk_words - 1,
  )
}

pub proof fn smaller_budget_takes_no_more(layout: Layout, smaller: Budget, larger: Budget) {
  require smaller.arrays <= larger.arrays and smaller.bytes <= larger.bytes

  claim layout.budget_chunks(smaller) <= layout.budget_chunks(larger)

  prove most_split(layout, smaller) <= most_split(layout, larger)
  prove most_data(layout, smaller) <= most_data(layout, larger)
}

// So a team can allow for a task's further roots by declaring as many more arrays.
pub proof fn each_array_adds_a_chunk(layout: Layout, budget: Budget, larger: Budget) {
  require larger.arrays >= budget.arrays and larger.bytes == budget.bytes

  claim layout.budget_chunks(larger) - layout.budget_chunks(budget) >= larger.arrays - budget.arrays

  prove most_data(layout, budget) <= most_data(layout, larger)
}

proof fn quotients_add_up(first: Int, second: Int, total: Int, divisor: Int) {
  require first >= 0, second >= 0, first + second <= total, divisor > 0

  claim first / divisor + second / divisor <= total / divisor
}

spec fn most_split(layout: Layout, budget: Budget) -> Int {
  min(budget.arrays, budget.bytes / (layout.inline_bytes() + 1))
}

spec fn most_data(layout: Layout, budget: Budget) -> Int {
  (budget.bytes + most_split(layout, budget) * (layout.chunk_bytes() - 1)) / layout.chunk_bytes()
}

spec fn split_count(layout: Layout, sizes: [ArrayBytes]) -> Int {
  sizes.count(size => size > layout.inline_bytes())
}

spec fn data_total(layout: Layout, sizes: [ArrayBytes]) -> Int {
  sizes.sum(size => layout.data_chunks(size))
}

spec fn index_total(layout: Layout, sizes: [ArrayBytes]) -> Int {
  sizes.sum(size => layout.index_chunks(layout.data_chunks(size)))
}

proof fn totals_are_bounded(layout: Layout, sizes: [ArrayBytes]) {
  claim sizes.sum(size => layout.array_chunks(size))
    == sizes.size + data_total(layout, sizes) + index_total(layout, sizes)
  claim split_count(layout, sizes) * (layout.inline_bytes() + 1) <= sizes.sum()
  claim data_total(layout, sizes) * layout.chunk_bytes()
    <= sizes.sum() + split_count(layout, sizes) * (layout.chunk_bytes() - 1)
  claim index_total(layout, sizes) * (layout.chunk_words - 1) <= data_total(layout, sizes)

  if not sizes.is_empty() { totals_are_bounded(layout, sizes[..sizes.size - 1]) }
}
