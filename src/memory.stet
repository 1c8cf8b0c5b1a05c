// The words of all the chunks, in one block.
//
// The claims speak of each chunk's words as a row of its own, and so show that no two overlap.
import ./layout { ChunkWords }
import ./tags { Chunk, ChunkCount }

pub type Memory {
  pub readonly chunk_words: ChunkWords,
  pub readonly rows: ProofOnly<List<List<u32>>>,
  words: List<u32>,
}
  claim @words.size == @rows.size * @chunk_words
  claim every row in @rows { row.size == @chunk_words }
  claim holds_rows(@words, @rows, @chunk_words)

spec fn holds_rows(words: [u32], rows: [List<u32>], width: Int) -> Bool {
  every chunk, row in rows {
    every at, word in row { words.get(address(chunk, at, width)) == word }
  }
}

spec fn address(chunk: Int, at: Int, width: Int) -> Int { chunk * width + at }

pub spec fn zeros(count: Int) -> List<u32> { range_list(0, count).map(_ => u32(0)) }

// `no_chunk` has a row too, which is never used.
pub fn Memory.new(chunk_words: ChunkWords, capacity: ChunkCount) -> Memory {
  claim result.chunk_words == chunk_words and result.rows.size == capacity + 1

  Memory {
    chunk_words,
    rows: proof_only(range_list(0, capacity + 1).map(_ => zeros(chunk_words))),
    words: List.filled((capacity + 1) * chunk_words, u32(0)),
  }
}

fn Memory.first_word(self, chunk: Chunk) -> Int { Int(chunk) * @chunk_words }

pub fn Memory.word(self, chunk: Chunk, at: Int) -> u32 {
  require 0 <= at < @chunk_words
  claim chunk < @rows.size and result == @rows[chunk][at]

  @words[@first_word(chunk) + at]
}

pub fn Memory.first_words(self, chunk: Chunk, count: Size) -> [u32] {
  proved require chunk < @rows.size and count <= @chunk_words
  claim never panics
  claim result == @rows[chunk][..count]

  start = @first_word(chunk)
  @words[start..start + count]
}

pub fn Memory.set_word(edit self, chunk: Chunk, at: Int, value: u32) {
  require 0 <= at < @chunk_words
  claim chunk < @rows.size
  claim @rows == (old @rows).with_item_at(chunk, (old @rows)[chunk].with_item_at(at, value))

  @words[@first_word(chunk) + at] = value
  @rows = proof_only(@rows.with_item_at(chunk, @rows[chunk].with_item_at(at, value)))
}

pub fn Memory.clear(edit self, chunk: Chunk) {
  claim chunk < @rows.size
  claim @rows == (old @rows).with_item_at(chunk, zeros(@chunk_words))

  start = @first_word(chunk)
  @words[start..start + @chunk_words].fill(0)
  @rows = proof_only(@rows.with_item_at(chunk, zeros(@chunk_words)))
}
