const small = Layout { chunk_words: 4 }
const usual = Layout { chunk_words: 16 }

test "an array takes a head, its data chunks and an index above them" {
  expect usual.array_chunks(0) == 1
  expect usual.array_chunks(56) == 1
  expect usual.array_chunks(57) == 2
  expect usual.array_chunks(65) == 3
  expect usual.array_chunks(14 * 64) == 1 + 14
  expect usual.array_chunks(14 * 64 + 1) == 1 + 15 + 1
  expect small.array_chunks(0xffff_ffff) == 1 + (1 << 28) + (1 << 28) / 3
}

test "a budget allows for the worst split of its bytes, and little more" {
  bytes = each(0..100)
  var worst = 0
  for first in 0..=bytes {
    for second in 0..=bytes - first {
      sizes = [first, second, bytes - first - second]
      worst = max(worst, sizes.sum(size => small.array_chunks(size)))
    }
  }

  expect worst <= small.budget_chunks(Budget { bytes, arrays: 3 }) <= worst + 2
}

test "an empty budget takes no chunks" { expect usual.budget_chunks(empty_budget) == 0 }
