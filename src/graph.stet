// What "reachable" means in claims. None of this is built, and it knows nothing of the collector.
import ./tags { Chunk, no_chunk }

// A heap at one instant. Each chunk has a row of words, which begins with its references.
pub spec data Graph { roots: List<Chunk>, rows: List<List<u32>>, reference_counts: List<u16> }

// What a word refers to, which is `no_chunk` if it's data or there's no such word.
pub spec fn Graph.reference(self, holder: Int, at: Int) -> Chunk {
  is_reference = 0 <= holder < min(@rows.size, @reference_counts.size)
    and 0 <= at < min(@rows[holder].size, @reference_counts[holder])
  if is_reference { @rows[holder][at] } else { no_chunk }
}

spec data Hops { count: Int }

// Whether some chain of references leads to this chunk from a root.
pub spec fn Graph.reaches(self, chunk: Int) -> Bool {
  opaque
  any hops: Hops { @reaches_in(chunk, hops.count) }
}

pub spec fn Graph.reachable_count(self) -> Int {
  range_list(0, @rows.size).count(chunk => @reaches(chunk))
}

spec fn Graph.reaches_in(self, chunk: Int, hops: Int) -> Bool {
  decreases hops

  if chunk == no_chunk { return false }
  if hops <= 0 {
    return any root in @roots { root == chunk }
  }

  any holder in 0..@rows.size {
    @reaches_in(holder, hops - 1)
      and any at in 0..@rows[holder].size { @reference(holder, at) == chunk }
  }
}

// Whether a set of chunks has every root, and all that its members refer to.
pub spec fn Graph.stays_within(self, has: fn(Int) -> Bool) -> Bool {
  (every root in @roots { root == no_chunk or has(root) }) and every holder in 0..@rows.size {
    every at in 0..@rows[holder].size {
      if has(holder) and @reference(holder, at) != no_chunk { has(@reference(holder, at)) }
    }
  }
}

// The reachable chunks are such a set.
pub proof fn references_stay_reachable(graph: Graph) {
  claim graph.stays_within(chunk => graph.reaches(chunk))

  prove every holder in 0..graph.rows.size {
    every at in 0..graph.rows[holder].size {
      if graph.reaches(holder) and graph.reference(holder, at) != no_chunk {
        graph.reaches(graph.reference(holder, at))
      }
    }
  } by {
    one_more_hop(graph, holder, at)
  }
}

// And they're the smallest.
pub proof fn reachable_chunks_are_within(graph: Graph, has: fn(Int) -> Bool) {
  require graph.stays_within(has)
  claim every chunk: Int {
    if graph.reaches(chunk) { chunk != no_chunk and has(chunk) }
  }

  prove every hops: Hops {
    every chunk: Int {
      if graph.reaches_in(chunk, hops.count) { chunk != no_chunk and has(chunk) }
    }
  } by {
    chain_is_within(graph, has, hops.count)
  }
}

proof fn is_reached(graph: Graph, chunk: Int, hops: Hops) {
  require graph.reaches_in(chunk, hops.count)
  claim graph.reaches(chunk)
}

proof fn one_more_hop(graph: Graph, holder: Int, at: Int) {
  require graph.reaches(holder), graph.reference(holder, at) != no_chunk
  claim graph.reaches(graph.reference(holder, at))

  target = graph.reference(holder, at)
  prove every hops: Hops {
    if graph.reaches_in(holder, hops.count) { graph.reaches(target) }
  } by {
    prove graph.reaches_in(holder, max(hops.count, 0))
    is_reached(graph, target, Hops { count: max(hops.count, 0) + 1 })
  }
}

proof fn chain_is_within(graph: Graph, has: fn(Int) -> Bool, hops: Int) {
  require graph.stays_within(has)
  decreases hops
  claim every chunk: Int {
    if graph.reaches_in(chunk, hops) { chunk != no_chunk and has(chunk) }
  }

  if hops > 0 { chain_is_within(graph, has, hops - 1) }
}
