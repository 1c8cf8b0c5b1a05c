// Why a cycle frees exactly what was garbage when it began, whatever the tasks do meanwhile.
part of heap

// Nothing that a task can reach is ever freed.
pub proof fn reachable_chunks_are_kept(heap: ChunkHeap) {
  claim every chunk: Int {
    if heap.graph().reaches(chunk) { heap.keeps(chunk) and heap.is_allocated(u32(chunk)) }
  }

  reachable_chunks_are_within(heap.graph(), chunk => heap.keeps(chunk))
}

// A cycle keeps what was reachable when it began and what was allocated since, and nothing else.
// When it's over, all the rest is free.
pub proof fn cycle_frees_exactly_the_garbage(heap: ChunkHeap, chunk: Chunk) {
  require chunk <= heap.capacity()

  claim heap.keeps(chunk) == (heap.snapshot.reaches(chunk) or heap.is_fresh(chunk))
  claim if heap.keeps(chunk) { heap.is_allocated(chunk) }
  claim if not heap.is_collecting() { heap.is_allocated(chunk) == heap.keeps(chunk) }
}

// The same, as a count.
proof fn idle_heap_holds_just_what_was_kept(heap: ChunkHeap) {
  require not heap.is_collecting()

  claim heap.capacity() - heap.free_chunks() == heap.snapshot.reachable_count() + heap.fresh_chunks
}

// The count of marks runs out just when there's nothing more to scan.
proof fn marks_left_are_needed(heap: ChunkHeap) {
  claim if heap.has_more_to_scan() { heap.marks_left() > 0 }
  claim if heap.phase != :marking { heap.marks_left() == 0 }

  each_is_marked_once(heap.snapshot, heap.tags.statuses)
}

spec fn graph_of(roots: List<Chunk>, memory: Memory, tags: TagTable) -> Graph {
  Graph { roots, rows: memory.rows, reference_counts: tags.reference_counts }
}

spec fn is_kept(snapshot: Graph, statuses: [Status], chunk: Int) -> Bool {
  0 <= chunk < statuses.size
    and statuses[chunk] != :free
    and (statuses[chunk] != :unmarked or snapshot.reaches(chunk))
}

spec fn refers_only_to_kept(now: Graph, snapshot: Graph, statuses: [Status]) -> Bool {
  (every root in now.roots { root == no_chunk or is_kept(snapshot, statuses, root) })
    and every holder: Int {
      every at: Int {
        if is_kept(snapshot, statuses, holder) and now.reference(holder, at) != no_chunk {
          is_kept(snapshot, statuses, now.reference(holder, at))
        }
      }
    }
}

spec fn marks_follow(snapshot: Graph, statuses: [Status]) -> Bool {
  (every chunk: Int {
    if snapshot.reaches(chunk) {
      0 <= chunk < statuses.size and statuses[chunk] != :free and statuses[chunk] != :fresh
    }
  })
    and every chunk, status in statuses {
      if status == :unscanned or status == :scanned { snapshot.reaches(chunk) }
    }
}

// This is what the write barrier is for. If a reference led to a chunk when the cycle began, and
// that chunk isn't marked yet, the reference is still there and has yet to be scanned.
spec fn unmarked_can_be_found(
  now: Graph,
  snapshot: Graph,
  statuses: [Status],
  roots_scanned: Int,
) -> Bool {
  (every index, root in snapshot.roots {
    if statuses.get(root) == :unmarked { index >= roots_scanned and now.roots.get(index) == root }
  })
    and every holder: Int {
      every at: Int {
        if snapshot.reaches(holder) and statuses.get(snapshot.reference(holder, at)) == :unmarked {
          statuses.get(holder) != :scanned
            and now.reference(holder, at) == snapshot.reference(holder, at)
        }
      }
    }
}

spec fn marking_is_over(snapshot: Graph, statuses: [Status]) -> Bool {
  every chunk, status in statuses {
    if snapshot.reaches(chunk) { status == :scanned }
  }
}

// The only change is that some chunks that were reachable have been marked.
spec fn has_only_found_more(snapshot: Graph, before: [Status], after: [Status]) -> Bool {
  after.size == before.size and every chunk, status in before {
    after[chunk] == status
      or (status == :unmarked and after[chunk] == :unscanned and snapshot.reaches(chunk))
  }
}

// Once there's nothing left to scan, no chain of references leads out of the scanned chunks.
proof fn all_reachable_are_scanned(now: Graph, snapshot: Graph, statuses: [Status]) {
  require marks_follow(snapshot, statuses), not statuses.has(:unscanned)
  require unmarked_can_be_found(now, snapshot, statuses, snapshot.roots.size)

  claim marking_is_over(snapshot, statuses)

  references_stay_reachable(snapshot)
  reachable_chunks_are_within(snapshot, chunk => statuses.get(chunk) == :scanned)
}

proof fn each_is_marked_once(snapshot: Graph, statuses: [Status]) {
  require every chunk, status in statuses {
    if status == :unscanned or status == :scanned { snapshot.reaches(chunk) }
  }

  claim statuses.count_of(:scanned) + statuses.count_of(:unscanned)
    <= range_list(0, statuses.size).count(chunk => snapshot.reaches(chunk))
  claim if marking_is_over(snapshot, statuses) {
    statuses.count_of(:scanned)
      == range_list(0, statuses.size).count(chunk => snapshot.reaches(chunk))
  }

  if not statuses.is_empty() { each_is_marked_once(snapshot, statuses[..statuses.size - 1]) }
}
