import ./layout { Layout }
import ./samples { plain_task }

type Bytes = Int where 0 <= it <= 300
type Arrays = Int where 0 <= it <= 6

const small = Layout { chunk_words: 4 }

// These are for the tick-by-tick model.
pub fn allocates_at_start(workload: Workload) -> Bool { workload.job.timing == :at_start }
pub fn job_lock(workload: Workload) -> Int { workload.job.lock }

// The size of each array that the first task can reach.
fn reachable_sizes(heap: ChunkHeap) -> List<Int> {
  var sizes = List<Int>()
  for root in 0..roots_per_task {
    var array = heap.root(root)
    while array != no_chunk {
      sizes.push(split_array.size(heap, array))
      array = split_array.link(heap, array)
    }
  }

  sizes
}

test "a workload keeps to its task's limits, and only a heavy job holds arrays beside them" (
  style: Style,
  seed: u8,
  allocation: (Bytes, Arrays),
  live: (Bytes, Arrays),
) {
  task = plain_task(
    period: 100,
    running_time: 20,
    allocation: Budget { bytes: allocation.0, arrays: allocation.1 },
    live: Budget { bytes: live.0, arrays: live.1 },
  )

  var heap = ChunkHeap.new(small, 1000, roots_per_task), workload = Workload(task, 0, style, seed)
  expect workload.start(edit heap) < task.period
  live_chunks = heap.capacity() - heap.free_chunks()
  for _ in 0..10 {
    free_before = heap.free_chunks()
    workload.begin_job()
    expect 0 < workload.time_owed() <= task.running_time
    while workload.time_owed() > 0 {
      workload.run_for(edit heap, min(workload.time_owed(), 7))
      sizes = reachable_sizes(heap)
      if style == :heavy and workload.time_owed() > 0 {
        allocated = free_before - heap.free_chunks()
        expect sizes.sum(size => small.array_chunks(size)) == live_chunks + allocated
      } else {
        expect sizes.size <= task.live.arrays and sizes.sum() <= task.live.bytes
      }
    }

    expect free_before - heap.free_chunks() <= small.budget_chunks(task.allocation)
  }

  workload.check_live_data(edit heap)
}

test "a heavy workload picks wasteful sizes, and allocates in back-to-back bursts" {
  task = plain_task(
    period: 100,
    running_time: 20,
    allocation: Budget { bytes: 3 * 17, arrays: 3 },
    live: Budget { bytes: 9 * 17, arrays: 9 },
  )
  var heap = ChunkHeap.new(small, 1000, roots_per_task)
  var workload = Workload(task, 0, :heavy, 0), used = List<Int>(), reachable = List<Int>()
  _ = workload.start(edit heap)
  for _ in 0..2 {
    workload.begin_job()
    for nanos in [1, 18, 1] {
      workload.run_for(edit heap, nanos)
      used.push(heap.capacity() - heap.free_chunks())
      reachable.push(reachable_sizes(heap).size)
    }
  }

  expect used == [27, 27, 36, 45, 45, 45] and reachable == [9, 9, 9, 12, 12, 9]
  expect reachable_sizes(heap) == List.filled(9, 17)
}

// What this reads from each of a task's first hundred jobs, as it begins.
fn from_each_job(task: Task, style: Style, read_job: fn(Workload) -> Int) -> List<Int> {
  var heap = ChunkHeap.new(small, 0, roots_per_task), workload = Workload(task, 0, style, 1)
  List.filled_by(100, _ => {
    workload.begin_job()
    value = read_job(workload)
    workload.run_for(edit heap, workload.time_owed())
    value
  })
}

fn delays(style: Style) -> List<Int> {
  task = Task { ..plain_task(100, 20), jitter: 3 }
  from_each_job(task, style, workload => workload.release_delay())
}

test "every other heavy job is as late as it may be, no steady one is, and varied ones vary" {
  expect delays(:heavy)[..5] == [3, 0, 3, 0, 3]
  expect Set.of(delays(:steady)) == Set.of([0])
  expect Set.of(delays(:varied)) == Set.of([0, 1, 2, 3])
}

fn locks(style: Style) -> Set<Int> {
  Set.of(from_each_job(Task { ..plain_task(100, 20), lock: 3 }, style, job_lock))
}

test "heavy jobs lock for as long as they may, steady ones never do, and varied ones vary" {
  expect locks(:heavy) == Set.of([3]) and locks(:steady) == Set.of([0])
  expect locks(:varied) == Set.of([0, 1, 2, 3])
}

test "a changed byte doesn't match its receipt" {
  task = plain_task(100, 20, live: Budget { bytes: 100, arrays: 1 })
  var heap = ChunkHeap.new(small, 100, roots_per_task), workload = Workload(task, 0, :steady, 0)
  _ = workload.start(edit heap)
  expect workload.receipts[0].matches(heap, heap.root(0))
  split_array.set_byte(edit heap, heap.root(0), 99, 0)
  expect not workload.receipts[0].matches(heap, heap.root(0))
}
