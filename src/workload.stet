// Stands in for a task's code: it allocates real arrays, and stays within the task's limits.
//
// Its live data is a queue, made of two linked lists on the heap. Moving arrays from one to the
// other keeps changing references behind the collector's back. A heavy job's own arrays are in a
// third list.
import random
import ./controller { NanosOrZero, Task, roots_per_task }
import ./heap { ChunkHeap, Exhausted }
import ./layout {
  ArrayBytes, Budget, Layout, budget_pays_for_array, empty_budget, smaller_budget_takes_no_more,
}
import ./split_array
import ./tags { Chunk, no_chunk }

pub type Style =
  | heavy   // every limit is reached, in bursts, with the sizes that waste most of their chunks
  | steady  // every job takes all that it may, in equal arrays at an even pace
  | varied  // phases, releases, locks, running times, sizes and bursts are random

// When in its running time a job allocates.
type Timing = at_start | at_end | evenly

type Job {
  delay: NanosOrZero = 0,  // It's released this long after its period starts.
  running_time: NanosOrZero = 0,
  lock: NanosOrZero = 0,  // It runs in locked stretches of this length, back to back.
  elapsed: NanosOrZero = 0,
  timing: Timing = :evenly,
  arrays: Size = 0,
  unspent: Budget = empty_budget,
}

// What a live array should hold. It's kept outside the heap, to catch any damage by the collector.
data Receipt { size: ArrayBytes, stamp: u8 }

// An array had no room. It was due this long into the time that its job was given.
pub data NoRoom { after: Size }

pub type Workload {
  pub readonly task: Task,
  style: Style,
  rng: random.Rng,
  newest_root: Size,
  oldest_root: Size,
  job_root: Size,
  receipts: Deque<Receipt> = Deque(),
  live_bytes: Size = 0,
  last_stamp: u8 = 0,
  jobs_begun: Size = 0,
  job: Job = Job {},
}
  claim @job.elapsed <= @job.running_time
  claim @job.delay <= @task.jitter and @job.lock <= @task.lock
  claim @job.unspent.arrays <= @job.arrays <= @task.allocation.arrays
  claim @job.unspent.bytes <= @task.allocation.bytes

// The most chunks that the current job may still allocate.
pub spec fn Workload.allowance(self, layout: Layout) -> Int {
  if @job.elapsed == @job.running_time { 0 } else { layout.budget_chunks(@job.unspent) }
}

// The most chunks that the running job can have allocated so far, and so may still hold.
pub spec fn Workload.working_chunks(self, layout: Layout) -> Int {
  if @time_owed() == 0 { 0 } else { layout.budget_chunks(@task.allocation) - @allowance(layout) }
}

pub proof fn allowance_is_within_limit(workload: Workload, layout: Layout) {
  claim 0 <= workload.allowance(layout) <= layout.budget_chunks(workload.task.allocation)

  smaller_budget_takes_no_more(layout, workload.job.unspent, workload.task.allocation)
}

pub fn Workload.new(task: Task, position: Size, style: Style, seed: Int) -> Workload {
  claim result.task == task and result.time_owed() == 0

  Workload {
    task,
    style,
    rng: random.stream(seed, position),
    newest_root: position * roots_per_task,
    oldest_root: position * roots_per_task + 1,
    job_root: position * roots_per_task + 2,
  }
}

// Builds the task's greatest live data, and returns when its first period starts.
pub fn Workload.start(edit self, edit heap: ChunkHeap) -> NanosOrZero {
  claim @time_owed() == (old self).time_owed()
  claim heap.fresh_chunks <= old heap.fresh_chunks + heap.layout.budget_chunks(@task.live)
  claim if (old heap).sure_room() >= heap.layout.budget_chunks(@task.live) { succeeds }

  var unspent = copy @task.live
  while unspent.arrays > 0 {
    invariant heap.fresh_chunks + heap.layout.budget_chunks(unspent)
      <= old heap.fresh_chunks + heap.layout.budget_chunks(@task.live)

    size = spend(edit unspent, @style, edit @rng, heap.layout)
    @keep(edit heap, split_array.allocate(edit heap, size))
  }

  if @style == :varied { @rng.below(@task.period) } else { 0 }
}

pub fn Workload.time_owed(self) -> Size { @job.running_time - @job.elapsed }

pub fn Workload.release_delay(self) -> NanosOrZero { @job.delay }

// How much longer the job has to run before another task can preempt it.
pub fn Workload.lock_left(self) -> Size {
  claim result <= @time_owed() and result <= @task.lock

  if @job.lock == 0 or @job.elapsed % @job.lock == 0 { return 0 }
  min(@job.lock - @job.elapsed % @job.lock, @time_owed())
}

// Begins the job of a period that has just started. It mustn't run before its release.
pub fn Workload.begin_job(edit self) {
  require @time_owed() == 0

  var running_time = @task.running_time, budget = @task.allocation
  if @style == :varied and @rng.chance(0.5) {
    running_time = 1 + @rng.below(running_time)
    budget = Budget { bytes: @rng.below(budget.bytes + 1), arrays: @rng.below(budget.arrays + 1) }
  }

  @jobs_begun += 1
  (timing, delay, lock): (Timing, NanosOrZero, NanosOrZero) = match @style {
    // The first, third and so on allocate as late as they can, and the rest as early. That brings
    // two jobs' allocations as close together as they can be.
    :heavy if @jobs_begun % 2 == 1 => (:at_end, @task.jitter, @task.lock)
    :heavy => (:at_start, 0, @task.lock)
    :steady => (:evenly, 0, 0)
    :varied => (
      Timing.all[@rng.below(Timing.all.size)],
      draw_up_to(@task.jitter, edit @rng),
      draw_up_to(@task.lock, edit @rng),
    )
  }

  @job = Job { delay, running_time, lock, timing, arrays: budget.arrays, unspent: budget }
}

// A limit of 0 uses no random number, so that it leaves the rest of a seed's run alone.
fn draw_up_to(limit: NanosOrZero, edit rng: random.Rng) -> NanosOrZero {
  if limit == 0 { 0 } else { rng.below(limit + 1) }
}

// Runs the current job for a while, and makes the allocations that fall in that time.
pub fn Workload.run_for(edit self, edit heap: ChunkHeap, nanos: Size) {
  require 0 < nanos <= @time_owed()

  // What it allocates comes out of its allowance, so it can't fail if the heap has room for that.
  claim heap.fresh_chunks + @allowance(heap.layout)
    <= old heap.fresh_chunks + (old self).allowance(heap.layout)
  claim if (old heap).sure_room() >= (old self).allowance(heap.layout) { succeeds }

  // Until the job ends, its working chunks count all that it allocates.
  claim if @time_owed() > 0 {
    heap.fresh_chunks - old heap.fresh_chunks
      <= @working_chunks(heap.layout) - (old self).working_chunks(heap.layout)
  }

  claim if fails NoRoom(no_room) { no_room.after <= nanos }

  began = @job.elapsed
  @job.elapsed += nanos
  still_to_come = @job.arrays - @job.arrays_due()
  while @job.unspent.arrays > still_to_come {
    invariant heap.fresh_chunks + heap.layout.budget_chunks(@job.unspent)
      <= old heap.fresh_chunks + heap.layout.budget_chunks(old @job.unspent)

    size = spend(edit @job.unspent, @style, edit @rng, heap.layout)
    array = split_array.allocate(edit heap, size) catch Exhausted(_) {
      fail NoRoom { after: @job.time_due(@job.arrays - @job.unspent.arrays) - began }
    }

    @put_to_use(edit heap, array)
  }

  if @time_owed() == 0 { heap.set_root(@job_root, no_chunk) }
}

// Panics unless every live array is as the task left it.
pub fn Workload.check_live_data(edit self, edit heap: ChunkHeap) {
  for _ in 0..@receipts.size { @requeue_oldest(edit heap) }
}

fn Job.arrays_due(self) -> Int {
  match @timing {
    :at_start => @arrays
    :at_end => if @elapsed == @running_time { @arrays } else { 0 }
    :evenly => Int(i128(@arrays) * @elapsed / @running_time)
  }
}

// How long the job has run when its array with this number is due. The first is number 1.
fn Job.time_due(self, number: Int) -> Int {
  require 1 <= number <= @arrays, 0 < @running_time, @elapsed <= @running_time
  claim (result <= @elapsed) == (number <= @arrays_due())

  match @timing {
    :at_start => 0
    :at_end => @running_time
    :evenly => Int((i128(number) * @running_time + @arrays - 1) / @arrays)
  }
}

// Takes one array from a budget, and returns its size. The last gets all the bytes that are left.
fn spend(edit unspent: Budget, style: Style, edit rng: random.Rng, layout: Layout) -> ArrayBytes {
  require unspent.arrays > 0
  claim unspent.arrays == old unspent.arrays - 1 and unspent.bytes == old unspent.bytes - result
  claim layout.array_chunks(result) + layout.budget_chunks(unspent)
    <= layout.budget_chunks(old unspent)

  average = unspent.bytes / unspent.arrays
  size = if unspent.arrays == 1 {
    unspent.bytes
  } else {
    match style {
      :heavy => min(layout.chunk_bytes() + 1, unspent.bytes)
      :steady => average
      :varied => rng.below(2 * average + 1)
    }
  }

  unspent = Budget { bytes: unspent.bytes - size, arrays: unspent.arrays - 1 }
  proof budget_pays_for_array(layout, old unspent, size, unspent)
  size
}

fn Workload.put_to_use(edit self, edit heap: ChunkHeap, array: Chunk) {
  proved require heap.may_refer_to(array)

  size = split_array.size(heap, array)
  if @style == :heavy {
    // The job holds it until it ends, beside live data that stays at the limit.
    push(edit heap, @job_root, array)
    @stir_live_data(edit heap)
  } else if @could_keep(size) {
    @make_room_for(edit heap, size)
    @keep(edit heap, array)
  } else {
    @stir_live_data(edit heap)
  }
}

fn Workload.could_keep(self, size: ArrayBytes) -> Bool {
  @task.live.arrays > 0 and size <= @task.live.bytes
}

// Drops the oldest live arrays, until one of this size would be within the task's limits.
fn Workload.make_room_for(edit self, edit heap: ChunkHeap, size: ArrayBytes) {
  while @receipts.size == @task.live.arrays or @live_bytes + size > @task.live.bytes {
    _ = @dequeue(edit heap)
  }
}

// Changes references behind the collector's back, even though no new array is kept.
fn Workload.stir_live_data(edit self, edit heap: ChunkHeap) {
  if @task.live.arrays > 0 { @requeue_oldest(edit heap) }
}

fn stamped_bytes(size: ArrayBytes) -> [Int; 3] { [0, size / 2, size - 1] }

fn Workload.keep(edit self, edit heap: ChunkHeap, array: Chunk) {
  proved require heap.may_refer_to(array)

  @last_stamp = @last_stamp % 255 + 1  // It's never 0, which is what a reused chunk would hold.
  size = split_array.size(heap, array)
  if size > 0 {
    for index in stamped_bytes(size) { split_array.set_byte(edit heap, array, index, @last_stamp) }
  }

  @enqueue(edit heap, array, Receipt { size, stamp: @last_stamp })
}

fn Workload.requeue_oldest(edit self, edit heap: ChunkHeap) {
  (array, receipt) = @dequeue(edit heap)
  @enqueue(edit heap, array, receipt)
}

fn Workload.enqueue(edit self, edit heap: ChunkHeap, array: Chunk, receipt: Receipt) {
  proved require heap.may_refer_to(array)

  push(edit heap, @newest_root, array)
  @receipts.push_back(receipt)
  @live_bytes += receipt.size
}

fn Workload.dequeue(edit self, edit heap: ChunkHeap) -> (Chunk, Receipt) {
  claim heap.may_refer_to(result.0) and heap.keeps_the_same_as(old heap)

  receipt = @receipts.pop_front() else panic("the queue has an array")
  @live_bytes -= receipt.size
  if heap.root(@oldest_root) == no_chunk {
    while heap.root(@newest_root) != no_chunk {
      push(edit heap, @oldest_root, pop(edit heap, @newest_root))
    }
  }

  array = pop(edit heap, @oldest_root)
  if not receipt.matches(heap, array) { panic("the collector damaged a live array") }
  (array, receipt)
}

fn Receipt.matches(self, heap: ChunkHeap, array: Chunk) -> Bool {
  if split_array.size(heap, array) != @size { return false }
  @size == 0 or stamped_bytes(@size).all(index => split_array.byte(heap, array, index) == @stamp)
}

fn push(edit heap: ChunkHeap, root: Size, array: Chunk) {
  proved require heap.may_refer_to(array)

  split_array.set_link(edit heap, array, heap.root(root))
  heap.set_root(root, array)
}

fn pop(edit heap: ChunkHeap, root: Size) -> Chunk {
  array = heap.root(root)
  heap.set_root(root, split_array.link(heap, array))
  array
}
