// Shows that the heap's bound is needed, by runs that use all of it or nearly all.
import ./heap { ChunkHeap, Exhausted }
import ./layout { Budget, Layout }
import ./pacing
import ./plan { Plan }
import ./run_length
import ./samples
import ./search
import ./simulation { Settings }
import ./split_array
import ./tags { no_chunk }

test "a heavy run can fill an accepted heap to its last chunk, and fails with one fewer" {
  var controller = samples.tight()
  controller.tasks[0].live.bytes = each(120_000, 180_000, 225_000, 300_000)
  accepted = search.find_plan(controller, none)
  settings = Settings { duration: run_length.default_duration(accepted), style: :heavy, seed: 0 }
  outcome = simulation.run(accepted, settings)
  expect outcome.failure is none and outcome.fewest_free == 0

  smaller = Plan(controller, accepted.slots, accepted.heap_chunks - 1)
  expect smaller.cycle == accepted.cycle and smaller.refusals() == [:heap_too_small]
  expect simulation.run(smaller, settings).failure == :exhausted("pitch")
}

// Each array has one byte in its last chunk, and as many as possible just need an index chunk.
fn wasteful_sizes(layout: Layout, budget: Budget) -> List<Int> {
  chunk_bytes = layout.chunk_bytes()
  var sizes = List.filled(budget.arrays, 0), unspent = budget.bytes
  for wanted in [chunk_bytes + 1, layout.head_words() * chunk_bytes + 1] {
    for edit size in sizes {
      more = min(wanted - size, unspent)
      size += more
      unspent -= more
    }
  }

  if edit sizes.last() is some(last) { last += unspent }
  sizes
}

// Spends a whole budget on arrays, which take the place of those that this root led to.
fn fill_root(edit heap: ChunkHeap, root: Size, budget: Budget) {
  heap.set_root(root, no_chunk)
  for size in wasteful_sizes(heap.layout, budget) {
    array = split_array.allocate(edit heap, size)
    split_array.set_link(edit heap, array, heap.root(root))
    heap.set_root(root, array)
  }
}

type JobArrays = dropped | held

// Runs two cycles with the worst timing that the plan allows for, and returns the headroom. As the
// first begins, each task has one job that allocates at its deadline, and every later job allocates
// as its period begins. The simulated scheduler ends most jobs too early to do that.
//
// If jobs hold their arrays until the next period, that first one allocates just before the cycle
// begins, so each cycle has a whole job to mark. If they drop them, it allocates just after.
fn headroom_at_worst(chosen: Plan, job_arrays: JobArrays) -> Int {
  tasks = chosen.controller.tasks
  var heap = ChunkHeap(chosen.controller.layout, chosen.heap_chunks, chosen.controller.root_count())

  // The live data takes the first chunks, so that a sweep reaches the garbage as late as it can.
  for at, task in tasks { fill_root(edit heap, at, task.live) }
  if job_arrays == :held {
    for at, task in tasks { fill_root(edit heap, tasks.size + at, task.allocation) }
  }

  var releases = tasks.map(task => {
    if job_arrays == :held { task.period - task.deadline } else { -task.deadline }
  })

  for start in 0..2 * chosen.cycle by chosen.slots.period {
    // Every cycle's slots are alike, and two cycles can outlast the year that a run is limited to.
    _ = pacing.run_slot(chosen, edit heap, start % chosen.cycle)
    for at, task in tasks {
      if task.allocation.arrays == 0 { continue }  // It could have a year of jobs that do nothing.
      while releases[at] < start + chosen.slots.period {
        fill_root(edit heap, tasks.size + at, task.allocation)
        if job_arrays == :dropped { heap.set_root(tasks.size + at, no_chunk) }
        releases[at] += task.period
      }
    }
  }

  expect not heap.is_collecting()
  heap.fewest_free()
}

test "the worst timing and wasteful sizes come within 1% of the example's bound" {
  accepted = search.find_plan(samples.turbine(), none)
  margin = accepted.heap_chunks / 100
  job_arrays = each(JobArrays.all)
  expect headroom_at_worst(accepted, job_arrays) < margin

  smaller = Plan(accepted.controller, accepted.slots, accepted.heap_chunks - margin)
  expect smaller.cycle == accepted.cycle
  expect headroom_at_worst(smaller, job_arrays) fails Exhausted {}
}

test "with a short deadline, the worst timing fills an accepted heap to its last chunk" {
  var controller = samples.tight()
  controller.tasks[0].running_time = 300_000
  controller.tasks[0].deadline = each(500_000, 900_000, 1_500_000)
  accepted = search.find_plan(controller, none)
  job_arrays = each(JobArrays.all)
  expect headroom_at_worst(accepted, job_arrays) == 0

  smaller = Plan(controller, accepted.slots, accepted.heap_chunks - 1)
  expect smaller.refusals() == [:heap_too_small]
  expect headroom_at_worst(smaller, job_arrays) fails Exhausted {}
}

test "the worst timing and wasteful sizes never overrun a cycle or exhaust an accepted heap" (
  seed: u32,
) {
  accepted = search.find_plan(samples.small_controller(seed), none) catch _ { return }
  expect headroom_at_worst(accepted, each(JobArrays.all)) succeeds
}
