import random
import ./controller { BlockChunks, Collector, Task, Window }
import ./given_slots { plan_with_slots }
import ./heap { StepCosts }
import ./layout { Budget, Layout, empty_budget }
import ./report
import ./samples { plain_task }
import ./tags { max_chunks }

pub fn is_accepted(controller: Controller, slots: Slots, heap_chunks: ChunkCount) -> Bool {
  proposed = Plan(controller, slots, heap_chunks) catch _ { return false }
  proposed.refusals().is_empty()
}

// Every choice of slots in whole microseconds that a small controller could use.
fn all_slots(controller: Controller) -> List<Slots> {
  var found = List<Slots>()
  for length in 1000..=controller.collector.longest_slot by 1000 {
    for period in length..=controller.longest_span() by 1000 {
      found.push(Slots { length, period })
    }
  }

  found
}

test "no other slots allow a smaller heap, or the same heap with less of the processor" (
  seed: u32,
) {
  controller = samples.small_controller(seed)
  workable = all_slots(controller).filter_map(slots => {
    size = try sizing.smallest_heap(controller, slots.length, slots.period, sizing.chunks_from(0))
    if is_accepted(controller, slots, size) { size } else { none }
  })

  best = find_plan(controller, none) catch _ {
    expect workable == []
    return
  }

  expect best.heap_chunks == workable.min()
  rivals = all_slots(controller).filter(slots => is_accepted(controller, slots, best.heap_chunks))
  expect rivals.all(slots => share(slots) >= share(best.slots))
}

// Only a refusal of the heap can come from moving slots further apart.
fn leaves_enough_time(controller: Controller, slots: Slots) -> Bool {
  proposed = Plan(controller, slots, 0) catch _ { return false }
  proposed.refusals().all(refusal => refusal == :heap_too_small)
}

// Each length that's of any use, with the shortest period that leaves enough time.
pub fn closest_slots(controller: Controller) -> List<Slots> {
  var found = List<Slots>(), period = 1000
  for length in 1000..=controller.collector.longest_slot by 1000 {
    if plan.work_per_slot(controller.collector, length) <= 0 { continue }
    period = max(period, length)
    while not leaves_enough_time(controller, Slots { length, period }) {
      if period > controller.longest_span() { return found }
      period += 1000
    }

    found.push(Slots { length, period })
  }

  found
}

type Roominess = Int where 1 <= it <= 100

fn check_least_share(controller: Controller, size: ChunkCount) {
  // If the search finds no plan, every share has to be refused.
  best = find_plan(controller, size).slots catch _ { Slots { length: 1000, period: 1000 } }
  for closest in closest_slots(controller) {
    // This is the shortest period with a smaller share. A longer one only needs more of the heap.
    cheaper = Int(i128(closest.length) * best.period / best.length / 1000 + 1) * 1000
    if cheaper > max_nanos { continue }
    rival = Slots { length: closest.length, period: max(cheaper, closest.period) }
    expect not is_accepted(controller, rival, size)
  }
}

test "with any heap, no slots that take less of the processor are accepted" (
  seed: u32,
  roominess: Roominess,
) {
  controller = samples.small_controller(seed)
  tight = find_plan(controller, none) catch _ { return }
  check_least_share(controller, tight.heap_chunks * roominess)
}

test "with long slots too, no length allows a smaller heap or share, or a plan that's missed" (
  seed: u32,
  roominess: Roominess,
) {
  controller = samples.slow_controller(seed)
  options = closest_slots(controller)
  heaps = options.filter_map(slots => {
    if is_accepted(controller, slots, 0) { return 0 }
    plan_with_slots(controller, slots, none).heap_chunks catch _ { none }
  })

  best = find_plan(controller, none) catch reason {
    expect heaps == []
    late = schedule.late_tasks(none, controller.tasks)
    if late.is_empty() {
      expect reason == if options.is_empty() { :no_time_for_slots } else { :cannot_keep_up }
    } else {
      expect reason == :late_without_slots(late) and options.is_empty()
    }

    return
  }

  expect best.heap_chunks == heaps.min()
  check_least_share(controller, best.heap_chunks)
  check_least_share(controller, best.heap_chunks * roominess)
}

const chunks_of_64_bytes = Layout { chunk_words: 16 }

// A controller whose task leaves just enough time for these slots, so that few others do as well.
fn with_room_for(slots: Slots, seed: Int) -> Controller {
  var rng = random.stream(seed, 1)
  slots_per_job = rng.between(1, 4)
  period = slots_per_job * slots.period
  steps = StepCosts { mark: 400, sweep: rng.between(1, 500) }
  collector = Collector { steps, switch_time: rng.below(500), longest_slot: max_nanos }

  // Sweeping one job's chunks takes up to 45% of its slots. At 50%, the collector can't keep up.
  chunks = slots_per_job * slots.length / steps.sweep * rng.below(46) / 100

  // If a cycle has thousands of slots, each microsecond of their length can save one.
  live_chunks = rng.below(1 << rng.between(1, 27))
  task = plain_task(
    period,
    running_time: period - slots_per_job * slots.length,
    allocation: Budget { bytes: 0, arrays: chunks + 1 },
    live: Budget { bytes: 0, arrays: live_chunks },
  )

  Controller { layout: chunks_of_64_bytes, collector, tasks: [task], windows: [] }
}

fn check_search_does_as_well(controller: Controller, slots: Slots, size: ChunkCount) {
  expect is_accepted(controller, slots, size)
  expect find_plan(controller, none).heap_chunks <= size
  expect find_plan(controller, 0) fails :unsuitable_heap(offered, none) and offered <= size

  found = find_plan(controller, size).slots
  expect (share(found), found.length) <= (share(slots), slots.length)
}

test "no slots of up to 100,000 us that are given by hand do better than the search" (seed: u32) {
  var rng = random.new(seed)
  micros = rng.between(10, 100_000)
  var slots = Slots { length: micros * 1000, period: rng.between(micros + 1, 10 * micros) * 1000 }
  var controller = with_room_for(slots, seed)
  size = plan_with_slots(controller, slots, none).heap_chunks catch _ { return }
  check_search_does_as_well(controller, slots, size)

  // Now no shorter slot would do at this interval, and no longer one is allowed.
  for length in reverse 1..micros {
    shorter = Slots { ..slots, length: length * 1000 }
    if not is_accepted(controller, shorter, size) { break }
    slots = shorter
  }

  controller.collector.longest_slot = slots.length
  check_search_does_as_well(controller, slots, size)
}

test "no heap below the smallest is accepted" (seed: u32) {
  controller = samples.small_controller(seed)
  best = find_plan(controller, none) catch _ { return }
  for size in 1..min(best.heap_chunks, 500) { expect not is_accepted(controller, best.slots, size) }
}

test "more memory leaves more of the processor" {
  tight = find_plan(samples.turbine(), none)
  roomy = find_plan(samples.turbine(), 2 * tight.heap_chunks)
  expect share(roomy.slots) < share(tight.slots) / 2.0
}

test "it says why there's no plan" {
  smallest = find_plan(samples.turbine(), none).heap_chunks
  expect find_plan(samples.turbine(), smallest - 1) fails :unsuitable_heap(size, none)
    and size == smallest

  var overloaded = samples.turbine()
  overloaded.tasks[1].running_time = 7_000_000
  expect find_plan(overloaded, none) fails :late_without_slots(late)
    and late.map(task => task.name) == ["vibration", "yaw", "telemetry"]

  // This job only just meets its deadline with no collector.
  var full = samples.tight()
  full.tasks[0].running_time = full.tasks[0].period
  expect find_plan(full, none) fails :no_time_for_slots

  var wasteful = samples.turbine()
  wasteful.tasks[0].allocation.bytes = 1_000_000
  expect find_plan(wasteful, none) fails :cannot_keep_up
}

test "if nothing is allocated, slots spread out until a cycle would be too long" {
  var idle = samples.turbine()
  for edit task in idle.tasks { task.allocation = empty_budget }
  idle.tasks[4] = Task { ..idle.tasks[4], period: max_nanos, deadline: max_nanos }
  found = find_plan(idle, none)
  expect found.heap_chunks == plan.live_chunks(idle)
  expect max_nanos / 2 < found.cycle <= max_nanos
}

// One task, whose slots are costly to enter and leave.
fn costly_switch(switch_micros: Int, period_micros: Int) -> Controller {
  collector = Collector {
    steps: StepCosts { mark: 400, sweep: 5 },
    switch_time: switch_micros * 1000,
    longest_slot: max_nanos,
  }

  period = period_micros * 1000
  task = plain_task(
    period,
    running_time: period / 4,
    allocation: Budget { bytes: 100, arrays: 1 },
    live: Budget { bytes: 4096, arrays: 4 },
  )

  Controller { layout: chunks_of_64_bytes, collector, tasks: [task], windows: [] }
}

test "a roomy heap lets slots be further apart than any period or window" {
  controller = costly_switch(50, 1000)
  by_hand = Slots { length: 700_000, period: 1_000_000_000 }
  expect is_accepted(controller, by_hand, 62_500)
  expect share(find_plan(controller, 62_500).slots) <= share(by_hand)
}

// The window leaves room for one slot in each period, which is barely longer than the switch.
fn barely_room_for(slot_micros: Int) -> Controller {
  var controller = costly_switch(200, 10_000)
  controller.windows.push(Window { length: 10_000_000, reserved: (10_000 - slot_micros) * 1000 })
  controller
}

test "the search finds a slot that only just fits" {
  expect find_plan(barely_room_for(201), none).slots
    == Slots { length: 201_000, period: 10_000_000 }
}

test "the search uses every microsecond of a slot that shrinks the heap" {
  controller = barely_room_for(204)
  by_hand = plan_with_slots(controller, Slots { length: 204_000, period: 10_000_000 }, none)
  expect by_hand.refusals() == [] and find_plan(controller, none).heap_chunks <= by_hand.heap_chunks
}

test "slots of more than 100,000 us are tried too" {
  var controller = with_room_for(Slots { length: 900_000_000, period: 1_000_000_000 }, 0)
  controller.collector.switch_time = each(50_000_000, 200_000_000)
  controller.tasks[0].allocation = one_array(100)
  controller.tasks[0].live = Budget { bytes: 0, arrays: 1_000_000 }
  expect find_plan(controller, none).slots.length > 400_000_000
}

fn one_array(bytes: Int) -> Budget { Budget { bytes, arrays: 1 } }

// A response time takes thousands of rounds to settle here, so it's estimated.
fn almost_full() -> Controller {
  collector = Collector {
    steps: StepCosts { mark: 400, sweep: 60 },
    switch_time: 4_105_517,
    longest_slot: 19_152_000,
  }

  fast = plain_task(
    period: 100_000_000,
    running_time: 84_036_000,
    allocation: one_array(3_300_000),
    live: one_array(818_698_094),
  )

  slow = plain_task(
    period: 188_461_049_000,
    running_time: 13_803_000,
    allocation: one_array(100),
    live: one_array(100),
  )

  Controller { layout: chunks_of_64_bytes, collector, tasks: [fast, slow], windows: [] }
}

test "the smallest heap has a plan even if the slots leave the processor almost no idle time" {
  smallest = find_plan(almost_full(), none).heap_chunks
  expect find_plan(almost_full(), smallest).refusals() == []
}

pub type SmallBlock = Int where 1 <= it <= 100

pub fn with_blocks(controller: Controller, block_chunks: BlockChunks) -> Controller {
  Controller { ..controller, block_chunks }
}

// It allocates nothing, so it needs just its live data, which is this many empty arrays.
pub fn holding(chunks: ChunkCount) -> Controller {
  collector = Collector {
    steps: StepCosts { mark: 400, sweep: 5 },
    switch_time: 5000,
    longest_slot: 100_000,
  }

  live = Budget { bytes: 0, arrays: chunks }
  Controller {
    layout: chunks_of_64_bytes,
    collector,
    tasks: [plain_task(period: 2_000_000, running_time: 1_550_000, live: live)],
    windows: [
      Window { length: 1_000_000, reserved: 800_000 },
      Window { length: 2_000_000, reserved: 0 },
    ],
  }
}

fn has_plan(controller: Controller, heap_chunks: ChunkCount) -> Bool {
  closest_slots(controller).any(slots => is_accepted(controller, slots, heap_chunks))
}

fn check_fewest_blocks(controller: Controller, block: BlockChunks) {
  plain = find_plan(controller, none) catch _ { return }
  var expected = plain.heap_chunks.round_up(block)
  while not has_plan(controller, expected) { expected += block }

  blocked = with_blocks(controller, block)
  found = find_plan(blocked, none)
  expect found.heap_chunks == expected and found.slots == find_plan(controller, expected).slots
  expect find_plan(blocked, expected).slots == found.slots
  if expected == 0 { return }
  expect find_plan(blocked, expected - block) fails :unsuitable_heap(offered, none)
    and offered == expected
}

test "a plan stays accepted with the fewest whole blocks that have one, and offers those" (
  seed: u32,
  block: SmallBlock,
) {
  check_fewest_blocks(samples.small_controller(seed), block)
  check_fewest_blocks(samples.slow_controller(seed), block)
}

test "the search can't keep up with a heap that rounds up to 2^32 chunks" {
  huge = holding(max_chunks - 1)
  expect find_plan(with_blocks(huge, 3), none).heap_chunks == max_chunks
  expect find_plan(with_blocks(huge, 4), none) fails :cannot_keep_up
  expect find_plan(with_blocks(huge, 4), 4) fails :cannot_keep_up
}

type TinyBlock = Int where 1 <= it <= 4

// The chunks of each heap that's named in refusing this one, which are none if it's accepted.
fn named_heaps(controller: Controller, size: ChunkCount) -> List<ChunkCount> {
  _ = find_plan(controller, size) catch reason {
    words = report.describe_no_plan(controller, reason).words()
    return words.filter_map(word => {
      ChunkCount.of(try (try word.strip_prefix("(")).replace(",", "").to_int())
    })
  }

  []
}

test "a refusal names the smallest heap, and for a larger one the next that has a plan" (
  seed: u32,
  block: TinyBlock,
) {
  // A slow sweep leaves gaps between the sizes that have a plan.
  var plain = samples.small_controller(seed)
  plain.collector.steps.sweep *= 1 + seed % 10
  controller = with_blocks(plain, block)
  smallest = find_plan(controller, none).heap_chunks catch _ { return }

  var next = smallest
  for size in max(smallest - block, 0)..=smallest + 30 * block by block {
    while next < size or not has_plan(plain, next) { next += block }
    expected: List<ChunkCount> = if next == size {
      []
    } else if size < smallest {
      [smallest]
    } else {
      [smallest, next]
    }

    expect named_heaps(controller, size) == expected
  }
}

test "with estimated response times too, a heap is accepted or is told of a larger one that is" {
  var controller = almost_full()
  controller.collector.steps.sweep = 86
  controller.tasks[0].live = one_array(1_934_519_409)
  controller.tasks[1].deadline = 121_764_513_000
  controller.tasks[1].period = 121_764_513_000

  // The estimate refuses the sparsest slots that these heaps allow, but accepts denser ones.
  smallest = find_plan(controller, none).heap_chunks
  expect named_heaps(controller, 755_996_126) == [smallest, 756_000_189]
  for size in [smallest, 756_000_189, 756_010_097] { expect named_heaps(controller, size) == [] }
}
