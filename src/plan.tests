import ./heap { StepCosts }
import ./layout { Budget }

// Each job takes 2 chunks, and the live data takes 10. A 100 ns slot is sure of 81 ns of work.
const pitch = Task {
  name: "pitch",
  period: 1000,
  deadline: 1000,
  running_time: 500,
  allocation: Budget { bytes: 0, arrays: 2 },
  live: Budget { bytes: 0, arrays: 10 },
}

const reserve = Window { length: 550, reserved: 400 }

const sample = Controller {
  layout: Layout { chunk_words: 4 },
  collector: Collector {
    steps: StepCosts { mark: 10, sweep: 5 },
    switch_time: 10,
    longest_slot: 100,
  },
  tasks: [pitch],
  windows: [reserve],
}

fn sample_plan(length: Nanos, period: Nanos, heap_chunks: ChunkCount) -> Plan {
  Plan(sample, Slots { length, period }, heap_chunks)
}

test "a cycle has just enough slots to mark the roots, live data and a job, and sweep the heap" {
  expect sample_plan(100, 500, 18).cycle == 1500  // (3 + 10 + 2) * 10 + 18 * 5 <= 3 * 81
  expect sample_plan(100, 500, 19).cycle == 2000
}

test "a heap has to hold the live data and two cycles of allocation" {
  // Four jobs can be active in two cycles of 1500 ns.
  expect sample_plan(100, 500, 10 + 4 * 2).refusals() == []
  expect sample_plan(100, 500, 10 + 4 * 2 - 1).refusals() == [:heap_too_small]
}

test "a shorter deadline saves a job's chunks, once two cycles and it fit in fewer periods" {
  for (deadline, jobs) in [(1000, 4), (701, 4), (700, 3)] {
    controller = Controller { ..sample, tasks: [Task { ..pitch, deadline }] }
    expect needed_chunks(controller, 1150) == 10 + jobs * 2
  }
}

test "a larger heap can be refused, if sweeping it makes the cycle too long" {
  expect sample_plan(100, 1500, 8 + 16).refusals() == [:heap_too_small]
  expect sample_plan(100, 1300, 34).refusals() == []
  expect sample_plan(100, 1300, 35).refusals() == [:heap_too_small]
}

test "slots mustn't take too much of the processor" {
  expect sample_plan(101, 510, 18).refusals().has(:slot_too_long)
  expect sample_plan(100, 499, 18).refusals() == [:starved_window(reserve)]
  expect sample_plan(100, 199, 18).refusals() == [:late_task(pitch), :starved_window(reserve)]
}

test "slots that can't finish a cycle make no plan" {
  expect sample_plan(19, 500, 18) fails :slot_too_short
  expect sample_plan(20, 500, 18).cycle == 240 * 500
  expect sample_plan(100, max_nanos / 2, 18) fails :cycle_too_long
}
