// Controllers for other modules' tests.
import random
import ./controller { Collector, Controller, Nanos, Task, Window }
import ./controller_file
import ./fixtures { tight_json, turbine_json }
import ./heap { StepCosts }
import ./layout { Budget, Layout, empty_budget }
import ./plan { Plan }
import ./schedule { Slots }

pub fn turbine() -> Controller { controller_file.parse(turbine_json) }

// Its one task ends just before its deadline, so a real schedule can reach the heap's bound.
pub fn tight() -> Controller { controller_file.parse(tight_json) }

// Its deadline is its period, and it has no jitter and no lock.
pub fn plain_task(
  period: Nanos,
  running_time: Nanos,
  allocation: Budget = empty_budget,
  live: Budget = empty_budget,
  name: Str = "task",
) -> Task {
  Task { name, period, deadline: period, running_time, allocation, live }
}

fn random_budget(edit rng: random.Rng, most_arrays: Int) -> Budget {
  arrays = rng.below(most_arrays + 1)
  Budget { bytes: rng.below(arrays * 60 + 1), arrays }
}

// Half of the seeds keep plain tasks. The rest get any timing that's a whole number of units.
fn with_random_timing(take tasks: List<Task>, seed: Int, unit: Int) -> List<Task> {
  var rng = random.stream(seed, 2)
  if rng.chance(0.5) { return tasks.sorted_by(task => task.period) }

  for edit task in tasks {
    if rng.chance(0.7) {
      task.deadline = rng.between(task.running_time / unit, task.period / unit) * unit
    }

    slack = (task.deadline - task.running_time) / unit
    if rng.chance(0.5) { task.jitter = rng.below(slack / 2 + 1) * unit }
    if rng.chance(0.5) { task.lock = rng.below(task.running_time / unit + 1) * unit }
  }

  // Assigned priorities can put the tasks in any order.
  if rng.chance(0.3) { tasks } else { tasks.sorted_by(task => task.deadline) }
}

// A controller with short periods and little data, so that it's quick to plan and to run.
pub fn small_controller(seed: Int) -> Controller {
  var rng = random.new(seed), tasks = List<Task>()
  count = 1 + rng.below(3)
  for number in 0..count {
    micros = 8 + rng.below(50)
    tasks.push(Task {
      name: "task {number}",
      period: micros * 1000,
      deadline: micros * 1000,
      running_time: (1 + rng.below(micros * 3 / 4 / count)) * 1000,
      allocation: random_budget(edit rng, 3),
      live: random_budget(edit rng, 10),
    })
  }

  window = 5 + rng.below(50)
  Controller {
    layout: Layout { chunk_words: 4 + rng.below(5) },
    collector: Collector {
      steps: StepCosts { mark: 1 + rng.below(400), sweep: 1 + rng.below(100) },
      switch_time: rng.below(1500),
      longest_slot: (1 + rng.below(8)) * 1000,
    },
    tasks: with_random_timing(tasks, seed, 1000),
    windows: [Window { length: window * 1000, reserved: rng.below(window * 3 / 4) * 1000 }],
  }
}

// A small controller on a slower processor, whose slots can have hundreds of lengths. Some
// switch or allocate too much to have any plan.
pub fn slow_controller(seed: Int) -> Controller {
  var controller = small_controller(seed)
  var rng = random.stream(seed, 1)
  slowdown = 20 + seed % 100
  edit collector = controller.collector
  collector.steps.mark *= slowdown
  collector.steps.sweep *= slowdown
  collector.switch_time *= slowdown * (1 + rng.below(6))
  collector.longest_slot *= 2 * slowdown
  for edit task in controller.tasks {
    task.period *= slowdown
    task.deadline *= slowdown
    task.jitter *= slowdown
    task.running_time *= slowdown
    task.lock *= slowdown
    task.allocation.bytes *= 1 + rng.below(30)
  }

  for edit window in controller.windows {
    window.length *= slowdown
    window.reserved *= slowdown
  }

  controller
}

// A plan whose times are a few nanoseconds, so that a model can follow each one. Its slots and heap
// are random, so it may be refused for any reason.
pub fn tiny_plan(seed: Int) -> Plan {
  var rng = random.new(seed), tasks = List<Task>()
  count = 1 + rng.below(4)
  for number in 0..count {
    period = 10 + rng.below(110)
    tasks.push(Task {
      name: "task {number}",
      period,
      deadline: period,
      running_time: 1 + rng.below(period * 3 / 4 / count),
      allocation: random_budget(edit rng, 1 + rng.below(2)),
      live: random_budget(edit rng, 3),
    })
  }

  steps = StepCosts { mark: 1 + rng.below(3), sweep: 1 + rng.below(2) }
  switch_time = rng.below(3)
  length = switch_time + max(steps.mark, steps.sweep) + rng.below(15)
  controller = Controller {
    layout: Layout { chunk_words: 4 + rng.below(30) },
    collector: Collector { steps, switch_time, longest_slot: 18 },
    tasks: with_random_timing(tasks, seed, 1),
    windows: [5, 30, 100, 700].map(most => Window { length: 1 + rng.below(most), reserved: 0 }),
  }

  slots = Slots { length, period: length + rng.below(4 * length) }
  Plan(controller, slots, rng.below(2 * Int(plan.live_chunks(controller)) + 60))
}
