// A plan's bounds, and the check that accepts or refuses it.
//
// A cycle begins at fixed intervals, and frees what was garbage when it began. A chunk that's
// allocated just after that isn't freed until the end of the next cycle. So the heap has to hold
// the live data and two cycles of allocation, which counts all of a job that's already running.
part plan_proofs

import ./controller { Collector, Controller, Nanos, Task, Window, max_nanos }
import ./heap { ChunkHeap }
import ./layout { ArrayBytes, Layout, budget_covers_any_arrays }
import ./schedule { Slots }
import ./tags { ChunkCount }

// Slots and a heap for a controller. It can be run, but is safe only if it has no `refusals`.
pub type Plan {
  pub readonly controller: Controller,
  pub readonly slots: Slots,
  pub readonly heap_chunks: ChunkCount,
  pub readonly cycle: Nanos,
}
  claim @controller.is_whole_blocks(@heap_chunks)

  // A cycle begins with a slot, and has enough of them to mark all it can reach and sweep the heap.
  claim @cycle % @slots.period == 0 and work_per_slot(@controller.collector, @slots.length) > 0
  claim @cycle / @slots.period * work_per_slot(@controller.collector, @slots.length)
    >= (@controller.root_count() + most_reachable(@controller)) * @controller.collector.steps.mark
      + @heap_chunks * @controller.collector.steps.sweep

// Why slots and a heap don't make a plan at all.
pub type Unworkable = slot_too_short | cycle_too_long

// Why no slots, or no heap, could be chosen.
pub type NoPlan =
  | late_without_slots(List<Task>)
  | no_time_for_slots
  | cannot_keep_up
  | unsuitable_heap(smallest: ChunkCount, next: ChunkCount?)

pub type Refusal = slot_too_long | heap_too_small | late_task(Task) | starved_window(Window)

// The work that a slot is sure to do. It ends early if the next step wouldn't fit.
pub fn work_per_slot(collector: Collector, slot_length: Nanos) -> Int {
  // Until that much is done, there's time for the switch and for another step of either kind.
  claim (result - 1) + collector.switch_time + collector.steps.mark <= slot_length
  claim (result - 1) + collector.switch_time + collector.steps.sweep <= slot_length

  slot_length - collector.switch_time - (max(collector.steps.mark, collector.steps.sweep) - 1)
}

pub fn live_chunks(controller: Controller) -> i128 {
  claim result >= 0
  claim result == controller.tasks.sum(task => controller.layout.budget_chunks(task.live))

  controller.tasks.sum(task => i128(controller.layout.budget_chunks(task.live)))
}

// The chunks that it takes for one job of each task.
pub fn job_chunks(controller: Controller) -> i128 {
  claim result >= 0
  claim result == controller.tasks.sum(task => controller.layout.budget_chunks(task.allocation))

  controller.tasks.sum(task => i128(controller.layout.budget_chunks(task.allocation)))
}

// Each task may have a job running, which holds all that it has allocated beside the live data.
pub fn most_reachable(controller: Controller) -> i128 {
  live_chunks(controller) + job_chunks(controller)
}

// The most work that one cycle can have.
fn cycle_work(controller: Controller, heap_chunks: ChunkCount) -> i128 {
  steps = controller.collector.steps
  marks = most_reachable(controller) + controller.root_count()
  marks * steps.mark + i128(heap_chunks) * steps.sweep
}

// The most jobs that can be active in a span of time, including one whose period began before it.
fn most_jobs(task: Task, span: Size) -> Int { (span + task.deadline).ceil_div(task.period) }

// The most chunks that can be allocated in a span of time, if every job meets its deadline.
pub fn most_allocated(controller: Controller, span: Size) -> i128 {
  controller.tasks.sum(task => {
    i128(most_jobs(task, span)) * controller.layout.budget_chunks(task.allocation)
  })
}

pub spec fn most_in_use(layout: Layout, tasks: [Task], span: Size) -> Int {
  tasks.sum(task => layout.budget_chunks(task.live))
    + tasks.sum(task => most_jobs(task, span) * layout.budget_chunks(task.allocation))
}

pub fn needed_chunks(controller: Controller, cycle: Nanos) -> i128 {
  claim result == most_in_use(controller.layout, controller.tasks, 2 * cycle)

  live_chunks(controller) + most_allocated(controller, 2 * cycle)
}

// The shortest cycle that's sure to finish with these slots and this heap.
pub fn shortest_cycle(
  controller: Controller,
  slot_length: Nanos,
  slot_period: Nanos,
  heap_chunks: ChunkCount,
) -> Nanos {
  per_slot = work_per_slot(controller.collector, slot_length)
  if per_slot <= 0 { fail Unworkable.slot_too_short }
  slot_count = (cycle_work(controller, heap_chunks) + per_slot - 1) / per_slot
  if slot_count > max_nanos / slot_period { fail Unworkable.cycle_too_long }
  Int(slot_count) * slot_period
}

pub fn Plan.new(controller: Controller, slots: Slots, heap_chunks: ChunkCount) -> Plan {
  proved require controller.is_whole_blocks(heap_chunks)
  claim if succeeds {
    result.controller == controller and result.slots == slots and result.heap_chunks == heap_chunks
  }

  cycle = shortest_cycle(controller, slots.length, slots.period, heap_chunks)
  Plan { controller, slots, heap_chunks, cycle }
}

// The longest that a job of the task at this position can take, if it's sure to meet its deadline.
pub fn Plan.response_time(self, position: Size) -> Nanos? {
  schedule.response_time(@slots, @controller.tasks, position)
}

// Every reason to refuse the plan. It's accepted if there are none.
pub fn Plan.refusals(self) -> List<Refusal> {
  claim result.is_empty()
    == (@slots.length <= @controller.collector.longest_slot
      and @heap_chunks >= most_in_use(@controller.layout, @controller.tasks, 2 * @cycle)
      and @late_tasks().is_empty()
      and every window in @controller.windows {
        @slots.least_left(window.length) >= window.reserved
      })

  var refusals = List<Refusal>()
  if @slots.length > @controller.collector.longest_slot { refusals.push(:slot_too_long) }
  if @heap_chunks < needed_chunks(@controller, @cycle) { refusals.push(:heap_too_small) }
  refusals.append(@late_tasks().map(task => Refusal.late_task(task)))
  starved = @controller.windows.filter(window => @slots.least_left(window.length) < window.reserved)
  refusals + starved.map(window => Refusal.starved_window(window))
}

fn Plan.late_tasks(self) -> List<Task> { schedule.late_tasks(@slots, @controller.tasks) }
