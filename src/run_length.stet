// How long a run lasts if `--for` isn't given.
import ./controller { Nanos, NanosOrZero, max_nanos }
import ./plan { Plan }

// A cycle can take months while a task runs every millisecond, and each job takes time to simulate.
const most_default_periods = 10_000_000

// A period can last a day while a cycle takes milliseconds, and each cycle sweeps the whole heap.
const most_default_cycles = 10_000

// The whole periods that have passed at this time, added up over every task and the slots.
fn periods_passed(plan: Plan, time: NanosOrZero) -> i128 {
  claim result == time / plan.slots.period + plan.controller.tasks.sum(task => time / task.period)

  plan.controller.tasks.sum(task => i128(time / task.period)) + time / plan.slots.period
}

// Long enough for ten cycles, and for the longest period or window to pass twice.
fn usual_run_length(plan: Plan) -> Nanos {
  min(max(10 * plan.cycle, 2 * plan.controller.longest_span()), max_nanos)
}

// A run's usual length, unless that's too long to simulate.
pub fn default_duration(plan: Plan) -> Nanos {
  // However many tasks there are, it has a bounded number of jobs and slots to simulate.
  claim every time in 0..result { periods_passed(plan, time) < 10_000_000 }

  // However rare a task is, it has a bounded number of cycles to collect.
  claim result <= 10_000 * plan.cycle

  // It's cut short for no other reason.
  claim result <= usual_run_length(plan)
  claim result == usual_run_length(plan)
    or result == 10_000 * plan.cycle
    or periods_passed(plan, result) >= 10_000_000

  var end: Nanos = Int(min(i128(usual_run_length(plan)), i128(plan.cycle) * most_default_cycles))
  var too_soon: NanosOrZero = 0
  while end - too_soon > 1 {
    invariant too_soon < end and periods_passed(plan, too_soon) < most_default_periods

    middle = (too_soon + end) / 2
    if periods_passed(plan, middle) < most_default_periods {
      too_soon = middle
    } else {
      end = middle
    }
  }

  prove every time in 0..end { periods_passed(plan, time) < most_default_periods } by {
    periods_only_grow(plan, time, too_soon)
  }

  end
}

proof fn periods_only_grow(plan: Plan, early: NanosOrZero, late: NanosOrZero) {
  require early <= late

  claim periods_passed(plan, early) <= periods_passed(plan, late)
}
