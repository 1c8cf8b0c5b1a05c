import ./controller { Controller, Task, Window }
import ./layout { empty_budget }
import ./samples
import ./schedule { Slots }
import ./search
import ./simulation { tiny }

test "a slow collector doesn't make the default run billions of a fast task's periods" {
  var controller = samples.tight()
  hour = 3600 * 1_000_000_000
  hourly = Task { ..controller.tasks[0], name: "log", period: hour, deadline: hour }
  controller.tasks[0].allocation = empty_budget
  controller.tasks.push(hourly)
  chosen = search.find_plan(controller, 62_500)
  expect chosen.cycle > 10 * hourly.period

  // In that time the hourly task has 5 whole periods, and the slots have none.
  expect default_duration(chosen) == (10_000_000 - 5) * controller.tasks[0].period
}

test "the default run is ten cycles, or twice the longest period or window" {
  expect default_duration(Plan(tiny, Slots { length: 50, period: 100 }, 16)) == 10 * 500
  expect default_duration(search.find_plan(samples.turbine(), none)) == 2_000_000_000
}

test "the default run is at most 10,000 cycles" {
  (window, duration) = each(
    (2_499_999, 4_999_998),
    (2_500_000, 5_000_000),
    (2_500_001, 5_000_000),
    (max_nanos, 5_000_000),
  )

  controller = Controller { ..tiny, windows: [Window { length: window, reserved: 0 }] }
  chosen = Plan(controller, Slots { length: 50, period: 100 }, 16)
  expect chosen.cycle == 500 and default_duration(chosen) == duration
}
