type Gap = Int where 0 <= it <= 12
type Length = Int where 1 <= it <= 30

fn measure(length: Nanos, pauses: [Pause]) -> WindowMeter {
  var meter = WindowMeter(length)
  for pause in pauses { meter.record(pause) }
  meter
}

test "the worst window needn't begin at a multiple of its length" {
  meter = measure(10, [Pause { start: 7, end: 9 }, Pause { start: 12, end: 15 }])
  expect meter.least_left() == 5 and meter.worst_start == 5
}

test "a pause can fill a window, and no pause leaves all of it" {
  expect measure(10, [Pause { start: 3, end: 40 }]).least_left() == 0
  expect measure(10, []).least_left() == 10
}

test "it agrees with counting the free ticks of every window" (
  length: Length,
  pattern: List<(Gap, Length)>,
) {
  var is_free = List<Bool>(), pauses = List<Pause>()
  for (gap, ticks) in pattern {
    is_free.grow_by(gap, true)
    pauses.push(Pause { start: is_free.size, end: is_free.size + ticks / 4 + 1 })
    is_free.grow_by(ticks / 4 + 1, false)
  }

  is_free.grow_to(length, true)
  left = List.filled_by(is_free.size - length + 1, start => {
    is_free[start..start + length].count(free => free)
  })

  meter = measure(length, pauses)
  expect meter.least_left() == left.min()
  expect meter.least_left() == left[meter.worst_start]
}
