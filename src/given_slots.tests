import ./controller { max_nanos }
import ./samples
import ./search { SmallBlock, closest_slots, holding, is_accepted, with_blocks }
import ./tags { max_chunks }

test "accepted slots stay accepted, with the fewest whole blocks that suit them" (
  seed: u32,
  block: SmallBlock,
) {
  controller = samples.small_controller(seed)
  for slots in closest_slots(controller) {
    plain = plan_with_slots(controller, slots, none) catch _ { continue }
    var expected = plain.heap_chunks.round_up(block)
    while not is_accepted(controller, slots, expected) { expected += block }

    found = plan_with_slots(with_blocks(controller, block), slots, none)
    expect found.refusals() == [] and found.slots == slots and found.heap_chunks == expected
  }
}

const tight_slots = Slots { length: 95_000, period: 500_000 }

test "given slots can't keep up with a heap that rounds up to 2^32 chunks" {
  huge = holding(max_chunks - 1)
  expect plan_with_slots(with_blocks(huge, 3), tight_slots, none).heap_chunks == max_chunks
  expect plan_with_slots(with_blocks(huge, 4), tight_slots, none) fails NoPlan.cannot_keep_up
}

test "given slots are refused if a block would take them more than a year to sweep" {
  rare = Slots { length: 95_000, period: max_nanos / 100 }
  expect plan_with_slots(holding(10), rare, none).refusals() == []
  expect plan_with_slots(
    with_blocks(holding(10), 1 << 24),
    rare,
    none,
  ) fails plan.Unworkable.cycle_too_long
}
