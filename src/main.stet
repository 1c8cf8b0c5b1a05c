// slotplan plan FILE
//
// Sizes a clock-driven collector's slots and heap for the tasks in a file.
import cli
import io
import system
import ./controller { Controller, Nanos, max_nanos, nanos_per_micro }
import ./controller_file
import ./heap { ChunkCount }
import ./plan { Plan, Unworkable }
import ./report
import ./schedule { Slots }
import ./search { NoPlan }

// Sizes a clock-driven collector's time slots and heap for periodic tasks.
data Options {
  command: Command,
  slot: Span?,         // use slots of this length, such as 200us
  slot_period: Span?,  // begin a slot at this interval, such as 1ms
  heap: Bytes?,        // use a heap of this size, rounded down to whole chunks
}
  where (slot is none) == (slot_period is none), "--slot and --every go together",
    (slot else 0s) <= (slot_period else 0s), "--slot can't be longer than --every"

type Command =
  | plan(file: cli.File)  // work out the slots and the heap, or check the ones that are given

type Span = Duration
  where 1 <= it.micros() <= max_nanos / nanos_per_micro, "must be from 1us to a year"

type Bytes = Int where it >= 0, "can't be negative"

Options is cli.Cli {
  command as "COMMAND", slot as "--slot TIME", slot_period as "--every TIME", heap as "--heap BYTES"
}

const exit_refused: u8 = 1
const exit_bad_input: u8 = 2
const exit_output_lost: u8 = 3

data BadInput { message: Text }
data Output { text: Text, is_accepted: Bool }

fn read_controller(file: cli.File) -> Controller {
  source = io.read(file.path()) catch e { fail BadInput { message: "{e}" } }
  controller_file.parse(source) catch e { fail BadInput { message: "{file.text()}: {e}" } }
}

fn to_nanos(span: Span) -> Nanos { span.micros() * nanos_per_micro }

fn to_chunks(controller: Controller, bytes: Bytes) -> ChunkCount {
  ChunkCount.of(bytes / controller.layout.chunk_bytes())
    else fail BadInput { message: "--heap has more chunks than a 32-bit reference can name" }
}

fn make_plan(controller: Controller, options: Options) -> Plan {
  heap_chunks = options.heap.map(bytes => to_chunks(controller, bytes))
  if options.slot is some(length) and options.slot_period is some(period) {
    slots = Slots { length: to_nanos(length), period: to_nanos(period) }
    search.plan_with_slots(controller, slots, heap_chunks)
  } else {
    search.find_plan(controller, heap_chunks)
  }
}

fn execute(options: Options) -> Output {
  :plan(file) = options.command
  controller = read_controller(file)
  chosen = make_plan(controller, options) catch failure {
    text = match failure {
      Unworkable(reason) => report.describe_unworkable(controller, reason)
      NoPlan(reason) => report.describe_no_plan(controller, reason)
      BadInput(problem) => fail problem
    }

    return Output { text, is_accepted: false }
  }

  Output { text: report.describe_plan(chosen), is_accepted: chosen.refusals().is_empty() }
}

fn main() -> u8 {
  options = cli.read<Options>("slotplan") catch e { return cli.report(e) }
  output = execute(options) catch e {
    return io.report(exit_bad_input, "slotplan: {system.unquoted_line(e.message)}")
  }

  io.write_stdout(output.text) catch e {
    return io.report(exit_output_lost, "slotplan: output was lost: {e}")
  }

  if output.is_accepted { 0 } else { exit_refused }
}
