// slotplan plan FILE
// slotplan run FILE
//
// Sizes a clock-driven collector's slots and heap for the tasks in a file, and runs that plan.
import cli
import io
import system
import ./controller { Controller, Nanos, max_nanos, nanos_per_micro }
import ./controller_file
import ./given_slots
import ./plan { NoPlan, Plan, Unworkable }
import ./report
import ./run_length
import ./schedule { Slots }
import ./search
import ./simulation { Settings }
import ./tags { ChunkCount }
import ./workload { Style }

// Sizes a clock-driven collector's time slots and heap for periodic tasks.
data Options {
  command: Command,
  slot: Span?,         // use slots of this length, such as 200us
  slot_period: Span?,  // begin a slot at this interval, such as 1ms
  heap: Bytes?,        // use a heap of this size, rounded down to whole chunks and blocks
}
  where (slot is none) == (slot_period is none), "--slot and --every go together",
    (slot else 0s) <= (slot_period else 0s), "--slot can't be longer than --every"

type Command =
  | plan(file: cli.File)  // work out the slots and the heap, or check the ones that are given
  | run(file: cli.File, RunOptions)  // do the same, and then run the tasks and the collector

data RunOptions {
  duration: Span?,           // run for this much simulated time, and not the usual ten cycles or so
  workload: Style = :heavy,  // how the tasks behave
  seed: Int = 1,             // the random seed of the varied workload
  force: Bool,               // run the plan even if it's refused
}

type Span = Duration
  where 1 <= it.micros() <= max_nanos / nanos_per_micro, "must be from 1us to a year"

type Bytes = Int where it >= 0, "can't be negative"

Options is cli.Cli {
  command as "COMMAND", slot as "--slot TIME", slot_period as "--every TIME", heap as "--heap BYTES"
}

RunOptions is cli.Cli { duration as "--for TIME", workload as "--workload" }

const exit_unsafe: u8 = 1
const exit_bad_input: u8 = 2
const exit_output_lost: u8 = 3

data BadInput { message: Text }
data Output { text: Text, is_safe: Bool }

fn read_controller(file: cli.File) -> Controller {
  source = io.read(file.path()) catch e { fail BadInput { message: "{e}" } }
  controller_file.parse(source) catch e { fail BadInput { message: "{file.text()}: {e}" } }
}

fn to_nanos(span: Span) -> Nanos { span.micros() * nanos_per_micro }

fn to_chunks(controller: Controller, bytes: Bytes) -> ChunkCount {
  // It's the most whole blocks that fit in that many bytes.
  spec chunk_bytes = controller.layout.chunk_bytes()
  claim if succeeds {
    controller.is_whole_blocks(result)
      and result * chunk_bytes <= bytes < (result + controller.block_chunks) * chunk_bytes
  }

  blocks = bytes / controller.layout.chunk_bytes() / controller.block_chunks
  ChunkCount.of(blocks * controller.block_chunks)
    else fail BadInput { message: "--heap has more chunks than a 32-bit reference can name" }
}

fn make_plan(controller: Controller, options: Options) -> Plan {
  heap_chunks = options.heap.map(bytes => to_chunks(controller, bytes))
  if options.slot is some(length) and options.slot_period is some(period) {
    slots = Slots { length: to_nanos(length), period: to_nanos(period) }
    given_slots.plan_with_slots(controller, slots, heap_chunks)
  } else {
    search.find_plan(controller, heap_chunks)
  }
}

fn settings_for(chosen: Plan, options: RunOptions) -> Settings {
  Settings {
    duration: options.duration.map(span => to_nanos(span)) else run_length.default_duration(chosen),
    style: options.workload,
    seed: options.seed,
  }
}

fn execute(options: Options) -> Output {
  controller = match options.command {
    :plan(file) | :run(file, _) => read_controller(file)
  }

  chosen = make_plan(controller, options) catch failure {
    text = match failure {
      Unworkable(reason) => report.describe_unworkable(controller, reason)
      NoPlan(reason) => report.describe_no_plan(controller, reason)
      BadInput(problem) => fail problem
    }

    return Output { text, is_safe: false }
  }

  var output = Output { text: report.describe_plan(chosen), is_safe: chosen.refusals().is_empty() }
  if options.command is :run(_, run_options) and (output.is_safe or run_options.force) {
    settings = settings_for(chosen, run_options)
    outcome = simulation.run(chosen, settings)
    output.text.add("\n{report.describe_run(chosen, settings, outcome)}")
    if outcome.failure is not none { output.is_safe = false }
  }

  output
}

fn main() -> u8 {
  options = cli.read<Options>("slotplan") catch e { return cli.report(e) }
  output = execute(options) catch e {
    return io.report(exit_bad_input, "slotplan: {system.unquoted_line(e.message)}")
  }

  io.write_stdout(output.text) catch e {
    return io.report(exit_output_lost, "slotplan: output was lost: {e}")
  }

  if output.is_safe { 0 } else { exit_unsafe }
}
