// Reads the JSON file that describes a controller. Each number's range is checked here.
import json { Json }
import ./controller { Collector, Controller, Task, Window, max_nanos, nanos_per_micro }
import ./heap { StepCosts, StepNanos }
import ./layout { ArrayBytes, ArrayCount, Budget, Layout, word_bytes }

const max_micros = max_nanos / nanos_per_micro

type Micros = Int where 1 <= it <= max_micros
type MicrosOrZero = Int where 0 <= it <= max_micros
type Priority = Int where 1 <= it <= 1_000_000  // 1 is the highest.
type SwitchNanos = Int where 0 <= it <= 1_000_000_000

type ChunkBytes = Int
  where 16 <= it <= 65_536 and it % 4 == 0, "must be a multiple of 4 from 16 to 65536"

type BlockBytes = Int where 1 <= it <= 1 << 30
type Name = Text where is_name(it), "must be a line of text that isn't blank"
type TaskEntries = List<TaskEntry> where it.size > 0, "must list a task"

data BudgetEntry { bytes: ArrayBytes, arrays: ArrayCount }
  where arrays > 0 or bytes == 0, "has bytes, so it needs at least one array"

data TaskEntry {
  name: Name,
  period_us: Micros,
  run_us: Micros,
  allocates: BudgetEntry,
  live: BudgetEntry,
  deadline_us: Micros?,
  jitter_us: MicrosOrZero = 0,
  lock_us: MicrosOrZero = 0,
  priority: Priority?,
}
  where (deadline_us else period_us) <= period_us, "deadline_us can't be longer than period_us",
    jitter_us < (deadline_us else period_us), "jitter_us must be less than the deadline",
    lock_us <= run_us, "lock_us can't be longer than run_us"

data CollectorEntry {
  mark_ns: StepNanos,
  sweep_ns: StepNanos,
  switch_ns: SwitchNanos,
  longest_slot_us: Micros = max_micros,
}

data WindowEntry { length_us: Micros, leave_us: MicrosOrZero = 0 }
  where leave_us <= length_us, "can't leave more than its length"

data File {
  chunk_bytes: ChunkBytes,
  block_bytes: BlockBytes?,
  collector: CollectorEntry,
  tasks: TaskEntries,
  windows: List<WindowEntry> = [],
}
  where (block_bytes else chunk_bytes) % chunk_bytes == 0,
    "block_bytes must be a multiple of chunk_bytes",
    have_distinct_names(tasks), "two tasks have the same name",
    priorities(tasks).size == 0 or priorities(tasks).size == tasks.size,
    "either every task has a priority or none does",
    Set.of(priorities(tasks)).size == priorities(tasks).size, "two tasks have the same priority"

File is Json { null_is_none = false }
TaskEntry is Json { null_is_none = false }

fn is_name(text: Str) -> Bool {
  not text.is_blank() and not text.char_list().any(c => c.is_unsafe_to_print() or c is '\n' | '\t')
}

fn have_distinct_names(tasks: [TaskEntry]) -> Bool {
  Set.of(tasks.map(task => task.name)).size == tasks.size
}

fn priorities(tasks: [TaskEntry]) -> List<Priority> { tasks.filter_map(task => task.priority) }

// An unknown field is an error, since a misspelled limit would otherwise be ignored.
pub fn parse(source: [u8]) -> Controller {
  file = json.decode_strict<File>(source)
  Controller {
    layout: Layout { chunk_words: file.chunk_bytes / word_bytes },
    block_chunks: (file.block_bytes else file.chunk_bytes) / file.chunk_bytes,
    collector: file.collector.to_collector(),
    tasks: file.tasks.sorted_by(entry => entry.rank()).map(entry => entry.to_task()),
    windows: file.all_windows(),
  }
}

fn CollectorEntry.to_collector(self) -> Collector {
  Collector {
    steps: StepCosts { mark: @mark_ns, sweep: @sweep_ns },
    switch_time: @switch_ns,
    longest_slot: @longest_slot_us * nanos_per_micro,
  }
}

fn TaskEntry.deadline_micros(self) -> Micros { @deadline_us else @period_us }

// A lower rank has priority, and then the task that's listed first.
fn TaskEntry.rank(self) -> Int {
  if @priority is some(given) { given } else { @deadline_micros() }
}

fn TaskEntry.to_task(self) -> Task {
  Task {
    name: @name,
    period: @period_us * nanos_per_micro,
    deadline: @deadline_micros() * nanos_per_micro,
    jitter: @jitter_us * nanos_per_micro,
    running_time: @run_us * nanos_per_micro,
    lock: @lock_us * nanos_per_micro,
    allocation: Budget { bytes: @allocates.bytes, arrays: @allocates.arrays },
    live: Budget { bytes: @live.bytes, arrays: @live.arrays },
  }
}

// Each period and deadline is a window too. Of those with one length, the strictest is kept.
fn File.all_windows(self) -> List<Window> {
  var entries = @windows
    + @tasks.map(task => WindowEntry { length_us: task.period_us })
    + @tasks.map(task => WindowEntry { length_us: task.deadline_micros() })
  entries.sort_by(entry => (entry.length_us, -entry.leave_us))
  entries.dedup_by(entry => entry.length_us)
  entries.map(entry => Window {
    length: entry.length_us * nanos_per_micro,
    reserved: entry.leave_us * nanos_per_micro,
  })
}
