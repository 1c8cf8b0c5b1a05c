// What a team declares about its controller. Every time here is in nanoseconds.
import ./heap { StepCosts }
import ./layout { Budget, Layout }
import ./tags { max_chunks }

pub const nanos_per_micro = 1000

// No period, window, cycle or run is longer than a year, so sums of times fit in 64 bits.
pub const max_nanos = 365 * 24 * 3600 * 1_000_000_000
pub type Nanos = Int where 1 <= it <= max_nanos
pub type NanosOrZero = Int where 0 <= it <= max_nanos

// A task releases a job once in each period.
pub data Task {
  name: Text,
  period: Nanos,
  deadline: Nanos,          // A job has to end within this long of its period's start.
  jitter: NanosOrZero = 0,  // A job is released at most this long after its period starts.
  running_time: Nanos,
  // No other task can preempt a job for up to this much of its running time.
  lock: NanosOrZero = 0,
  allocation: Budget,  // This is for each job.
  live: Budget,        // This is the most that it can reach, apart from its running job's arrays.
} where jitter < deadline <= period and lock <= running_time

pub data Collector {
  steps: StepCosts,
  switch_time: NanosOrZero,  // Each slot spends this on entering and leaving the collector.
  longest_slot: Nanos,
}

// The time that it takes to switch, and to take one step of either kind.
pub fn Collector.shortest_slot(self) -> Int { @switch_time + max(@steps.mark, @steps.sweep) }

// The collector has to leave `reserved` of every stretch of time that has this length.
pub data Window { length: Nanos, reserved: NanosOrZero }

pub type BlockChunks = Int where 1 <= it <= max_chunks

pub data Controller {
  layout: Layout,
  block_chunks: BlockChunks = 1,  // The heap is a whole number of blocks of this many chunks.
  collector: Collector,
  // The highest priority comes first. A task's `position` is its index here, and the number that
  // the file gave as its priority isn't kept.
  tasks: List<Task>,
  windows: List<Window>,
}

pub spec fn Controller.is_whole_blocks(self, chunks: Int) -> Bool { chunks % @block_chunks == 0 }

// A task reaches all of its live data, and its running job's arrays, from this many roots.
pub const roots_per_task = 3

pub fn Controller.root_count(self) -> Int { @tasks.size * roots_per_task }

// The longest period or window.
pub fn Controller.longest_span(self) -> Nanos {
  spans = @tasks.map(task => task.period) + @windows.map(window => window.length)
  spans.max() else panic("a controller has a task")
}
