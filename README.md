# slotplan

Shows that garbage collection won't starve a periodic control loop. From each task's period, running
time, allocation and greatest live data, and any deadline, priority, jitter or lock, it works out time
slots for a clock-driven collector and a safe heap size. It can then run a real incremental collector
under that plan, on a heap of equal chunks, and report the memory headroom and the least processor
time left in any window.

## Running it

    stet build -o tmp/slotplan

    # The smallest safe heap, and the slots for it.
    tmp/slotplan plan examples/turbine.json

    # The same, where the pitch command has to be out within 4,500 us.
    tmp/slotplan plan examples/timed.json

    # The slots that take the least of the processor, given 4 MB of heap.
    tmp/slotplan plan examples/turbine.json --heap 4000000

    # Plan, and then run the tasks and the collector for a simulated minute.
    tmp/slotplan run examples/turbine.json --for 1m --workload varied --seed 7

    # Check a plan of your own. This one is refused, and --force shows it running out of memory.
    tmp/slotplan run examples/turbine.json --slot 100us --every 2ms --heap 1400000 --force

Part of what a run of the example prints:

    Plan accepted.

    Slots   494 us in every 2,500 us (19.8% of the processor)
    Cycle   50,000 us (20 slots)
    Heap    1,566,080 bytes (24,470 chunks)
    ...
    Headroom  163,392 bytes (2,553 chunks), 10.4% of the heap
    ...
          Window         Least time left    Beginning at
        4,000 us        3,012 us (75.3%)       36,494 us
       10,000 us    8,024.220 us (80.2%)    1,085,494 us

The default workload, `heavy`, reaches every declared limit in bursts, with wasteful array sizes.
Each of its jobs holds all that it allocates until it ends, beside the task's whole live data.
Every other job is released as late as it may be, and each runs in locked stretches back to back.
`steady` allocates evenly, releases on time and never locks. `varied` has random phases, releases,
locks, running times and sizes.

The bound allows for a job that allocates at its very deadline, and a next one that allocates as its
period starts. The turbine's jobs end well before their deadlines, which is most of why its runs leave
a tenth of the heap. The task in [examples/tight.json](examples/tight.json) doesn't, and its run leaves
no chunk free.

Without `--for`, a run lasts ten cycles or twice the longest period or window, whichever is longer, up
to a year. But it lasts at most 10,000 times the plan's "Cycle", and ends as soon as the whole periods
that have passed, added up over every task and the slots, come to 10,000,000. Neither limit applies to
`--for`. A large heap can still make a run slow, since every cycle sweeps all of it.

A run that fails ends at that instant, so its time, cycles, jobs and windows cover only what happened
until then.

Nothing that's allocated is freed before the second cycle. So a run that doesn't fail, but has fewer
than two whole cycles, says "Run too short" and not "Run passed".

It exits with 0 if the plan is accepted and no run failed, 1 if it's refused or the run failed, 2
for bad input, 3 if output was lost, and 102 if this machine can't hold the heap for a run.

## The file

See [examples/turbine.json](examples/turbine.json) and [examples/timed.json](examples/timed.json).
Every number is a whole number.

| Field | Meaning |
|-|-|
| `chunk_bytes` | The size of every chunk: a multiple of 4, from 16 to 65536 |
| `block_bytes` | Optional: the heap has to be a whole number of blocks of this size. It's a multiple of `chunk_bytes`, from one chunk to 1,073,741,824 |
| `collector.mark_ns` | The most time that it takes to scan one chunk or root on your processor |
| `collector.sweep_ns` | The most time that it takes to sweep one chunk |
| `collector.switch_ns` | The time that each slot spends entering and leaving the collector |
| `collector.longest_slot_us` | Optional: the longest pause that you allow |
| `windows` | Optional: the collector has to leave `leave_us` of any `length_us`. Each task's period and deadline are reported as windows too |
| `tasks[].name`, `period_us`, `run_us` | A job is released in each period, and runs for at most `run_us`, which includes allocation and write barriers |
| `tasks[].deadline_us` | Optional: a job has to end within this long of its period's start. It's from 1 to the period, which is the default |
| `tasks[].jitter_us` | Optional: a job may be released up to this long after its period starts. It's less than the deadline, and 0 by default |
| `tasks[].lock_us` | Optional: the longest stretch of a job's running time in which no other task can preempt it. Slots still do. It's at most `run_us`, and 0 by default |
| `tasks[].priority` | Optional: from 1 (highest) to 1,000,000. Every task has one or none does, and no two are equal. Without them, a shorter deadline has priority, and then the task listed first |
| `tasks[].allocates` | The most that one job allocates: `bytes` in all, in at most this many `arrays`. A record counts as an array |
| `tasks[].live` | The most that the task can reach at any instant, apart from the arrays that its running job has allocated, in the same form. Counting those too is safe |

A plan allows for three roots in each task, and the file can't declare more. If a task has more, such
as references on its stack, add one to its `live.arrays` for each root after the third. That gives
every cycle the time to scan it, and also adds to the heap.

## How a plan works

Slots preempt every task. A task's "Ends within" is its jitter, plus the shortest span that has time
for its job, the longest lock of any lower task, and all the slots and higher jobs that can fall in
it. The plan is refused if that exceeds the deadline. Without `--slot`, any tasks that may be late
even with no collector are named.

A cycle begins at fixed intervals. It has enough slots to sweep the whole heap and, for each task, to
mark three roots, the greatest live data and all that one job allocates. What's allocated during a
cycle is only freed by the next, so the heap has to hold the live data and two cycles of allocation,
which counts all of any job that may be running as they begin. So a shorter deadline saves memory. A
large array is a tree of chunks, so any free chunks will do for it, and the bound counts its header,
its index and the unused end of its last chunk.

The search gives the answer that trying every whole-microsecond slot of up to 100,000 us would give, or
a better one. It tries longer slots too, but skips some, which `--slot` and `--every` will still check.
A response time or a heap size that hasn't settled in 1,000 rounds is estimated from above, which can
also hide a better plan.

A larger heap takes longer to sweep, so even one that's much larger than the smallest can have no plan.
The refusal then names the smallest, and also the next larger heap that has a plan, if there is one.

With `block_bytes`, the smallest heap is rounded up to whole blocks, and `--heap` is rounded down. Any
slots that aren't given are chosen for the rounded heap, so the extra memory can save processor time.
"Needed" isn't rounded, the tags stay outside the blocks, and a run uses the whole heap. Now and then the
next whole block can't hold its own longer cycles. The plan then gets the fewest further blocks that can.

## What's proved

The proofs begin once the file and the options have been read. Apart from a run's verdict, they end
before the report is written. They're about the plans and runs that finish: neither planning nor a run
is proved never to panic.

The plan:
- A cycle's slots have time to sweep the heap and to mark, for each task, three roots and any arrays
  within its limits for live data and for one job.
- An accepted heap holds all that's live when a cycle begins, all that the running jobs have allocated
  by then, and all that's allocated until the next one ends. That's so for any phases and array sizes
  within the limits, if jobs meet their deadlines.
- A task's "Ends within" is no later than its deadline, and no job takes longer, however phases,
  releases, running times and locks fall within the limits. That's so on any processor that keeps to
  the priorities, locks and slots, and switches tasks at no cost. That a plan is refused if a task has
  no "Ends within" is only tested.
- An accepted plan's slots leave what each window demands, wherever it begins.
- When the search refuses a heap, it accepts each heap that it names in its place, and the one that it
  names as the next is larger than the refused one. Passing `--heap` to the search, and printing the
  heaps in bytes, are only tested.
- Every plan's heap, accepted or not, is a whole number of blocks, and so is any that a refusal
  names. `--heap` is rounded down to the most whole blocks that fit in it.

The collector, for a heap of any size and shape, and whatever the tasks do between its steps:
- A cycle keeps what was reachable when it began and what's allocated while it runs, and frees all the
  rest. It changes no root and no word, and nothing that a task can reach is ever freed.
- A cycle takes one step for each root, each chunk that was reachable and each chunk of the heap. Steps
  can't panic or loop forever.
- The steps never overrun their slot. Until the cycle is over, they waste less than one step of it.
- The count of free chunks matches the free list. A chunk that's handed out was free, is zeroed and
  overlaps no other.
- An array is refused only if too few chunks are free, wherever they are, and takes just the chunks
  that the planner counts for its size. That linking its chunks never panics is only tested.
- The heap's record of its headroom is the least that was ever free.

A run, with any workload, seed and duration, as long as no cycle begins with more live chunks than the
plan allows for (a running job's own arrays aren't counted as live):
- Each cycle ends within its planned slots, even in a forced run.
- An accepted heap is never exhausted.

Every run, even a forced one:
- It never goes on past a missed deadline.
- Its report begins with "Run passed" if it recorded at least two whole cycles and no failure, and
  never otherwise. Counting the cycles and recording a failure are only tested.
- Its default length doesn't go past 10,000 cycles or the first instant with 10,000,000 whole periods
  in all, and is shortened for no other reason. That limits the simulated time, and not the real time.
  The length before it's shortened, and that a run without `--for` uses this length, are only tested.
- Its worst window is exact for the pauses that were recorded, and no window is worse, wherever it
  begins. Recording the pauses is only tested.

## What's only tested, or checked as it runs

- The condition on runs above: that the workloads keep to their live limits, and that an array reaches
  only its own chunks and the array that it links to. Generated runs count what's reachable as each cycle
  begins. That a `heavy` job holds all of its arrays is tested too.
- That the simulated processor keeps to the priorities, locks and slots, and so that no job in a run of
  an accepted plan is late. Generated runs are compared with each "Ends within".
- That "Ends within" is no longer than it has to be, and which tasks may be late with no collector. Each
  response time is compared with a tick-by-tick schedule of its worst case, with slots and without.
- The simulated scheduler, recording its pauses, and printing the headroom and the windows.
  A tick-by-tick model counts the free chunks and every window for itself, and checks where each worst
  window begins. It covers plans that are accepted or forced, and runs that pass or fail.
- That a failed run ends at the instant of its first failure, and reports nothing later. It's compared
  with that model, and with a run that's stopped at that instant.
- That the bound is needed. A run of tight.json fails with one chunk fewer, and the worst timing that
  the bound allows for comes within 1% of the turbine's heap. With short deadlines, that timing fills
  the heap of a task like tight.json's. Other controllers can have more to spare.
- The search's plan is checked against every limit each time, and it panics if that would be refused.
- That the search finds a plan if there is one, with the smallest heap and then the least share. Its
  choice is compared with every alternative on generated controllers, with slots of up to about 2 ms,
  and with generated slots of up to 100,000 us on controllers that have just enough room for them.
- That rounding up keeps a plan accepted, with the fewest whole blocks, and with the slots that `--heap`
  would give. It's compared with trying each block in turn on generated controllers. NOTES.md has the
  limits beyond which it's refused.
- That the next heap which a refusal names is the first above the refused one that has a plan. That's
  compared with trying each block in turn too.
- Reading the file and the options, ordering the tasks by priority, the layout of an array's bytes, the
  rest of the report and the exit codes, and that only an accepted plan prints "Plan accepted".
- The collector is also compared with a plain graph model, on heaps of generated sizes and shapes.
- Every run checks that each cycle ends in time, that no freed chunk is reached, and that live arrays
  keep their sizes and sample bytes. It panics if not.

The clock is simulated, so the results are only as good as the costs and limits that you declare.
