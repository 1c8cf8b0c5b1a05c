# slotplan

slotplan shows that garbage collection won't starve a periodic control loop, such as a wind turbine's
blade pitch loop. You list each task's period, running time, allocation and greatest live data in a file.
It works out time slots for a clock-driven collector, and a heap size that's safe with them. It can then
run a real incremental collector under that plan, and report the memory headroom and the least processor
time that was left in any window.

The heap's bound, the tasks' response times and the collector are [proved](#whats-proved). That the
search finds the best plan, and most of the simulated processor, are
[only tested](#whats-only-tested-or-checked-as-it-runs).

## Making a plan

From the top of this project, build the program and plan the example turbine:

    stet build -o tmp/slotplan
    tmp/slotplan plan examples/turbine.json

The second command prints the smallest safe heap, and the slots for it:

    Plan accepted.

    Slots   494 us in every 2,500 us (19.8% of the processor)
    Cycle   50,000 us (20 slots)
    Heap    1,566,080 bytes (24,470 chunks)
    Needed  24,470 chunks (18,472 live, and 5,998 allocated in two cycles)
    Tags    195,760 bytes, which the collector keeps beside it

    Task             Period  Live chunks  Chunks per job  Ends within
    torque         4,000 us          116              19     1,094 us
    pitch         10,000 us          404              57     4,688 us
    vibration     50,000 us        4,434             553    26,134 us
    yaw          200,000 us        1,706             108    46,086 us
    telemetry  1,000,000 us       11,812           1,501   347,366 us

          Window  Must leave     Leaves at least
        4,000 us           -    3,012 us (75.3%)
       10,000 us    8,000 us    8,024 us (80.2%)
       50,000 us           -   40,120 us (80.2%)
      200,000 us           -  160,480 us (80.2%)
    1,000,000 us           -  802,400 us (80.2%)

So the collector gets 494 us in every 2,500, and finishes a cycle of marking and sweeping every 50,000 us.
The heap is made of equal chunks, and holds the live data and two cycles of allocation. Each job ends
within the time that's shown, and each window of time leaves the tasks at least the time that's shown.

If it finds no safe plan, the output begins with "Plan refused" and says why.

## Running the plan

This command makes the same plan, and then runs the tasks and the collector on a simulated clock:

    tmp/slotplan run examples/turbine.json

It prints the plan again, and then this:

    Run passed: the heap never ran out, and no deadline was missed.

    Workload  heavy
    Ran for   2,000,000 us (40 whole cycles)
    Peak use  1,402,688 bytes (21,917 chunks)
    Headroom  163,392 bytes (2,553 chunks), 10.4% of the heap

    Task       Jobs done     Slowest job
    torque           500        1,094 us
    pitch            200    4,687.980 us
    vibration         40   26,131.800 us
    yaw               10   46,082.780 us
    telemetry          2  339,004.800 us

          Window         Least time left    Beginning at
        4,000 us        3,012 us (75.3%)       36,494 us
       10,000 us    8,024.220 us (80.2%)    1,085,494 us
       50,000 us   40,549.020 us (81.0%)    1,340,494 us
      200,000 us  162,197.220 us (81.0%)    1,190,494 us
    1,000,000 us  819,382.400 us (81.9%)  347,567.820 us

The clock goes by the costs in the file, so the results are exact and are the same every time.

## Other ways to use it

    # Plan for a turbine whose pitch command has to be out within 4,500 us.
    tmp/slotplan plan examples/timed.json

    # Find the slots that take the least of the processor, given 4 MB of heap.
    tmp/slotplan plan examples/turbine.json --heap 4000000

    # Run a random workload for a simulated minute.
    tmp/slotplan run examples/turbine.json --for 1m --workload varied --seed 7

    # Check a plan of your own. This one is refused, and --force shows it running out of memory.
    tmp/slotplan run examples/turbine.json --slot 100us --every 2ms --heap 1400000 --force

The program exits with 0 if the plan is accepted and no run failed. It exits with 1 if the plan is refused,
even if a forced run passes, or if the run failed. It exits with 2 for bad input, 3 if output was lost, and
102 if this machine can't hold the heap for a run.

## Describing your controller

Start from [examples/turbine.json](examples/turbine.json), or from [examples/timed.json](examples/timed.json)
if your tasks have deadlines, jitter or locks. Every number is a whole number.

| Field | Meaning |
|-|-|
| `chunk_bytes` | The size of every chunk: a multiple of 4, from 16 to 65536 |
| `block_bytes` | Optional: the heap has to be a whole number of blocks of this size. It's a multiple of `chunk_bytes`, from one chunk to 1,073,741,824 |
| `collector.mark_ns` | The most time that it takes to scan one chunk or root on your processor |
| `collector.sweep_ns` | The most time that it takes to sweep one chunk |
| `collector.switch_ns` | The time that each slot spends entering and leaving the collector |
| `collector.longest_slot_us` | Optional: the longest pause that you allow |
| `windows` | Optional: the collector has to leave `leave_us` of any `length_us`. Each task's period and deadline are reported as windows too |
| `tasks[].name`, `period_us`, `run_us` | A job is released in each period, and runs for at most `run_us`, which has to include allocation, write barriers and switching tasks |
| `tasks[].deadline_us` | Optional: a job has to end within this long of its period's start. It's from 1 to the period, which is the default |
| `tasks[].jitter_us` | Optional: a job may be released up to this long after its period starts. It's less than the deadline, and 0 by default |
| `tasks[].lock_us` | Optional: the longest stretch of a job's running time in which no other task can preempt it. Slots still do. It's at most `run_us`, and 0 by default |
| `tasks[].priority` | Optional: from 1 (highest) to 1,000,000. Every task has one or none does, and no two are equal. Without them, a shorter deadline has priority, and then the task listed first |
| `tasks[].allocates` | The most that one job allocates: `bytes` in all, in at most this many `arrays`. A record counts as an array |
| `tasks[].live` | The most that the task can reach at any instant, apart from the arrays that its running job has allocated, in the same form. Counting those too is safe |

## Before you rely on a plan

- **The results are only as good as the costs and limits that you declare.** Nothing is measured on your
  processor.
- **Switching tasks is taken to cost nothing,** and a plan can end a job exactly at its deadline. So
  `run_us` has to include that cost. `switch_ns` only covers entering and leaving the collector.
- **The collector's proofs need the write barrier on every reference, including roots on a stack.** The
  barrier marks a reference as it's overwritten. Without it, a task could hide live data from a cycle that's
  under way, and the collector would free that data.
- **A plan allows for three roots in each task,** and the file can't declare more. If a task has more, such
  as references on its stack, add one to its `live.arrays` for each root after the third. That gives every
  cycle the time to scan it, and also adds to the heap.

## How a plan works

**Deadlines.** There's one processor, on which a higher task preempts a lower one, and slots preempt every
task. A task's "Ends within" is its jitter, plus the shortest span that has time for its job, the longest
lock of any lower task, and all the slots and higher jobs that can fall in it. The plan is refused if that
exceeds the deadline. Without `--slot`, any tasks that may be late even with no collector are named.

**The heap.** A cycle begins at fixed intervals. It has enough slots to sweep the whole heap and, for each
task, to mark three roots, the greatest live data and all that one job allocates. What's allocated during a
cycle is only freed by the next, so the heap has to hold the live data and two cycles of allocation,
which counts all of any job that may be running as they begin. So a shorter deadline saves memory. A
large array is a tree of chunks, so any free chunks will do for it, and the bound counts its header,
its index and the unused end of its last chunk.

**The search.** It gives the answer that trying every whole-microsecond slot of up to 100,000 us would
give, or a better one. It tries longer slots too, but skips some, which `--slot` and `--every` will still
check. The smallest heap usually gives the collector all the time that the deadlines and windows allow.

A larger heap takes longer to sweep, so even one that's much larger than the smallest can have no plan.
The refusal then names the smallest, and also the next larger heap that has a plan, if there is one.

**Estimates.** A response time or a heap size that hasn't settled in 1,000 rounds of working it out is
estimated from above. That never gets an unsafe plan accepted, but it can hide a better one. "May miss its
deadline" can come from this estimate, with a collector or without, for a task that would really be on
time. The report doesn't say when it has estimated.

**Blocks.** With `block_bytes`, the smallest heap is rounded up to whole blocks, and `--heap` is rounded
down. Any slots that aren't given are chosen for the rounded heap, so the extra memory can save processor
time. "Needed" isn't rounded, the tags stay outside the blocks, and a run has the extra chunks as headroom.
Now and then the next whole block can't hold its own longer cycles. The plan then gets the fewest further
blocks that can.

## How a run works

**Workloads.** The default, `heavy`, reaches every declared limit in bursts, with wasteful array sizes.
Each of its jobs holds all that it allocates until it ends, beside the task's whole live data. Every other
job is released as late as it may be, and each runs in locked stretches back to back. `steady` allocates
evenly, releases on time and never locks. `varied` has random phases, releases, locks, running times and
sizes, which the same `--seed` repeats.

**Headroom.** The bound allows for a job that allocates at its very deadline, and a next one that allocates
as its period starts. The turbine's jobs end well before their deadlines, which is most of why its runs
leave a tenth of the heap. The task in [examples/tight.json](examples/tight.json) doesn't, and its run
leaves no chunk free.

**Length.** Without `--for`, a run lasts ten cycles or twice the longest period or window, whichever is
longer, up to a year. But it lasts at most 10,000 times the plan's "Cycle", and ends as soon as the whole
periods that have passed, added up over every task and the slots, come to 10,000,000. Neither limit applies
to `--for`. A large heap can still make a run slow, since every cycle sweeps all of it.

**The verdict.** A run that fails ends at that instant, so its time, cycles, jobs and windows cover only
what happened until then. Nothing that's allocated is freed before the second cycle. So any run that doesn't
fail, but has fewer than two whole cycles, says "Run too short" and not "Run passed".

## What's proved

The proofs begin once the file and the options have been read. Apart from a run's verdict, they end
before the report is written. They're about the plans and runs that finish: neither planning nor a run
is proved never to panic.

These are proved of a plan:
- A cycle's slots have time to sweep the heap and to mark, for each task, three roots and any arrays
  within its limits for live data and for one job.
- An accepted heap holds all that's live when a cycle begins, all that the running jobs have allocated
  by then, and all that's allocated until the next one ends. That's so for any phases and array sizes
  within the limits, if jobs meet their deadlines.
- A task's "Ends within" is no later than its deadline, and no job takes longer, however phases,
  releases, running times and locks fall within the limits. That's so on any processor that keeps to
  the priorities, locks and slots, and switches tasks at no cost. That a plan is refused if a task has
  no "Ends within" is only tested.
- An accepted plan's slots leave what each window demands, wherever it begins.
- When the search refuses a heap, it accepts each heap that it names in its place, and the one that it
  names as the next is larger than the refused one. Passing `--heap` to the search, and printing the
  heaps in bytes, are only tested.
- Every plan's heap, accepted or not, is a whole number of blocks, and so is any that a refusal
  names. `--heap` is rounded down to the most whole blocks that fit in it.

These are proved of the collector, for a heap of any size and shape, and whatever the tasks do between its
steps, as long as they change every reference and root through the write barrier:
- A cycle keeps what was reachable when it began and what's allocated while it runs, and frees all the
  rest. It changes no root and no word, and nothing that a task can reach is ever freed.
- A cycle takes one step for each root, each chunk that was reachable and each chunk of the heap. Steps
  can't panic or loop forever.
- The steps never overrun their slot. Until the cycle is over, they waste less than one step of it.
- The count of free chunks matches the free list. A chunk that's handed out was free, is zeroed and
  overlaps no other.
- An array is refused only if too few chunks are free, wherever they are, and takes just the chunks
  that the planner counts for its size. That linking its chunks never panics is only tested.
- The heap's record of its headroom is the least that was ever free.

These are proved of a run, with any workload, seed and duration, as long as no cycle begins with more live
chunks than the plan allows for (a running job's own arrays aren't counted as live):
- Each cycle ends within its planned slots, even in a forced run.
- An accepted heap is never exhausted.

These are proved of every run, even a forced one:
- It never goes on past a missed deadline.
- Its report begins with "Run passed" if it recorded at least two whole cycles and no failure, and
  never otherwise. Counting the cycles and recording a failure are only tested.
- Its default length doesn't go past 10,000 cycles or the first instant with 10,000,000 whole periods
  in all, and is shortened for no other reason. That limits the simulated time, and not the real time.
  The length before it's shortened, and that a run without `--for` uses this length, are only tested.
- Its worst window is exact for the pauses that were recorded, and no window is worse, wherever it
  begins. Recording the pauses is only tested.

## What's only tested, or checked as it runs

- It's only tested that the workloads keep to their live limits, which the proofs about runs assume, and
  that an array reaches only its own chunks and the array that it links to. Generated runs count what's
  reachable as each cycle begins. A test also checks that a `heavy` job holds all of its arrays.
- It's only tested that the simulated processor keeps to the priorities, locks and slots, and so that no job
  in a run of an accepted plan is late. Generated runs are compared with each "Ends within".
- It's only tested that "Ends within" is no longer than it has to be, and that the right tasks are named as
  late with no collector. Each response time is compared with a tick-by-tick schedule of its worst case,
  with slots and without.
- The simulated scheduler, recording its pauses, and printing the headroom and the windows are only tested.
  A tick-by-tick model counts the free chunks and every window for itself, and checks where each worst
  window begins. It covers plans that are accepted or forced, and runs that pass or fail.
- It's only tested that a failed run ends at the instant of its first failure, and reports nothing later.
  It's compared with that model, and with a run that's stopped at that instant.
- Tests show that the bound is needed. A run of tight.json fails with one chunk fewer, and the worst timing
  that the bound allows for comes within 1% of the turbine's heap. With short deadlines, that timing fills
  the heap of a task like tight.json's. Other controllers can have more to spare.
- It's only tested that the search finds a plan if there is one, with the smallest heap and then the least
  share. Its choice is compared with every alternative on generated controllers, with slots of up to about
  2 ms, and with generated slots of up to 100,000 us on controllers that have just enough room for them.
- It's only tested that rounding up keeps a plan accepted, with the fewest whole blocks, and with the slots
  that `--heap` would give. It's compared with trying each block in turn on generated controllers. NOTES.md
  has the limits beyond which it's refused.
- It's only tested that the next heap which a refusal names is the first above the refused one that has a
  plan. That's compared with trying each block in turn too.
- Reading the file and the options, ordering the tasks by priority, the layout of an array's bytes, the
  rest of the report and the exit codes are only tested. So is the rule that only an accepted plan prints
  "Plan accepted".
- Besides its proofs, the collector is compared with a plain graph model, on heaps of generated sizes and
  shapes.
- The search's plan is checked against every limit each time, and it panics if that would be refused.
- Every run checks that each cycle ends in time, that no freed chunk is reached, and that live arrays
  keep their sizes and sample bytes. It panics if not.

To check all of this, run `stet prove --thorough`, and then `stet test --thorough --scripts`. The tests of
whole commands are in src/commands, by subject. Their files are in test/controllers, and what they should
print is in test/reports. [NOTES.md](NOTES.md) has the rules that must always hold, and the finer ones that
this page leaves out.
