# Notes

## Open questions about the spec
1. If the tasks keep and allocate nothing, should slots that are given by hand get a heap of 0 bytes? The
   search reports 0, as rule 9 below requires. Given slots get one block unless `--heap 0` is given too.

## Rules that must always hold
1. A plan is accepted only if its heap covers the live data and everything that can be allocated
   during a whole collection cycle, and during the next one, which is when that garbage is freed.
2. Under an accepted plan, a workload within the declared limits never makes a cycle overrun or
   exhausts the heap, even if each job holds all that it has allocated beside its task's whole live
   data, and though shorter deadlines make the heap smaller.
3. Under an accepted plan, no job takes longer than its "Ends within", however phases, releases and
   locks fall within the limits. So the collector never makes a task miss its deadline.
4. An array can be allocated whenever enough chunks are free, wherever they are.
5. The collector never frees or changes data that a task can still reach.
6. The reported worst window is exact for the run, wherever that window begins.
7. A failed run reports nothing that happened after its first failure, and its worst windows are
   exact for the time that it ran.
8. With `block_bytes`, every heap that's reported, offered or run is a whole number of blocks.
9. No slots of up to 100,000 us that are given by hand get a heap accepted that the search refuses, or
   a smaller one than it reports, apart from the 1,000-round estimate below.
10. "Run passed" means that at least two whole cycles ran, and nothing failed.
11. Any heap that a refusal names is accepted by `--heap`.

## Other rules
- A task's allocation and its live data are each a number of bytes in at most a number of arrays,
  since bytes alone don't say how many chunks are needed.
- The file declares what the collector's steps cost, and a run uses a simulated clock with those
  costs, so its results are exact and repeat.
- There's one processor, with preemptive priorities, and slots that preempt every task. A job in a
  locked stretch can't be preempted by another task, and resumes first after a slot.
- A deadline, "Ends within" and "Slowest job" are all timed from the start of the job's period. A job
  that ends exactly at its deadline is on time.
- "Ends within" is the task's jitter plus the shortest span that has time for its job, the longest
  lock of any lower task, ceil(span / slot interval) slots, and ceil((span + that task's jitter) /
  that task's period) jobs of each higher task.
- "Needed" counts ceil((two cycles + deadline) / period) jobs of each task.
- Each deadline is a reported window. The plan's table has a "Deadline" column only if some deadline
  is shorter than its period. Tasks are listed by priority.
- "Processor time left" is the time that the collector didn't take, whether or not a task used it.
- If the file gives no priorities, a shorter deadline has priority, and then the task listed first.
- Without `--slot`, tasks that may be late even with no slots are named, by priority, in place of
  "no room for a slot", and nothing else is printed.
- The smallest heap usually gives the collector all the time that the deadlines and `windows` allow.
  Of the slots that suit a heap, the search takes those with the least share, and then the shortest.
- Of slots longer than 100,000 us, the search tries every length up to 4,096 us above the shortest
  that can take a step, and after that lengths about 1 part in 4,096 apart.
- Slots are spaced as far apart as the heap allows, even beyond every period and window. If no task
  allocates, a cycle takes about a year.
- If a response time or a heap size hasn't settled in 1,000 rounds, it's estimated from above. That
  can refuse a plan that leaves the processor almost no idle time, even if its jobs end well before
  their deadlines, or one whose collector only just keeps up. It can't accept one that doesn't work.
  The same estimate decides which tasks "may miss" their deadlines with no collector, and it's an
  exception to "smallest" throughout.
- A refusal names the next heap only if the refused one, once rounded down, is larger than the smallest,
  and a still larger one has a plan within the limits. It names none for slots that are given by hand.
- `block_bytes` is a multiple of `chunk_bytes`, from one chunk to 1,073,741,824 bytes. The message for
  anything else names the field.
- Without `--heap`, the smallest heap is rounded up to whole blocks, and the search chooses slots as if
  that were given by `--heap`. It's also the heap that's offered in place of one that has no plan.
- More blocks are added only if that gets the plan accepted. So given slots that are refused for
  another reason keep the next whole block, and their refusal says if it's too small as well.
- A heap that would round up to 2^32 chunks or more gets the "can't keep up" refusal. A plan is also
  refused if sweeping whole blocks would make its cycle longer than a year.
- `--heap` is rounded down to whole blocks before anything else is checked.
- "Heap" and "Tags" are for the rounded heap, and "Needed" isn't rounded. A run uses the whole heap,
  so the extra chunks count as headroom.
- In a run, a slot that the collector didn't need counts as time left, and so does the end of one
  that it couldn't use.
- Only windows that lie wholly within the run count. One that's longer than the run has no result.
- A default run that's cut short prints just what `--for` would for that length, even if that leaves
  no whole cycle.
- A run begins with each task's greatest live data already built.
- `heavy` releases a task's first, third, fifth (and so on) jobs late by the whole jitter, and the
  others on time. Another task can preempt a job only when it has run for a whole multiple of its lock.
- `steady` releases on time and never locks.
- `varied` draws each job's delay, and one length for its back-to-back locked stretches, from 0 to
  the limit. It draws nothing for a limit of 0, so a seed's run of a file without them doesn't change.
- In a run, an array is allocated at one instant, and whole or not at all. So a run that had no room
  for one can still report some headroom.
- An array with no room fails at the instant that it's due. For a job that allocates at its start,
  that's when it first gets the processor, and for one that allocates at its end, it's then, and the
  job isn't counted as done. Of n arrays that are allocated evenly, the kth is due when the job has
  run for k/n of its running time, rounded up to a nanosecond.
- A deadline is missed at the deadline itself, even during a pause. If several are missed at that
  instant, the run names the task with the highest priority.
- If an array has no room at the very instant of a missed deadline, the run names the array, unless
  its job was yet to get the processor. A cycle that ends at that instant is counted.
- "Run too short" goes by the whole cycles in "Ran for", for default and forced runs too, and even if
  no task allocates. It doesn't change the exit code.
- A refused plan exits with 1 even if a forced run of it passes. `--force` runs nothing if the
  search found no slots or no heap, or if the given slots can't finish a cycle.
- The heap's size leaves out the collector's 8 bytes for each chunk, which are reported as "Tags".
  They stay outside its blocks.
- Times are at most a year, and a step or a switch at most a second. A budget has fewer than 2^32
  bytes and arrays, and a heap fewer than 2^32 chunks, since sizes and references are 32-bit words.
- The slots' share of the processor is rounded up to a tenth of a percent, and every other percentage
  is rounded down. Times aren't rounded.
- The file can't have unknown fields, or two tasks with one name. An optional field can't be null.
- `deadline_us` is from 1 to the period, `jitter_us` is less than the deadline, and `lock_us` is at
  most `run_us`. `priority` is from 1 to 1,000,000. Every task has one or none does, and no two are
  equal. The message for anything else names the field.
