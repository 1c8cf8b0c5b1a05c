# Notes

## Rules that must always hold
1. A plan is accepted only if its heap covers the live data and everything that can be allocated
   during a whole collection cycle, and during the next one, which is when that garbage is freed.
2. Under an accepted plan, a workload within the declared limits never makes a cycle overrun or
   exhausts the heap, even if each job holds all that it has allocated beside its task's whole live
   data, and though shorter deadlines make the heap smaller.
3. Under an accepted plan, no job takes longer than its "Ends within", however phases, releases and
   locks fall within the limits. So the collector never makes a task miss its deadline.
4. An array can be allocated whenever enough chunks are free, wherever they are.
5. The collector never frees or changes data that a task can still reach.
6. The reported worst window is exact for the run, wherever that window begins.
7. A failed run reports nothing that happened after its first failure, and its worst windows are
   exact for the time that it ran.
8. With `block_bytes`, every heap that's reported, offered or run is a whole number of blocks.
9. No slots of up to 100,000 us that are given by hand get a heap accepted that the search refuses, or
   a smaller one than it reports, apart from the 1,000-round estimate.
10. "Run passed" means that at least two whole cycles ran, and nothing failed.
11. Any heap that a refusal names is accepted by `--heap`.

## Other rules
These are the rules that neither SPEC.md nor README.md gives.

### Input
- The file can't have unknown fields, or two tasks with one name. An optional field can't be null. The
  message for a bad value names its field.
- Times are at most a year, and a step or a switch at most a second. A budget has fewer than 2^32
  bytes and arrays, and a heap fewer than 2^32 chunks, since sizes and references are 32-bit words.

### Plans
- Of the slots that suit a heap, the search takes those with the least share, and then the shortest. It
  spaces them as far apart as the heap allows, even beyond every period and window, so if no task
  allocates, a cycle takes about a year.
- Of slots longer than 100,000 us, the search tries every length up to 4,096 us above the shortest
  that can take a step, and after that lengths about 1 part in 4,096 apart.
- For tasks that keep and allocate nothing, the search reports 0 bytes, and slots that are given by
  hand get one block unless `--heap` is given.
- `--heap` is rounded down to whole blocks before anything else is checked. A heap that's rounded up
  gets further blocks only if that gets the plan accepted, so given slots that are refused for another
  reason keep the next whole block, and their refusal says if it's too small as well. Rounding up is
  refused if it reaches 2^32 chunks ("can't keep up"), or makes a cycle longer than a year.
- The 1,000-round estimate can refuse a plan that leaves the processor almost no idle time, or one whose
  collector only just keeps up. It's an exception to "smallest" and "least share" throughout.
- A refusal names the next heap only if the refused one, once rounded down, is larger than the smallest.
  It names no heap for slots that are given by hand.
- Tasks that may be late even with no collector are named in place of "no room for a slot", and nothing
  else is printed.

### Runs
- `--force` runs nothing if the search found no slots or no heap, or if the given slots can't finish a
  cycle.
- A run begins with each task's greatest live data already built.
- `heavy` releases a task's first, third, fifth (and so on) jobs late by the whole jitter, and the
  others on time. Another task can preempt a job only when it has run for a whole multiple of its lock.
  `varied` draws each job's delay, and one length for its locked stretches, from 0 to the limit. A job
  in a locked stretch resumes first after a slot.
- An array is allocated at the instant that it's due, and whole or not at all, so a run that had no room
  for one can still report some headroom. For a job that allocates at its start, it's due when the job
  first gets the processor. For one that allocates at its end, it's due then, and if it has no room the
  job isn't counted as done. Of n arrays that are allocated evenly, the kth is due when the job has run
  for k/n of its running time, rounded up to a nanosecond.
- A job that ends exactly at its deadline is on time. Otherwise the deadline is missed at that instant,
  even during a pause. If several are missed at once, the run names the task with the highest priority.
  If an array has no room at the same instant, it names the array, unless its job was yet to get the
  processor. A cycle that ends at that instant is counted.

### Reports
- "Ends within" counts ceil(span / slot interval) slots, and ceil((span + that task's jitter) / that
  task's period) jobs of each higher task. It and "Slowest job" are timed from the start of the job's
  period.
- "Needed" counts ceil((two cycles + deadline) / period) jobs of each task.
- "Tags" is the collector's 8 bytes for each chunk of the heap, which "Heap" leaves out.
- Tasks are listed by priority. The plan's table has a "Deadline" column only if some deadline is
  shorter than its period.
- "Time left" is the time that the collector didn't take, whether or not a task used it. In a run, that
  includes a slot that it didn't need, and the end of one that it couldn't use.
- Only windows that lie wholly within the run count. One that's longer than the run has no result.
- A default run that's cut short prints just what `--for` would for that length.
- The slots' share of the processor is rounded up to a tenth of a percent, and every other percentage
  is rounded down. Times aren't rounded.
