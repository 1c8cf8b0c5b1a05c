# Notes

## Open questions about the spec
- The spec gives a task's allocation and live data no unit. Bytes alone don't say how many chunks
  are needed, so each is declared as a number of bytes in at most a number of arrays.
- It doesn't say what processor the plan is for. The file declares what the collector's steps cost,
  and a run uses a simulated clock with those costs, so its results are exact and repeat.
- It doesn't say how tasks are scheduled. We assume one processor, preemptive priorities by period
  (shortest first), a deadline at the end of each period, and slots that preempt every task.
- "Processor time left" is taken to be the time that the collector didn't take, whether or not a
  task used it.

## Rules that must always hold
1. A plan is accepted only if its heap covers the live data and everything that can be allocated
   during a whole collection cycle, and during the next one, which is when that garbage is freed.
2. A workload within the declared limits never exhausts an accepted heap.
3. Under an accepted plan, the collector never makes a task miss its deadline.
4. An array can be allocated whenever enough chunks are free, wherever they are.
5. The collector never frees or changes data that a task can still reach.
6. The reported worst window is exact for the run, wherever that window begins.
