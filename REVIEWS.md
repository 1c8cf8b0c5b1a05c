# Reviews

## 2027-01-07, of 75e8f09

One bug, a slow default run. No wrong plan, wrong report or panic was found.

### Tried
- 7,662 generated files, half of them with values up to the limits, with and without `block_bytes`,
  `--heap` and given slots. Each printed plan's verdict, cycle and "Needed" matched a model written
  apart from the program, and every heap was whole blocks. Those of ordinary size were also run, under a
  workload drawn at random, and forced with too small a heap. No accepted plan's run failed.
- 5,716 more, with slots of up to 120 us, against trying every slot length. The search found the same
  smallest heap, the same fewest blocks and the same slots. 1,500 with room for slots of 5 to 50 ms never
  did worse than the longest slot given by hand.
- Files that are cut short, doubled, deeply nested or in UTF-16; repeated, misspelled, null and
  fractional fields; odd names; fractions of a microsecond in options; and the edges of `block_bytes`
  and `--heap`. All that's bad exits with 2, and a run with a heap of 20 TB exits with 102.
- Planning for many tasks, which takes up to 1 s for 100 and 20 s for 300.

### Bug: with many fast tasks, a default run takes minutes while the collector does nothing
**Input.** Twenty control loops of about 1 ms that keep some data and allocate nothing:

    python3 - > idle.json <<'END'
    import json
    print(json.dumps({
      "chunk_bytes": 64, "collector": {"mark_ns": 400, "sweep_ns": 60, "switch_ns": 5000},
      "tasks": [{"name": f"loop {i}", "period_us": 1000 + 7 * i, "run_us": 20,
                 "allocates": {"bytes": 0, "arrays": 0}, "live": {"bytes": 4096, "arrays": 4}}
                for i in range(20)]}))
    END
    slotplan run idle.json

**Right answer.** The plan and a run's report within seconds. NOTES.md cuts a default run short so that a
slow collector doesn't make it endless, and twenty tasks is an ordinary controller. The run has one slot,
at its start, and `--for 1s` reports the same headroom in 0.01 s.

**What it did.** It printed nothing, not even the plan, for 5 min 35 s, and then "Ran for
100,000,000,000 us (0 whole cycles)". With twenty loops of exactly 1 ms, an hourly task that allocates
100 bytes, and `--heap 4000000`, it took 1 min 9 s, again for no whole cycle.

### Known gaps, for the owner to decide
1. **"Run passed" doesn't mean that a cycle was run.** The runs above pass and exit with 0 before any
   cycle ends, and so does the turbine with `--for 1us`. The second of them, cut to `--for 10m`, shows 97.4%
   headroom in a heap of which the plan needs 87%. Only "(0 whole cycles)" warns whoever files the report.
2. **One rare task makes the default run very long.** It lasts twice the longest period. The turbine with
   a daily task (`"period_us": 86400000000, "run_us": 1000`, 100 bytes in one array, no live data) printed
   nothing for 8 min 27 s, while it ran 3,456,000 cycles. `--for` avoids it.
3. **More memory can get a plan refused.** The turbine with `--slot 300us --every 10ms` is accepted with
   `--heap 2461568` and refused with `--heap 2473216`. So with blocks of 16,384 bytes it gets 2,490,368
   bytes, a block more than the ticket says. That's the open question in NOTES.md.
4. **Blocks can get an accepted plan refused, in a case that the ticket doesn't allow.** If the turbine's
   tasks allocate nothing, its plan has `--slot 478us --every 1752000000000us`. Given by hand, those slots
   are accepted, but with blocks of 65,536 bytes "a cycle would take more than a year".
5. **A plan with almost no idle time can be refused though it's safe.** Take the turbine's collector, a
   task of 895 us in every 1,000, one of 100,000 us in every 20,000,100, and `--slot 100us --every 1ms`.
   The second ends within 20,000,000 us, but "may miss its deadline". Nothing says that this is an estimate.

## 2027-01-07, of d5c6b75

A second review of the same code, which looked where the first didn't. No new bug was found. The slow
default run above is still open.

### Tried
- What a run prints. 10,913 generated `heavy` and `steady` runs, with deadlines, priorities, jitter,
  locks and blocks, matched a model written apart from the program: the verdict, its instant, the cycles,
  the headroom, each task's jobs and every worst window. 3,633 of them were forced runs that failed.
  `varied` wasn't modeled.
- Long slots. On 2,493 controllers with periods of 1 ms and up, the search was compared with trying every
  slot length. It never refused one that had a plan, but 6 got a larger heap than they need (gap 6).
- Planning with up to 99.5% of the processor in use, and with hourly and daily tasks among fast ones.
  The slowest of 3,000 files, of up to 30 tasks, took 4.4 s.
- On 2,652 such files with slots of up to 4 ms, no slots tried by hand beat the search's heap or share.
  The smallest heap was always accepted by `--heap`, and blocks never got the search's plan refused.
- Other spellings of times, sizes and seeds; repeated options; a file through a pipe or a link, or with a
  byte order mark; a full or closed output; and the turbine's default run with 1 GB of heap (3 s).

### More known gaps, for the owner to decide
6. **"The smallest that has a plan" can be untrue, and a heap that has a plan can be refused.** NOTES.md
   says that the search skips some long slots, but the output doesn't. Here it reports 17,275,904 bytes,
   which is 6.7% too much, and refuses `--heap 16196160`, naming its own heap as the smallest. With
   `--slot 10ms --every 50ms`, 16,196,160 bytes are accepted, and the run passes.

       {"chunk_bytes": 64, "collector": {"mark_ns": 100, "sweep_ns": 500, "switch_ns": 5000},
        "tasks": [{"name": "camera", "period_us": 100000, "run_us": 80000,
          "allocates": {"bytes": 1000000, "arrays": 100}, "live": {"bytes": 1000000, "arrays": 100}}]}

7. **Gap 3 isn't limited to a heap that's "a little larger", as NOTES.md has it.** This file is accepted
   with 2,144,384 bytes, but refused with `--heap 2400000` and with `--heap 3145728`, which is 47% more.
   The refusal names only the smaller heap, and not the next larger one that works. With blocks of 1 MiB
   it gets four, where the ticket says three, and nothing in the report says why. Of the 2,493
   controllers above, 70 refused a heap that was at least 10% larger than their smallest.

       {"chunk_bytes": 64,
        "collector": {"mark_ns": 400, "sweep_ns": 500, "switch_ns": 1000, "longest_slot_us": 5000},
        "tasks": [{"name": "camera", "period_us": 100000, "run_us": 50000,
          "allocates": {"bytes": 1000000, "arrays": 10}, "live": {"bytes": 1000, "arrays": 100}}]}

8. **Switching tasks is taken to cost nothing, and a default plan can leave no time for it.** The file
   has no field for that cost, and README.md's list of what `run_us` includes leaves it out. With
   `"run_us": 1700`, tight.json gets 75 us in every 500, and the pitch loop "Ends within" exactly its
   2,000 us. Under those slots, a job that takes 1 us more misses its first deadline.
