Plan refused: a slot can't be longer than 299 us.
Plan refused: the heap doesn't cover the live data and two cycles of allocation.
Plan refused: a window of 10,000 us may have less than 9,750 us left.

Slots   300 us in every 10,000 us (3.0% of the processor)
Cycle   370,000 us (37 slots)
Heap    2,473,984 bytes (38,656 chunks)
Needed  38,671 chunks (18,472 live, and 20,199 allocated in two cycles)
Tags    309,248 bytes, which the collector keeps beside it

Task             Period  Live chunks  Chunks per job  Ends within
torque         4,000 us          116              19       900 us
pitch         10,000 us          404              57     3,400 us
vibration     50,000 us        4,434             553    17,600 us
yaw          200,000 us        1,706             108    33,600 us
telemetry  1,000,000 us       11,812           1,501   185,400 us

      Window  Must leave     Leaves at least
    4,000 us           -    3,700 us (92.5%)
   10,000 us    9,750 us    9,700 us (97.0%)
   50,000 us           -   48,500 us (97.0%)
  200,000 us           -  194,000 us (97.0%)
1,000,000 us           -  970,000 us (97.0%)
