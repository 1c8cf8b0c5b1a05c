Plan accepted.

Slots   7 us in every 31,536,000,000,000 us (0.1% of the processor)
Cycle   31,536,000,000,000 us (1 slot)
Heap    0 bytes (0 chunks)
Needed  0 chunks (0 live, and 0 allocated in two cycles)
Tags    0 bytes, which the collector keeps beside it

Task         Period  Live chunks  Chunks per job  Ends within
watchdog  20,000 us            0               0       107 us

   Window  Must leave    Leaves at least
20,000 us           -  19,993 us (99.9%)
