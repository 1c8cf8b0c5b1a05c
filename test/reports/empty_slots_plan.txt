Plan accepted.

Slots   100 us in every 20,000 us (0.5% of the processor)
Cycle   20,000 us (1 slot)
Heap    4,096 bytes (64 chunks)
Needed  0 chunks (0 live, and 0 allocated in two cycles)
Tags    512 bytes, which the collector keeps beside it

Task         Period  Live chunks  Chunks per job  Ends within
watchdog  20,000 us            0               0       200 us

   Window  Must leave    Leaves at least
20,000 us           -  19,900 us (99.5%)
