Plan refused: the heap doesn't cover the live data and two cycles of allocation.

Slots   700 us in every 1,000,000 us (0.1% of the processor)
Cycle   1,000,000 us (1 slot)
Heap    1,280 bytes (20 chunks)
Needed  3,824 chunks (11 live, and 3,813 allocated in two cycles)
Tags    160 bytes, which the collector keeps beside it

Task          Period  Live chunks  Chunks per job  Ends within
logger  1,000,000 us           11           1,271   900,700 us

      Window  Must leave     Leaves at least
    5,000 us           -    4,300 us (86.0%)
1,000,000 us           -  999,300 us (99.9%)
