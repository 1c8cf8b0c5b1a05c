Plan refused: the heap doesn't cover the live data and two cycles of allocation.

Slots   100 us in every 500 us (20.0% of the processor)
Cycle   2,500 us (5 slots)
Heap    141,056 bytes (2,204 chunks)
Needed  4,390 chunks (18 live, and 4,372 allocated in two cycles)
Tags    17,632 bytes, which the collector keeps beside it

Task        Period  Live chunks  Chunks per job  Ends within
spectrum  2,000 us           18           1,093     1,300 us

  Window  Must leave   Leaves at least
2,000 us           -  1,600 us (80.0%)
