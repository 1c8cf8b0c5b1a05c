Plan accepted.

Slots   97 us in every 200 us (48.5% of the processor)
Cycle   1,000 us (5 slots)
Heap    141,056 bytes (2,204 chunks)
Needed  2,204 chunks (18 live, and 2,186 allocated in two cycles)
Tags    17,632 bytes, which the collector keeps beside it

Task        Period  Live chunks  Chunks per job  Ends within
spectrum  2,000 us           18           1,093     1,970 us

  Window  Must leave   Leaves at least
2,000 us           -  1,030 us (51.5%)
