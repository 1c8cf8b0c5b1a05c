Plan refused: the heap doesn't cover the live data and two cycles of allocation.

Slots   100 us in every 2,000 us (5.0% of the processor)
Cycle   10,000 us (5 slots)
Heap    99,968 bytes (1,562 chunks)
Needed  12,041 chunks (18 live, and 12,023 allocated in two cycles)
Tags    12,496 bytes, which the collector keeps beside it

Task        Period  Live chunks  Chunks per job  Ends within
spectrum  2,000 us           18           1,093     1,100 us

  Window  Must leave   Leaves at least
2,000 us           -  1,900 us (95.0%)

Run failed: the heap had no room for an array of spectrum.

Workload  heavy
Ran for   2,000 us (1 whole cycle)
Peak use  71,104 bytes (1,111 chunks)
Headroom  28,864 bytes (451 chunks), 28.8% of the heap

Task      Jobs done   Slowest job
spectrum          1  1,021.210 us

  Window       Least time left  Beginning at
2,000 us  1,978.790 us (98.9%)          0 us
