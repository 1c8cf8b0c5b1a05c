Plan accepted.

Slots   100 us in every 500 us (20.0% of the processor)
Cycle   2,500 us (5 slots)
Heap    279,808 bytes (4,372 chunks)
Needed  4,372 chunks (0 live, and 4,372 allocated in two cycles)
Tags    34,976 bytes, which the collector keeps beside it

Task        Period  Live chunks  Chunks per job  Ends within
spectrum  2,000 us            0           1,093     1,500 us

  Window  Must leave   Leaves at least
2,000 us           -  1,600 us (80.0%)

Run passed: the heap never ran out, and no deadline was missed.

Workload  heavy
Ran for   5,000 us (2 whole cycles)
Peak use  139,904 bytes (2,186 chunks)
Headroom  139,904 bytes (2,186 chunks), 50.0% of the heap

Task      Jobs done   Slowest job
spectrum          2  1,399.600 us

  Window       Least time left  Beginning at
2,000 us  1,600.800 us (80.0%)  2,099.800 us
