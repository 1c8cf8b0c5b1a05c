Plan accepted.

Slots   95 us in every 500 us (19.0% of the processor)
Cycle   7,000 us (14 slots)
Heap    227,392 bytes (3,553 chunks)
Needed  3,553 chunks (3,001 live, and 552 allocated in two cycles)
Tags    28,424 bytes, which the collector keeps beside it

Task     Period  Live chunks  Chunks per job  Ends within
pitch  2,000 us        3,001              69     1,930 us

  Window  Must leave   Leaves at least
1,000 us      800 us    810 us (81.0%)
2,000 us           -  1,620 us (81.0%)

Run too short: nothing failed, but it takes two whole cycles to test the heap.

Workload  heavy
Ran for   12,000 us (1 whole cycle)
Peak use  218,560 bytes (3,415 chunks)
Headroom  8,832 bytes (138 chunks), 3.8% of the heap

Task   Jobs done  Slowest job
pitch          6     1,930 us

  Window   Least time left  Beginning at
1,000 us    810 us (81.0%)          0 us
2,000 us  1,620 us (81.0%)          0 us
