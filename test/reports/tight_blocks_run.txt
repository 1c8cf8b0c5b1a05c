Plan accepted.

Slots   95 us in every 500 us (19.0% of the processor)
Cycle   7,000 us (14 slots)
Heap    229,376 bytes (3,584 chunks)
Needed  3,553 chunks (3,001 live, and 552 allocated in two cycles)
Tags    28,672 bytes, which the collector keeps beside it

Task     Period  Live chunks  Chunks per job  Ends within
pitch  2,000 us        3,001              69     1,930 us

  Window  Must leave   Leaves at least
1,000 us      800 us    810 us (81.0%)
2,000 us           -  1,620 us (81.0%)

Run passed: the heap never ran out, and no deadline was missed.

Workload  heavy
Ran for   40,000 us (5 whole cycles)
Peak use  227,392 bytes (3,553 chunks)
Headroom  1,984 bytes (31 chunks), 0.8% of the heap

Task   Jobs done  Slowest job
pitch         20     1,930 us

  Window   Least time left  Beginning at
1,000 us    810 us (81.0%)          0 us
2,000 us  1,620 us (81.0%)          0 us
