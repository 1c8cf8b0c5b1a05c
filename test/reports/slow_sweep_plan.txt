Plan accepted.

Slots   98 us in every 517 us (19.0% of the processor)
Cycle   14,993 us (29 slots)
Heap    266,240 bytes (4,160 chunks)
Needed  4,105 chunks (3,001 live, and 1,104 allocated in two cycles)
Tags    33,280 bytes, which the collector keeps beside it

Task     Period  Live chunks  Chunks per job  Ends within
pitch  2,000 us        3,001              69     1,942 us

  Window  Must leave   Leaves at least
1,000 us      800 us    804 us (80.4%)
2,000 us           -  1,608 us (80.4%)
