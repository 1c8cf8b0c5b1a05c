Plan accepted.

Slots   100 us in every 1,000 us (10.0% of the processor)
Cycle   1,000 us (1 slot)
Heap    8,320 bytes (130 chunks)
Needed  130 chunks (72 live, and 58 allocated in two cycles)
Tags    1,040 bytes, which the collector keeps beside it

Task       Period   Deadline  Live chunks  Chunks per job  Ends within
brake    5,000 us   5,000 us            7               2       600 us
pitch    2,000 us   1,500 us           24               7     1,400 us
logger  10,000 us  10,000 us           41              20     7,000 us

   Window  Must leave   Leaves at least
 1,500 us           -  1,300 us (86.6%)
 2,000 us           -  1,800 us (90.0%)
 5,000 us           -  4,500 us (90.0%)
10,000 us           -  9,000 us (90.0%)
