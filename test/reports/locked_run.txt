Plan refused: pitch may miss its deadline.

Slots   100 us in every 1,000 us (10.0% of the processor)
Cycle   1,000 us (1 slot)
Heap    7,616 bytes (119 chunks)
Needed  119 chunks (65 live, and 54 allocated in two cycles)
Tags    952 bytes, which the collector keeps beside it

Task       Period   Deadline  Live chunks  Chunks per job  Ends within
pitch    2,000 us   1,100 us           24               7  may be late
logger  10,000 us  10,000 us           41              20     6,700 us

   Window  Must leave   Leaves at least
 1,100 us           -    900 us (81.8%)
 2,000 us           -  1,800 us (90.0%)
10,000 us           -  9,000 us (90.0%)

Run failed: pitch missed its deadline.

Workload  heavy
Ran for   1,100 us (2 whole cycles)
Peak use  4,032 bytes (63 chunks)
Headroom  3,584 bytes (56 chunks), 47.0% of the heap

Task    Jobs done  Slowest job
pitch           0            -
logger          0            -

   Window       Least time left  Beginning at
 1,100 us  1,020.520 us (92.7%)          0 us
 2,000 us   longer than the run             -
10,000 us   longer than the run             -
