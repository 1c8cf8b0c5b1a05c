Run passed: the heap never ran out, and no deadline was missed.

Workload  heavy
Ran for   20,000 us (20 whole cycles)
Peak use  6,336 bytes (99 chunks)
Headroom  1,984 bytes (31 chunks), 23.8% of the heap

Task    Jobs done   Slowest job
brake           4    256.400 us
pitch          10  1,216.400 us
logger          2  6,158.800 us

   Window       Least time left   Beginning at
 1,500 us  1,395.200 us (93.0%)  10,552.400 us
 2,000 us  1,895.200 us (94.7%)  10,052.400 us
 5,000 us      4,738 us (94.7%)  10,052.400 us
10,000 us      9,508 us (95.0%)   6,052.400 us
