Run passed: the heap never ran out, and no deadline was missed.

Workload  steady
Ran for   20,000 us (20 whole cycles)
Peak use  4,480 bytes (70 chunks)
Headroom  3,840 bytes (60 chunks), 46.1% of the heap

Task    Jobs done   Slowest job
brake           4    191.200 us
pitch          10    691.200 us
logger          2  6,569.600 us

   Window       Least time left  Beginning at
 1,500 us  1,419.600 us (94.6%)          0 us
 2,000 us  1,919.600 us (95.9%)          0 us
 5,000 us  4,805.200 us (96.1%)          0 us
10,000 us  9,618.800 us (96.1%)          0 us
