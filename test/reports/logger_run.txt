Run failed: the heap had no room for an array of logger.

Workload  steady
Ran for   9,011.800 us (1 whole cycle)
Peak use  704 bytes (11 chunks)
Headroom  576 bytes (9 chunks), 45.0% of the heap

Task    Jobs done  Slowest job
logger          0            -

      Window       Least time left  Beginning at
    5,000 us  4,988.200 us (99.7%)          0 us
1,000,000 us   longer than the run             -
