Plan refused: torque may miss its deadline.
Plan refused: pitch may miss its deadline.

Slots   5,000 us in every 10,000 us (50.0% of the processor)
Cycle   10,000 us (1 slot)
Heap    682,688 bytes (10,667 chunks)
Needed  10,667 chunks (10,667 live, and 0 allocated in two cycles)
Tags    85,336 bytes, which the collector keeps beside it

Task      Period  Live chunks  Chunks per job  Ends within
torque  1,000 us            0               0  may be late
pitch   1,500 us       10,667               0  may be late

  Window  Must leave  Leaves at least
1,000 us           -      0 us (0.0%)
1,500 us           -      0 us (0.0%)

Run failed: torque missed its deadline.

Workload  heavy
Ran for   1,000 us (0 whole cycles)
Peak use  682,688 bytes (10,667 chunks)
Headroom  0 bytes (0 chunks), 0.0% of the heap

Task    Jobs done  Slowest job
torque          0            -
pitch           0            -

  Window      Least time left  Beginning at
1,000 us          0 us (0.0%)          0 us
1,500 us  longer than the run             -
