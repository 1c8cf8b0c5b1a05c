Plan accepted.

Slots   494 us in every 2,500 us (19.8% of the processor)
Cycle   50,000 us (20 slots)
Heap    1,572,864 bytes (24,576 chunks)
Needed  24,470 chunks (18,472 live, and 5,998 allocated in two cycles)
Tags    196,608 bytes, which the collector keeps beside it

Task             Period  Live chunks  Chunks per job  Ends within
torque         4,000 us          116              19     1,094 us
pitch         10,000 us          404              57     4,688 us
vibration     50,000 us        4,434             553    26,134 us
yaw          200,000 us        1,706             108    46,086 us
telemetry  1,000,000 us       11,812           1,501   347,366 us

      Window  Must leave     Leaves at least
    4,000 us           -    3,012 us (75.3%)
   10,000 us    8,000 us    8,024 us (80.2%)
   50,000 us           -   40,120 us (80.2%)
  200,000 us           -  160,480 us (80.2%)
1,000,000 us           -  802,400 us (80.2%)
