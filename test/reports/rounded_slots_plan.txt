Plan accepted.

Slots   200 us in every 2,000 us (10.0% of the processor)
Cycle   104,000 us (52 slots)
Heap    1,753,088 bytes (27,392 chunks)
Needed  27,377 chunks (18,472 live, and 8,905 allocated in two cycles)
Tags    219,136 bytes, which the collector keeps beside it

Task             Period  Live chunks  Chunks per job  Ends within
torque         4,000 us          116              19       800 us
pitch         10,000 us          404              57     3,500 us
vibration     50,000 us        4,434             553    19,000 us
yaw          200,000 us        1,706             108    36,000 us
telemetry  1,000,000 us       11,812           1,501   245,300 us

      Window  Must leave     Leaves at least
    4,000 us           -    3,600 us (90.0%)
   10,000 us    8,000 us    9,000 us (90.0%)
   50,000 us           -   45,000 us (90.0%)
  200,000 us           -  180,000 us (90.0%)
1,000,000 us           -  900,000 us (90.0%)
