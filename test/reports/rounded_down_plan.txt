Plan accepted.

Slots   487 us in every 35,000 us (1.4% of the processor)
Cycle   875,000 us (25 slots)
Heap    3,997,696 bytes (62,464 chunks)
Needed  62,336 chunks (18,472 live, and 43,864 allocated in two cycles)
Tags    499,712 bytes, which the collector keeps beside it

Task             Period  Live chunks  Chunks per job  Ends within
torque         4,000 us          116              19     1,087 us
pitch         10,000 us          404              57     3,587 us
vibration     50,000 us        4,434             553    17,487 us
yaw          200,000 us        1,706             108    29,787 us
telemetry  1,000,000 us       11,812           1,501   178,922 us

      Window  Must leave     Leaves at least
    4,000 us           -    3,513 us (87.8%)
   10,000 us    8,000 us    9,513 us (95.1%)
   50,000 us           -   49,026 us (98.0%)
  200,000 us           -  197,078 us (98.5%)
1,000,000 us           -  985,877 us (98.5%)
