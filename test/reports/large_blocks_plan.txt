Plan accepted.

Slots   494 us in every 10,714 us (4.7% of the processor)
Cycle   224,994 us (21 slots)
Heap    2,097,152 bytes (32,768 chunks)
Needed  32,224 chunks (18,472 live, and 13,752 allocated in two cycles)
Tags    262,144 bytes, which the collector keeps beside it

Task             Period  Live chunks  Chunks per job  Ends within
torque         4,000 us          116              19     1,094 us
pitch         10,000 us          404              57     3,594 us
vibration     50,000 us        4,434             553    17,988 us
yaw          200,000 us        1,706             108    34,376 us
telemetry  1,000,000 us       11,812           1,501   189,192 us

      Window  Must leave     Leaves at least
    4,000 us           -    3,506 us (87.6%)
   10,000 us    8,000 us    9,506 us (95.0%)
   50,000 us           -   47,530 us (95.0%)
  200,000 us           -  190,614 us (95.3%)
1,000,000 us           -  953,564 us (95.3%)
