Plan accepted.

Slots   300 us in every 2,000 us (15.0% of the processor)
Cycle   66,000 us (33 slots)
Heap    1,526,080 bytes (23,845 chunks)
Needed  23,845 chunks (18,472 live, and 5,373 allocated in two cycles)
Tags    190,760 bytes, which the collector keeps beside it

Task             Period    Deadline  Live chunks  Chunks per job  Ends within
torque         4,000 us    4,000 us          116              19     1,200 us
pitch         10,000 us    4,500 us          404              57     4,100 us
vibration     50,000 us   50,000 us        4,434             553    24,000 us
yaw          200,000 us  200,000 us        1,706             108    39,300 us
telemetry  1,000,000 us  400,000 us       11,812           1,501   289,800 us

      Window  Must leave     Leaves at least
    4,000 us           -    3,400 us (85.0%)
    4,500 us           -    3,600 us (80.0%)
   10,000 us    8,000 us    8,500 us (85.0%)
   50,000 us           -   42,500 us (85.0%)
  200,000 us           -  170,000 us (85.0%)
  400,000 us           -  340,000 us (85.0%)
1,000,000 us           -  850,000 us (85.0%)
