Plan accepted.

Slots   494 us in every 2,500 us (19.8% of the processor)
Cycle   50,000 us (20 slots)
Heap    1,566,464 bytes (24,476 chunks)
Needed  24,476 chunks (18,472 live, and 6,004 allocated in two cycles)
Tags    195,808 bytes, which the collector keeps beside it

Task                  Period  Live chunks  Chunks per job  Ends within
torque              4,000 us          116              19     1,094 us
pitch              10,000 us          404              57     4,688 us
vibration          50,000 us        4,434             553    26,134 us
yaw               200,000 us        1,706             108    46,086 us
telemetry       1,000,000 us       11,812           1,501   347,366 us
daily      86,400,000,000 us            0               3   349,460 us

           Window  Must leave            Leaves at least
         4,000 us           -           3,012 us (75.3%)
        10,000 us    8,000 us           8,024 us (80.2%)
        50,000 us           -          40,120 us (80.2%)
       200,000 us           -         160,480 us (80.2%)
     1,000,000 us           -         802,400 us (80.2%)
86,400,000,000 us           -  69,327,360,000 us (80.2%)

Run passed: the heap never ran out, and no deadline was missed.

Workload  heavy
Ran for   500,000,000 us (10,000 whole cycles)
Peak use  1,402,688 bytes (21,917 chunks)
Headroom  163,776 bytes (2,559 chunks), 10.4% of the heap

Task       Jobs done     Slowest job
torque       125,000        1,094 us
pitch         50,000    4,687.980 us
vibration     10,000   26,131.800 us
yaw            2,500   46,082.780 us
telemetry        500  339,014.160 us
daily              1  335,922.520 us

           Window         Least time left  Beginning at
         4,000 us        3,012 us (75.3%)     36,494 us
        10,000 us    8,024.220 us (80.2%)  1,085,494 us
        50,000 us   40,547.460 us (81.0%)  1,340,494 us
       200,000 us  162,190.980 us (81.0%)  1,190,494 us
     1,000,000 us  819,350.820 us (81.9%)  1,090,494 us
86,400,000,000 us     longer than the run             -
