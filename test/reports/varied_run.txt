Run passed: the heap never ran out, and no deadline was missed.

Workload  varied, seed 7
Ran for   100,000 us (2 whole cycles)
Peak use  1,133,504 bytes (17,711 chunks)
Headroom  432,576 bytes (6,759 chunks), 27.6% of the heap

Task       Jobs done    Slowest job
torque            25       1,094 us
pitch              9   3,823.118 us
vibration          1  16,445.606 us
yaw                1  14,131.955 us
telemetry          0              -

      Window        Least time left   Beginning at
    4,000 us       3,012 us (75.3%)      33,994 us
   10,000 us   8,024.220 us (80.2%)      77,994 us
   50,000 us  41,802.380 us (83.6%)  32,993.980 us
  200,000 us    longer than the run              -
1,000,000 us    longer than the run              -
