Run passed: the heap never ran out, and no deadline was missed.

Workload  varied, seed 7
Ran for   2,000,000 us (30 whole cycles)
Peak use  1,180,672 bytes (18,448 chunks)
Headroom  345,408 bytes (5,397 chunks), 22.6% of the heap

Task       Jobs done    Slowest job
torque           500     755.940 us
pitch            199   3,819.270 us
vibration         39  19,018.137 us
yaw               10  17,643.041 us
telemetry          2  90,315.255 us

      Window         Least time left    Beginning at
    4,000 us    3,400.040 us (85.0%)   42,299.960 us
    4,500 us    3,600.080 us (80.0%)   43,799.960 us
   10,000 us    8,500.160 us (85.0%)   42,299.960 us
   50,000 us   42,504.160 us (85.0%)    2,299.960 us
  200,000 us  175,348.560 us (87.6%)  636,299.960 us
  400,000 us  350,724.700 us (87.6%)  438,299.960 us
1,000,000 us  877,501.100 us (87.7%)   40,299.960 us
