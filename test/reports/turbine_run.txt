Run passed: the heap never ran out, and no deadline was missed.

Workload  heavy
Ran for   100,000 us (2 whole cycles)
Peak use  1,308,352 bytes (20,443 chunks)
Headroom  257,728 bytes (4,027 chunks), 16.4% of the heap

Task       Jobs done    Slowest job
torque            25       1,094 us
pitch             10   4,687.600 us
vibration          2  26,131.800 us
yaw                1      45,551 us
telemetry          0              -

      Window       Least time left  Beginning at
    4,000 us      3,012 us (75.3%)     36,494 us
   10,000 us  8,024.240 us (80.2%)     30,494 us
   50,000 us     41,149 us (82.2%)          0 us
  200,000 us   longer than the run             -
1,000,000 us   longer than the run             -
