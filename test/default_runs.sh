#!/bin/sh
# Default runs that have to be cut short. Each takes seconds, and would otherwise take minutes.
set -eu

# Runs a file with any options, and checks that it soon prints just what's in the file expected.
check_run() {
  timeout 60 "$PROGRAM" run "$@" > out || { echo "run $*: exit code $?"; exit 1; }
  diff expected out
}

{
  echo '{ "chunk_bytes": 64, "collector": { "mark_ns": 400, "sweep_ns": 60, "switch_ns": 5000 },'
  separator='"tasks": ['
  for number in $(seq 0 19); do
    echo "$separator { \"name\": \"loop $number\", \"period_us\": $((1000 + 7 * number)), \"run_us\": 20,"
    echo '"allocates": { "bytes": 0, "arrays": 0 }, "live": { "bytes": 4096, "arrays": 4 } }'
    separator=,
  done
  echo ']}'
} > loops.json

cat > expected <<'END'
Plan accepted.

Slots   363 us in every 15,768,000,000,000 us (0.1% of the processor)
Cycle   31,536,000,000,000 us (2 slots)
Heap    96,000 bytes (1,500 chunks)
Needed  1,500 chunks (1,500 live, and 0 allocated in two cycles)
Tags    12,000 bytes, which the collector keeps beside it

Task       Period  Live chunks  Chunks per job  Ends within
loop 0   1,000 us           75               0       383 us
loop 1   1,007 us           75               0       403 us
loop 2   1,014 us           75               0       423 us
loop 3   1,021 us           75               0       443 us
loop 4   1,028 us           75               0       463 us
loop 5   1,035 us           75               0       483 us
loop 6   1,042 us           75               0       503 us
loop 7   1,049 us           75               0       523 us
loop 8   1,056 us           75               0       543 us
loop 9   1,063 us           75               0       563 us
loop 10  1,070 us           75               0       583 us
loop 11  1,077 us           75               0       603 us
loop 12  1,084 us           75               0       623 us
loop 13  1,091 us           75               0       643 us
loop 14  1,098 us           75               0       663 us
loop 15  1,105 us           75               0       683 us
loop 16  1,112 us           75               0       703 us
loop 17  1,119 us           75               0       723 us
loop 18  1,126 us           75               0       743 us
loop 19  1,133 us           75               0       763 us

  Window  Must leave  Leaves at least
1,000 us           -   637 us (63.7%)
1,007 us           -   644 us (63.9%)
1,014 us           -   651 us (64.2%)
1,021 us           -   658 us (64.4%)
1,028 us           -   665 us (64.6%)
1,035 us           -   672 us (64.9%)
1,042 us           -   679 us (65.1%)
1,049 us           -   686 us (65.3%)
1,056 us           -   693 us (65.6%)
1,063 us           -   700 us (65.8%)
1,070 us           -   707 us (66.0%)
1,077 us           -   714 us (66.2%)
1,084 us           -   721 us (66.5%)
1,091 us           -   728 us (66.7%)
1,098 us           -   735 us (66.9%)
1,105 us           -   742 us (67.1%)
1,112 us           -   749 us (67.3%)
1,119 us           -   756 us (67.5%)
1,126 us           -   763 us (67.7%)
1,133 us           -   770 us (67.9%)

Run too short: nothing failed, but it takes two whole cycles to test the heap.

Workload  heavy
Ran for   532,485,876 us (0 whole cycles)
Peak use  96,000 bytes (1,500 chunks)
Headroom  0 bytes (0 chunks), 0.0% of the heap

Task     Jobs done  Slowest job
loop 0     532,486       383 us
loop 1     528,785       403 us
loop 2     525,134       423 us
loop 3     521,534       443 us
loop 4     517,983       463 us
loop 5     514,480       483 us
loop 6     511,023       503 us
loop 7     507,613       523 us
loop 8     504,248       543 us
loop 9     500,928       563 us
loop 10    497,651       583 us
loop 11    494,416       603 us
loop 12    491,224       623 us
loop 13    488,072       643 us
loop 14    484,960       663 us
loop 15    481,888       683 us
loop 16    478,855       703 us
loop 17    475,859       723 us
loop 18    472,901       743 us
loop 19    469,979       763 us

  Window  Least time left  Beginning at
1,000 us   637 us (63.7%)          0 us
1,007 us   644 us (63.9%)          0 us
1,014 us   651 us (64.2%)          0 us
1,021 us   658 us (64.4%)          0 us
1,028 us   665 us (64.6%)          0 us
1,035 us   672 us (64.9%)          0 us
1,042 us   679 us (65.1%)          0 us
1,049 us   686 us (65.3%)          0 us
1,056 us   693 us (65.6%)          0 us
1,063 us   700 us (65.8%)          0 us
1,070 us   707 us (66.0%)          0 us
1,077 us   714 us (66.2%)          0 us
1,084 us   721 us (66.5%)          0 us
1,091 us   728 us (66.7%)          0 us
1,098 us   735 us (66.9%)          0 us
1,105 us   742 us (67.1%)          0 us
1,112 us   749 us (67.3%)          0 us
1,119 us   756 us (67.5%)          0 us
1,126 us   763 us (67.7%)          0 us
1,133 us   770 us (67.9%)          0 us
END
check_run loops.json
check_run loops.json --for 532485876us

# The turbine, with a task that runs once a day.
daily='{ "name": "daily", "period_us": 86400000000, "run_us": 1000,'
daily="$daily"' "allocates": { "bytes": 100, "arrays": 1 }, "live": { "bytes": 0, "arrays": 0 } },'
sed "s/\"tasks\": \[/& $daily/" "$(dirname "$0")/../examples/turbine.json" > daily.json

cat > expected <<'END'
Plan accepted.

Slots   494 us in every 2,500 us (19.8% of the processor)
Cycle   50,000 us (20 slots)
Heap    1,566,464 bytes (24,476 chunks)
Needed  24,476 chunks (18,472 live, and 6,004 allocated in two cycles)
Tags    195,808 bytes, which the collector keeps beside it

Task                  Period  Live chunks  Chunks per job  Ends within
torque              4,000 us          116              19     1,094 us
pitch              10,000 us          404              57     4,688 us
vibration          50,000 us        4,434             553    26,134 us
yaw               200,000 us        1,706             108    46,086 us
telemetry       1,000,000 us       11,812           1,501   347,366 us
daily      86,400,000,000 us            0               3   349,460 us

           Window  Must leave            Leaves at least
         4,000 us           -           3,012 us (75.3%)
        10,000 us    8,000 us           8,024 us (80.2%)
        50,000 us           -          40,120 us (80.2%)
       200,000 us           -         160,480 us (80.2%)
     1,000,000 us           -         802,400 us (80.2%)
86,400,000,000 us           -  69,327,360,000 us (80.2%)

Run passed: the heap never ran out, and no deadline was missed.

Workload  heavy
Ran for   500,000,000 us (10,000 whole cycles)
Peak use  1,402,688 bytes (21,917 chunks)
Headroom  163,776 bytes (2,559 chunks), 10.4% of the heap

Task       Jobs done     Slowest job
torque       125,000        1,094 us
pitch         50,000    4,687.980 us
vibration     10,000   26,131.800 us
yaw            2,500   46,082.780 us
telemetry        500  339,014.160 us
daily              1  335,922.520 us

           Window         Least time left  Beginning at
         4,000 us        3,012 us (75.3%)     36,494 us
        10,000 us    8,024.220 us (80.2%)  1,085,494 us
        50,000 us   40,547.460 us (81.0%)  1,340,494 us
       200,000 us  162,190.980 us (81.0%)  1,190,494 us
     1,000,000 us  819,350.820 us (81.9%)  1,090,494 us
86,400,000,000 us     longer than the run             -
END
check_run daily.json
check_run daily.json --for 500s
