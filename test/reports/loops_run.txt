Plan accepted.

Slots   363 us in every 15,768,000,000,000 us (0.1% of the processor)
Cycle   31,536,000,000,000 us (2 slots)
Heap    96,000 bytes (1,500 chunks)
Needed  1,500 chunks (1,500 live, and 0 allocated in two cycles)
Tags    12,000 bytes, which the collector keeps beside it

Task       Period  Live chunks  Chunks per job  Ends within
loop 0   1,000 us           75               0       383 us
loop 1   1,007 us           75               0       403 us
loop 2   1,014 us           75               0       423 us
loop 3   1,021 us           75               0       443 us
loop 4   1,028 us           75               0       463 us
loop 5   1,035 us           75               0       483 us
loop 6   1,042 us           75               0       503 us
loop 7   1,049 us           75               0       523 us
loop 8   1,056 us           75               0       543 us
loop 9   1,063 us           75               0       563 us
loop 10  1,070 us           75               0       583 us
loop 11  1,077 us           75               0       603 us
loop 12  1,084 us           75               0       623 us
loop 13  1,091 us           75               0       643 us
loop 14  1,098 us           75               0       663 us
loop 15  1,105 us           75               0       683 us
loop 16  1,112 us           75               0       703 us
loop 17  1,119 us           75               0       723 us
loop 18  1,126 us           75               0       743 us
loop 19  1,133 us           75               0       763 us

  Window  Must leave  Leaves at least
1,000 us           -   637 us (63.7%)
1,007 us           -   644 us (63.9%)
1,014 us           -   651 us (64.2%)
1,021 us           -   658 us (64.4%)
1,028 us           -   665 us (64.6%)
1,035 us           -   672 us (64.9%)
1,042 us           -   679 us (65.1%)
1,049 us           -   686 us (65.3%)
1,056 us           -   693 us (65.6%)
1,063 us           -   700 us (65.8%)
1,070 us           -   707 us (66.0%)
1,077 us           -   714 us (66.2%)
1,084 us           -   721 us (66.5%)
1,091 us           -   728 us (66.7%)
1,098 us           -   735 us (66.9%)
1,105 us           -   742 us (67.1%)
1,112 us           -   749 us (67.3%)
1,119 us           -   756 us (67.5%)
1,126 us           -   763 us (67.7%)
1,133 us           -   770 us (67.9%)

Run too short: nothing failed, but it takes two whole cycles to test the heap.

Workload  heavy
Ran for   532,485,876 us (0 whole cycles)
Peak use  96,000 bytes (1,500 chunks)
Headroom  0 bytes (0 chunks), 0.0% of the heap

Task     Jobs done  Slowest job
loop 0     532,486       383 us
loop 1     528,785       403 us
loop 2     525,134       423 us
loop 3     521,534       443 us
loop 4     517,983       463 us
loop 5     514,480       483 us
loop 6     511,023       503 us
loop 7     507,613       523 us
loop 8     504,248       543 us
loop 9     500,928       563 us
loop 10    497,651       583 us
loop 11    494,416       603 us
loop 12    491,224       623 us
loop 13    488,072       643 us
loop 14    484,960       663 us
loop 15    481,888       683 us
loop 16    478,855       703 us
loop 17    475,859       723 us
loop 18    472,901       743 us
loop 19    469,979       763 us

  Window  Least time left  Beginning at
1,000 us   637 us (63.7%)          0 us
1,007 us   644 us (63.9%)          0 us
1,014 us   651 us (64.2%)          0 us
1,021 us   658 us (64.4%)          0 us
1,028 us   665 us (64.6%)          0 us
1,035 us   672 us (64.9%)          0 us
1,042 us   679 us (65.1%)          0 us
1,049 us   686 us (65.3%)          0 us
1,056 us   693 us (65.6%)          0 us
1,063 us   700 us (65.8%)          0 us
1,070 us   707 us (66.0%)          0 us
1,077 us   714 us (66.2%)          0 us
1,084 us   721 us (66.5%)          0 us
1,091 us   728 us (66.7%)          0 us
1,098 us   735 us (66.9%)          0 us
1,105 us   742 us (67.1%)          0 us
1,112 us   749 us (67.3%)          0 us
1,119 us   756 us (67.5%)          0 us
1,126 us   763 us (67.7%)          0 us
1,133 us   770 us (67.9%)          0 us
