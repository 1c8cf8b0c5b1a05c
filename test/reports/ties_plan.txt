Plan accepted.

Slots   185 us in every 2,333 us (8.0% of the processor)
Cycle   6,999 us (3 slots)
Heap    99,968 bytes (1,562 chunks)
Needed  1,255 chunks (737 live, and 518 allocated in two cycles)
Tags    12,496 bytes, which the collector keeps beside it

Task       Period  Deadline  Live chunks  Chunks per job  Ends within
yaw      8,000 us  2,000 us          152              75       885 us
torque   2,000 us  2,000 us           24              11     1,285 us
logger  20,000 us  6,000 us          561             280     3,370 us

   Window  Must leave    Leaves at least
 2,000 us           -   1,815 us (90.7%)
 6,000 us           -   5,445 us (90.7%)
 8,000 us           -   7,260 us (90.7%)
20,000 us           -  18,335 us (91.6%)
