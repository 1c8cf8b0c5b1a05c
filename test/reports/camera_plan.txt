Plan accepted.

Slots   9,999 us in every 50,000 us (20.0% of the processor)
Cycle   650,000 us (13 slots)
Heap    16,196,160 bytes (253,065 chunks)
Needed  253,065 chunks (16,871 live, and 236,194 allocated in two cycles)
Tags    2,024,520 bytes, which the collector keeps beside it

Task        Period  Live chunks  Chunks per job  Ends within
camera  100,000 us       16,871          16,871    99,998 us

    Window  Must leave    Leaves at least
100,000 us           -  80,002 us (80.0%)
