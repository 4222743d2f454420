# swapsim

A swap-space manager for a simulated machine, in which each worker thread hands out slots from a
cluster of its own.
