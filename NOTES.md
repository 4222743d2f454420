# Notes

## Open questions about the spec
None.

## Rules that must always hold
1. No slot is ever held by two owners at once, where an owner is a caller or a thread's cache.
2. A cluster is counted as wholly free only when every slot in it is free.
3. Freeing a slot that isn't allocated, or is another caller's, is refused and changes nothing.
4. Allocated, cached and free slots always add up to the device's size.
5. A freed slot goes back to its own cluster, wherever that cluster is.
6. Nobody is told that the device is full while a slot is unallocated, even in another thread's
   cache.
7. Each stripe and each cache has a lock of its own, and handing out a cached slot takes only that
   cache's.
8. No batch is larger than a worker's share, and a `--batch` that's given is used or refused, never
   changed.
9. A timed wait includes all the time that another thread kept the worker from that lock.

## Other rules
- A free names its caller, so that a second free can't take a slot from whoever has got it since.
  Any thread may make the free on the caller's behalf.
- Free clusters are "short" when a thread that has used up a wholly free cluster finds no other. All
  threads then give theirs back. From then on they draw partly used clusters, and give those back
  whenever the pool has nothing left to lend. The thread that's short makes the move for the others,
  so an idle thread holds nobody up.
- No speed is promised on a crowded or finely striped device, since a recall takes every lock and a
  search may look at every stripe.
- A slot number outside the device is refused like any other that isn't allocated.
- If the cluster size doesn't divide the device, the last cluster is short.
- A cached cluster isn't counted as wholly free, even if all its slots have been freed.
- An allocation makes no recall if every cluster is already in the pool and full, so the report can
  show far fewer recalls than refusals.
- Workers keep their slots and their caches when they finish, and the report describes that moment.
- A worker allocates a batch of any size up to the largest, or frees one of its batches at random.
  It leans toward whichever brings it nearer to its share, which isn't rounded for this.
- An allocation that finds the device full counts as an operation, and ends its batch. After one
  freed batch in 16, a worker frees a slot a second time, which doesn't count as one.
- An allocation that its cache can't serve takes that cache's lock a second time, to see which
  cluster to give back, and that's an own cache lock too.
- Each worker samples its own locks and its shared ones separately, so a short run may time none.
- With one worker, the seed decides everything but the timings. With more, runs differ.
- A ratio with nothing to divide by is shown as `-`.
