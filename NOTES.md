# Notes

## Rules that must always hold
1. No slot is ever held by two owners at once, where an owner is a caller or a thread's cache.
2. Allocated, cached and free slots always add up to the device's size.
3. A cluster is counted as wholly free only when every slot in it is free, so a cached one never is.
4. A freed slot goes back to its own cluster, wherever that cluster is. Freeing a slot that isn't
   allocated, is another caller's or is outside the device is refused and changes nothing.
5. An ordinary page is never refused while a slot is unallocated, even in another thread's cache or
   a reserved cluster. It only gets a reserved slot when every other slot is allocated.
6. A huge page gets every slot of one full-sized cluster, or nothing changes, even among racing
   threads. Likewise its slots are all freed together, or nothing changes.
7. A huge page is never refused while a full-sized cluster has no slot allocated, even in another
   worker's cache. It never takes an unreserved cluster while a reserved one is wholly free.
8. Each stripe and each cache has a lock of its own, and handing out a cached slot takes only that
   cache's.
9. A timed wait includes all the time that another thread kept the worker from that lock.
10. No batch is larger than a worker's share, and a `--batch` that's given is used or refused, never
    changed.
11. The same trace and options always print the same bytes.
12. A replay's memory follows the device and the pages that are out, not the trace's length, and an
    event doesn't get slower with other processes' pages.
13. A CR never becomes part of a page's name, or hides an event.

## Other rules

### Slots and clusters
- A free names its caller, so that a second free can't take a slot from whoever has got it since.
  Any thread may make the free on the caller's behalf.
- A cluster hands out the slot that was freed last, so one that held a huge page is reused from its
  highest slot down.
- Free clusters have run short when a thread that has used up a wholly free cluster finds no other.
  All threads then give theirs back. From then on they draw partly used clusters, and give those
  back whenever the pool has nothing left to lend. The thread that's short makes the move for the
  others, so an idle thread holds nobody up.
- An allocation makes no recall if every cluster is already in the pool and full, so the report can
  show far fewer recalls than refusals.
- No speed is promised on a crowded or finely striped device, since a recall takes every lock and a
  search may look at every stripe.
- When a huge page passes over the short cluster, that cluster keeps its turn to be drawn.
- An ordinary page that has to use the reserve takes a partly used cluster ahead of a wholly free
  one, from the lowest-numbered stripe that has one. That counts as a draw, as well as a recall.

### The random load
- A worker allocates a batch of any size up to the largest, or frees one of its batches at random.
  It leans toward whichever brings it nearer to its share, which isn't rounded for this.
- An allocation that finds the device full counts as an operation, and ends its batch. After one
  freed batch in 16, a worker frees a slot a second time, which doesn't count as one.
- With one worker, the seed decides everything but the timings. With more, runs differ.

### Traces
- A trace's numbers are decimal digits with no sign, and may have leading zeros. A comment can't
  follow an event on its line. A byte-order mark at the trace's start is skipped.
- A huge page and an ordinary one share their process's names, which are compared byte by byte and
  needn't be UTF-8.
- A page that's refused isn't out, and `freed 0` isn't a refusal.
- Answers are written before the program waits for more of the trace, and so before the audit. A
  replay stops as soon as they can't be written. A trace that stops at a bad line isn't audited.

### The report
- Workers keep their slots and their caches when they finish, and the report describes that moment.
- An allocation that its cache can't serve takes that cache's lock a second time, to see which
  cluster to give back, and that's an own cache lock too.
- A huge page counts one shared lock for each stripe that it tries, and one more if it goes on to
  take every lock. With a reserve, it tries the stripes one at a time just for a reserved cluster.
- Each worker samples its own locks and its shared ones separately, so a short run may time none.
- A ratio with nothing to divide by is shown as `-`.
