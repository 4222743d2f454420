# Notes

## Open questions about the spec
- **Is a tighter limit on a replay's memory worth slower replays?** Each process has a table of its
  own, which is quick, but a contrived order of events can strand the memory between them, so
  README.md's figure for any order is some twenty times the typical one. Keeping all pages in blocks
  of one size would close that gap. The designs that were tried made some replays up to twice as
  slow, so speed was kept, as the ticket about memory asked.

## Rules that must always hold
1. No slot is ever held by two owners at once, where an owner is a caller or a thread's cache.
2. A cluster is counted as wholly free only when every slot in it is free.
3. Freeing a slot that isn't allocated, or is another caller's, is refused and changes nothing.
4. Allocated, cached and free slots always add up to the device's size.
5. A freed slot goes back to its own cluster, wherever that cluster is.
6. Nobody is told that the device is full while a slot is unallocated, even in another thread's
   cache or a reserved cluster.
7. Each stripe and each cache has a lock of its own, and handing out a cached slot takes only that
   cache's.
8. No batch is larger than a worker's share, and a `--batch` that's given is used or refused, never
   changed.
9. A timed wait includes all the time that another thread kept the worker from that lock.
10. A huge page gets every slot of one full-sized cluster, or nothing changes, even among racing
    threads. Likewise its slots are all freed together, or nothing changes.
11. A huge page is never told "no whole cluster" while a full-sized cluster has no slot allocated,
    even in another worker's cache.
12. The same trace and options always print the same bytes.
13. A replay's memory follows the device and the pages that are out, not the trace's length, and an
    event doesn't get slower with other processes' pages.
14. A huge page never takes another cluster, and is never refused, while a reserved one is wholly
    free.
15. An ordinary page only gets a slot of a reserved cluster when every other slot is allocated.
16. With no `--reserve`, or with 0, the reserve has no part in any answer or report.
17. A CR never becomes part of a page's name, or hides an event.

## Other rules
- A free names its caller, so that a second free can't take a slot from whoever has got it since.
  Any thread may make the free on the caller's behalf.
- Free clusters are "short" when a thread that has used up a wholly free cluster finds no other. All
  threads then give theirs back. From then on they draw partly used clusters, and give those back
  whenever the pool has nothing left to lend. The thread that's short makes the move for the others,
  so an idle thread holds nobody up.
- No speed is promised on a crowded or finely striped device, since a recall takes every lock and a
  search may look at every stripe.
- A slot number outside the device is refused like any other that isn't allocated.
- If the cluster size doesn't divide the device, the last cluster is short.
- A cached cluster isn't counted as wholly free, even if all its slots have been freed.
- An allocation makes no recall if every cluster is already in the pool and full, so the report can
  show far fewer recalls than refusals.
- Workers keep their slots and their caches when they finish, and the report describes that moment.
- A worker allocates a batch of any size up to the largest, or frees one of its batches at random.
  It leans toward whichever brings it nearer to its share, which isn't rounded for this.
- An allocation that finds the device full counts as an operation, and ends its batch. After one
  freed batch in 16, a worker frees a slot a second time, which doesn't count as one.
- An allocation that its cache can't serve takes that cache's lock a second time, to see which
  cluster to give back, and that's an own cache lock too.
- Each worker samples its own locks and its shared ones separately, so a short run may time none.
- In a random load with one worker, the seed decides everything but the timings. With more, runs
  differ.
- A ratio with nothing to divide by is shown as `-`.
- If the cluster that a worker would draw next is the short one, a huge page takes the one that it
  would draw after that, and the short one keeps its turn.
- A huge page counts one shared lock for each stripe that it tries, and one more if it goes on to
  the caches, which takes every lock.
- With a reserve, a huge page tries the stripes one at a time just for a reserved cluster. If
  there's none, it takes every lock to look further, which counts as one more.
- An ordinary page that has to use the reserve takes a partly used cluster ahead of a wholly free
  one, from the lowest-numbered stripe that has one. The cluster goes straight back to the pool, so
  each such page counts as a recall and a draw.
- A cluster hands out the slot that was freed last, so one that held a huge page is reused from its
  highest slot down.
- A huge page and an ordinary one share their process's names, which are compared byte by byte and
  needn't be UTF-8.
- A trace's numbers are decimal digits with no sign, and may have leading zeros. A comment can't
  follow an event on its line. A byte-order mark at the trace's start is skipped.
- A page that's refused isn't out, and `freed 0` isn't a refusal.
- Answers are written before the program waits for more of the trace, and so before the audit. If
  they can't be written, it stops and exits with 3. A trace that stops at a bad line isn't audited.
