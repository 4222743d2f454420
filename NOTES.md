# Notes

## Open questions about the spec
- **Who may free a slot?** The spec only refuses a slot that isn't allocated. That would let a
  caller free a slot a second time after someone else has got it, and the slot would then be handed
  to a third. So each slot records its caller, and a free for any other caller is refused too. Any
  thread may make the free on the caller's behalf.
- **How private is a thread's cache?** A slot can be freed from any thread, goes back to its
  cluster, and is refused at once if it isn't allocated, so other threads have to be able to reach
  a cached cluster. Each cache therefore has a lock of its own. Handing out a slot takes only that
  lock, and never one of the pool's.
- **When are free clusters "short"?** The spec gives no threshold. All threads give theirs back
  when one that has used up a wholly free cluster finds no other. From then on they draw partly used
  clusters, and give those back whenever the pool has nothing left to lend. The thread that's short
  makes the move for the others, so an idle thread holds nobody up.

## Rules that must always hold
1. No slot is ever held by two owners at once, where an owner is a caller or a thread's cache.
2. A cluster is counted as wholly free only when every slot in it is free.
3. Freeing a slot that isn't allocated, or is another caller's, is refused and changes nothing.
4. Allocated, cached and free slots always add up to the device's size.
5. A freed slot goes back to its own cluster, wherever that cluster is.
6. Nobody is told that the device is full while a slot is unallocated, even in another thread's
   cache.

## Other rules
- A slot number outside the device is refused like any other that isn't allocated.
- If the cluster size doesn't divide the device, the last cluster is short.
- A cached cluster isn't counted as wholly free, even if all its slots have been freed.
- An allocation makes no recall if every cluster is already in the pool and full, so the report can
  show far fewer recalls than refusals.
- Workers keep their slots and their caches when they finish, and the report describes that moment.
- A worker allocates a batch of 1 to `--batch` slots, or frees one of its batches at random. It
  leans toward whichever brings it nearer to its equal share of `--fill`.
- An allocation that finds the device full counts as an operation, and ends its batch. After one
  freed batch in 16, a worker frees a slot a second time, which doesn't count as one.
- With one worker, the seed decides everything but the timings. With more, runs differ.
- A ratio with nothing to divide by is shown as `-`.
