# swapsim

A swap-space manager for a simulated machine, and a load generator for it. Each worker thread takes
a whole free cluster and hands out slots from its own cache. When free clusters run short, the
workers give back their partly used ones. The program runs a random load on real threads, audits
the device, and reports contention, fragmentation and the slots lost to partial clusters.

## Running it

    stet build                             # writes tmp/main
    tmp/main                               # 4 workers keep 262,144 slots about 90% full
    tmp/main --fill 20                     # with room to spare, only whole clusters are drawn
    tmp/main --fill 120                    # the device runs out, so clusters keep being recalled
    tmp/main --stripes 1                   # one lock over the whole pool
    tmp/main --stripes 1 --cluster-size 1  # and nothing to cache, so everything takes that lock
    tmp/main --help

It exits with 1 if it sees a rule broken, 2 for a bad option and 3 if the report can't be written.
It needs about 25 bytes of memory a slot, and more if clusters are tiny. A full device is slow, and
very slow with far more workers than cores, since it takes every lock to be sure that it's full.

## Reading the report

- **Contention.** A shared lock is a stripe's or another worker's, and locks that are taken
  together count as one. One in 17 is timed, from asking for it to holding it, which includes some
  tens of nanoseconds even if it's free. A worker's waits for just its own cache aren't measured.
- **Slots.** An unallocated slot is *cached* if its cluster is in a worker's cache, and *free* if
  it's in the pool.
- **Fragmentation.** A free slot is *scattered* if its cluster is partly used. A *run* is a stretch
  of adjacent slots that are cached or free.
- **Slots lost to partial clusters** are the cached and the scattered ones. They can still be
  allocated, but not as part of a whole cluster.

## How it works

The pool is split into *stripes*, and each stripe and each cache has its own lock
(src/shards.stet). A cluster records who holds each of its slots (src/cluster.stet). It's either in
its home stripe (src/stripe.stet) or in one cache, and moves in one step under both locks
(src/swap.stet). A free looks in the worker's own cache, then asks the stripe, and follows the
cluster to another cache if it's lent. src/load.stet is the load generator.

## What's proved, and what isn't

**Proved,** for one cluster or one stripe at a time:
- A cluster hands out only a slot that nobody holds, changes no other slot's holder, and refuses
  only when it's full.
- A cluster frees a slot exactly when that caller holds it. Any other free is refused and changes
  nothing, in the cluster or in its stripe.
- A stripe counts a cluster as wholly free exactly when it has the cluster and nobody holds any of
  its slots. It keeps no copy of one that it lends, and takes one back unchanged.

It's also proved that a snapshot's allocated, cached and free slots add up to the size of its
clusters, and that if it passes the audit, those don't overlap and add up to the device's size.

**Only tested:** everything that involves the caches or more than one lock. That covers finding a
slot's cluster, moving clusters, single ownership and the slot total across the whole device, and
that "full" is only said of a full device. Simulated threads run in many orders. Their answers have
to match some sequential order of a plain model, and ownership and the total are checked at every
step. The load generator and the report's figures are only tested too.

**Checked on every run:** each of a worker's frees is accepted, and each second free is refused. At
the end, every slot is in exactly one place, each cluster is counted as what it is, and the device
agrees with what the workers believe that they hold.
