# swapsim

swapsim simulates the part of an operating system that gives out room on a swap device. A single
lock over the device becomes a bottleneck when many threads page out together, so here each thread
takes a block of room for itself. The program shows what that saves in waiting for locks, and what
it costs in fragmentation. It runs a random load on real threads, or replays a paging trace of your
own. It then audits the device, and prints a report.

## The terms

- A *slot* is the room for one ordinary page. A page goes *out* when it's given a slot, and comes
  back *in* when the slot is freed.
- A *cluster* is a block of adjacent slots, 256 by default. If that size doesn't divide the device,
  the last cluster is short. A *huge page* takes all of one full-sized cluster.
- A *worker* is a thread that allocates and frees slots. It *draws* one cluster at a time into its
  own *cache*, and hands out slots from there.
- The *pool* has all the clusters that aren't in a cache. It's split into *stripes*, each of which
  has some of the clusters and a lock of its own.
- A *recall* makes every worker give its cluster back to the pool, so that others can draw the
  partly used ones. It happens when free clusters run short.

## A first run

This builds the program as tmp/main, and writes a trace of eight events. Each line has a worker,
what it does, a process and, except in an exit, the name of a page.

    stet build
    cat > tmp/day.trace <<END
    0 out 7 a
    0 out 7 b
    1 out 8 a
    1 huge 8 big
    0 in 7 a
    0 in 7 a
    1 huge 8 more
    1 exit 8
    END

Replay it on a device of three clusters, and ask for the answer to each event:

    tmp/main --replay tmp/day.trace --workers 2 --slots 12 --cluster-size 4 --answers

It prints:

    1: slot 0
    2: slot 1
    3: slot 4
    4: slots 8-11
    5: freed 1
    6: refused: not out
    7: refused: no whole cluster
    8: freed 5

Each worker draws a cluster of its own, and the first huge page takes the third. The second is
refused, since every cluster has a page in it. Without `--answers`, the same command prints the
report:

    Device
      slots                                       12
      clusters                                     3
      stripes                                      2
      workers                                      2

    Trace
      events                                       8
      ordinary pages out                           3
      refused, as the device was full              0
      huge pages out                               1
      refused, with no whole cluster               1
      slots freed                                  6
      other events refused                         1

    Contention
      allocations served locally                   1    33.3%
      shared locks taken                          10

    Clusters moved
      drawn wholly free                            2
      drawn partly used                            0
      recalls under pressure                       0
      given back in recalls                        0

    Slots at the end
      allocated                                    1     8.3%
      cached                                       7    58.3%
      free                                         4    33.3%

    Fragmentation
      wholly free clusters                         1
      partly used clusters                         0
      full clusters                                0
      cached clusters                              2
      runs of unallocated slots                    2
      longest run                                 10
      free slots that are scattered             0.0%

    Slots lost to partial clusters
      in caches                                    7    58.3%
      in the pool                                  0     0.0%
      in all                                       7    58.3%

## Reading the report

- **Contention.** An allocation is served *locally* if the worker's cache already had a slot for it.
  A *shared lock* is a stripe's or another worker's, and locks that are taken together count as one.
  Looking at whether a stripe is full or has a cluster to draw counts as a lock too.
- **Waits,** which only a random load reports. One shared lock in 17 is timed, from asking for it to
  holding it, which includes some tens of nanoseconds even if it's free. An *own cache lock* is a
  worker's taking just its own cache's lock, to allocate or to free. It may have to wait for other
  workers' frees and recalls. One in 101 of those is timed.
- **Slots.** An unallocated slot is *cached* if its cluster is in a worker's cache, and *free* if
  it's in the pool.
- **Fragmentation.** A free slot is *scattered* if its cluster is partly used. A *run* is a stretch
  of adjacent slots that are cached or free.
- **Slots lost to partial clusters** are the cached and the scattered ones. They can still be
  allocated, but not as part of a whole cluster.

## Running a random load

Without `--replay`, the workers allocate and free at random, on real threads. The report then has a
section Load in place of Trace, and also says how long the workers waited for locks.

    tmp/main                                  # 4 workers keep 262,144 slots about 90% full
    tmp/main --fill 20                        # with room to spare, only whole clusters are drawn
    tmp/main --fill 120                       # the device runs out, so clusters keep being recalled
    tmp/main --stripes 1                      # one lock over the whole pool
    tmp/main --stripes 1 --cluster-size 1     # and nothing to cache, so everything takes that lock
    tmp/main --help

The *fill* is the percentage of the device that the workers try to hold, and is 90 by default.
A worker's *share* is slots × fill ÷ 100 ÷ workers, rounded down, and at least 1. Workers allocate
and free slots in batches, of up to 32 or the share, whichever is less. `--batch` sets another
largest size, and is refused if that's above the share. The fill is only an average, so a run may
end above or below it, and it can't be kept with less than a slot for each worker.

Each worker makes 1,000,000 operations or 8 × slots ÷ workers, rounded down, whichever is more.
`--operations` sets another number, which is used unchanged. **Too few operations, or batches near a
worker's share, leave the device short of its fill,** and the program doesn't warn of it. With the
largest batch, a fill of 90 averages 78%, or 64% with one worker.

**With more workers than cores, one run's mean wait says little.** On 4 cores, ten runs of
`--workers 16 --fill 20 --slots 2048` showed from about 44,000 to 338,000 ns, while ten at the
defaults showed 96 to 111. So compare several runs of each setting.

A nearly full device is slow, since each recall takes every lock. On 4 cores, `--fill 120` runs at a
tenth of the default's speed, and 240 workers on a tiny device at a few hundredths or less.

At its peak the random load needs about 40 bytes of memory a slot at the default fill, from 25 if
the device is unused to 48 if it's full. That rises to about 80 with `--batch 1`, and 235 with
`--cluster-size 1`, and by up to 10 for a cluster size just above a power of two.

## Replaying a trace

`--replay FILE` runs a trace's events one at a time, and `-` means standard input. It can't be given
with `--operations`, `--fill`, `--batch` or `--seed`. With `--answers` it prints each event's answer
instead of the report, after its line's number, as in `3: slot 5`.

**A trace file has to be complete before a replay starts,** since a change to it during the run may
go unnoticed.

| Event | The worker | Answer |
|-|-|-|
| `WORKER out PROCESS PAGE` | allocates a slot | `slot 5` or `refused: device full` |
| `WORKER huge PROCESS PAGE` | allocates a whole cluster | `slots 8-11` or `refused: no whole cluster` |
| `WORKER in PROCESS PAGE` | frees the page's slots | `freed 4` or `refused: not out` |
| `WORKER exit PROCESS` | frees all the process's slots | `freed 9`, or `freed 0` |

Fields are separated by spaces or tabs. Blank lines, and those whose first field begins with `#`,
are skipped. WORKER counts from 0, PROCESS is from 0 to 4294967295, and PAGE is any word. Each
process has its own names, and an `out` or `huge` for a page that's out answers
`refused: already out`. Slots are freed lowest first. Refusals don't change the exit code. A bad
line is named and ends the run, with the earlier answers printed but no report.

Lines are counted by LF. A CR belongs to a line's end only just before an LF, or as the trace's last
byte. Any other CR makes its line a bad one, even if it's a comment or otherwise blank.

A huge page takes the wholly free cluster that its worker would draw next, but never a short one.
Only if the pool has none, it takes a full-sized cached cluster with no slot allocated, from the
lowest-numbered worker that has one. Either way, the cluster is then a full one in the pool. That's
neither a draw nor a recall. Bringing it back, by `in` or `exit`, frees the whole cluster at once,
and counts as one shared lock.

A replay's report has no timings. Its counts of pages out include those that came back in, and the
percentage served locally is of the ordinary ones.

A trace of 30 million events takes 6 to 22 seconds at the default cluster size. A huge page's time
still grows in step with that size, since each slot's holder is recorded: going out and coming back
in take 1 to 2 ns more for each slot. So 30 million such events take about 10 seconds at the default
of 256, 15 at 512, and two minutes at 4,096.

### A replay's memory

To size a machine, add up these. Count the most pages and processes that there ever are at once, and
a huge page as one page. The figures are measured, and not proved.

| For each | Bytes at the peak |
|-|-|
| slot | 48 |
| cluster | 250 |
| process that has a page out | 100 |
| page that's out, typically | 70 to 100 |
| page that's out, however its process's pages come and go | up to 220 |
| **page that's out, for any order of events** | **allow 2,000** |
| byte of a name that's longer than 16, and of the longest line | 2 |

Take just one of the three rows for pages. The last is for traces in which wave after wave of
processes, each with more pages than the last, exit or shrink and leave a few behind. The memory
between those few is then in pieces too small for the next wave. Fourteen waves took about 200
bytes a page, and the worst trace that we could build, with some 90, took 1,300. Waves of ever
longer names can do the same to the memory for names, so then count each wave's names separately.

### Reserving clusters

`--reserve N` sets the N highest-numbered full-sized clusters aside for huge pages, for the whole
replay. N is from 0, the default, to the number of full-sized clusters, and it needs `--replay`.

A huge page takes a wholly free reserved cluster ahead of any other, beginning at its worker's
stripe, and goes on as above if there's none. Workers pass over the reserved clusters, and come
sooner to a recall and to partly used ones. **An ordinary page still gets a reserved slot if every
other slot is allocated,** since the device isn't full. That takes a recall for each such page, and
the cluster stays in the pool.

If N is above 0, the report's Device section ends with `reserved clusters`, and `ordinary pages out`
is followed by `of those, in reserved clusters`. That counts the ordinary pages that were given a
reserved slot, including those that came back in. One such page keeps its cluster from huge pages
for as long as it's out. In every other figure, reserved clusters count like any others.

## Limits and exit codes

There can be 256 workers and stripes in all. By default there's a stripe for each worker, up to 16,
which leaves room for 240 workers.

The program exits with 1 if it sees a rule broken, 2 for a bad option or trace, and 3 if the output
can't be written. It doesn't check beforehand that the machine has enough memory. If memory runs
out, it exits with 102, or the system may kill it.

## How it works

Each stripe and each cache has its own lock (src/shards.stet). A cluster records who holds each of
its slots (src/cluster.stet). It's either in its home stripe (src/stripe.stet) or lent to one cache,
and moves in one step under both locks.

The manager is src/swap.stet, with a file in src/swap/ for each of its jobs. A free looks in the
worker's own cache, then asks the stripe, and follows the cluster to another cache if it's lent. To
find that the device is full, a worker reads every stripe twice, one at a time. A huge page tries
one stripe at a time, and takes every lock only if none of them has a cluster for it, which has to
be a reserved one if there's a reserve.

src/load.stet is the load generator. src/replay.stet runs a trace, whose lines src/trace.stet reads,
and src/pages.stet keeps the pages that are out. NOTES.md has the rules that a change has to keep.

Tests are beside the code that they test, and share the helpers in src/fixtures.tests. Those of the
whole command are in src/command/, and the scripts in test/ use real threads and long traces. To run
every check, run `stet prove --thorough` and then `stet test --thorough --scripts`.

## What's proved, and what isn't

A *step* is what a thread does without letting go of its locks: allocating from a cache, drawing a
cluster, giving one back, freeing a slot, allocating a huge page in a cache or a stripe, or freeing
a huge page. The compiler checks that nothing else changes the device. Each step is proved from any
state that the others can leave, with any layout and workers that the program accepts, so what's
proved of the steps holds in any order (src/swap/steps.stet and src/device.stet).

The proofs can't see locks, so they run the manager's code on a copy of the stripes and caches that
has none. They don't say that a call ends or how long it takes, and of the steps, only the one that
gives a cluster back is proved never to panic.

### No slot has two owners, and none is lost

**Proved:**
- Each of the device's slots is in exactly one cluster, which is in one stripe or one cache. The
  clusters add up to the device's size. On a new device, nobody holds any slot.
- A single slot that's handed out had no holder and becomes the caller's. No other changes hands.
- A cluster is taken back, unchanged, at the place that it was lent from.
- A call to allocate or free returns the answer of the step that acted for it.

**Only tested:** Each step holds the locks that it needs, and the proofs' copy behaves as the locked
stripes and caches do. Simulated threads run in many orders, on devices of up to 11 slots with 2 to
4 workers. Their answers have to match some sequential order of a plain model, and ownership and the
total are checked at every step.

### Only a slot's holder can free it

**Proved:**
- A single slot's free is accepted exactly when that caller holds the slot, wherever its cluster is.
  Any other is refused and changes nothing.
- A huge page's free is accepted exactly when its cluster is in the pool and that caller holds all
  of it. It then frees all of those slots and no others. Any other is refused and changes nothing.

**Only tested:** A huge page's cluster stays in the pool, a replay frees it in that one step, and
its slots are reused as if they'd been freed one by one.

### An ordinary page is only refused on a full device

**Proved:**
- A stripe lends a kind of cluster exactly when it has one, and a cluster refuses to allocate only
  when it's full.
- A single slot is only refused after every stripe was found full twice, or a recall emptied every
  cache and found nothing to draw. On a device in either state, every slot is held. The two looks
  compare a counter, which goes up if a full stripe changes.

**Only tested:** These pieces fit together, so that "full" is only said of a device that was full at
one moment. The order in which clusters are drawn, and when they're recalled, are only tested too.

### A huge page gets a whole cluster if there is one

**Proved:**
- A huge page gets just the slots of one full-sized cluster, none of which had a holder, or the step
  changes nothing. The step never misses such a cluster where it looks: in one cache, or among one
  stripe's reserved or unreserved clusters.
- A huge page is only refused after every stripe and every cache had no cluster for it. On a device
  in that state, every full-sized cluster has a slot allocated.
- Once a huge page holds every lock, it tries the whole pool before the caches, tries those lowest
  first, and empties just the one whose cluster it takes.

**Only tested:** These pieces fit together, so that "no whole cluster" is only said of a device that
had none at one moment. The simulated threads ask for huge pages too. A huge page leaves the caches
alone until it holds every lock, and takes clusters in the order that's given above.

### The reserve is kept for huge pages

**Proved:**
- The reserved clusters are the highest-numbered full-sized ones, as many as were asked for, and
  stay so. A stripe never gives a reserved cluster when asked for an unreserved one, or the reverse.
- With a reserve, a huge page only takes an unreserved cluster from the pool, or is refused, after
  every stripe had no reserved one for it. On a device in that state, no reserved cluster in the
  pool is wholly free.
- An ordinary page only draws a reserved cluster after a recall emptied every cache and found no
  other to draw. On a device in that state, every unreserved slot is held. The worker's cache is
  then emptied again.

**Only tested:** These pieces fit together, so that a huge page never misses a wholly free reserved
cluster, and an ordinary page never gets a reserved slot while there's another. The plain model has
both rules, and the simulated threads run with a reserve too.

### Workers seldom wait for each other, and their waits are measured

**Proved:** Allocating a single slot touches only the worker's own cache, unless that has no slot to
give.

**Only tested:**
- A worker can use its cache while any other lock is held, and needs only one stripe's lock more to
  change clusters there (test/locks.stet, on real threads).
- Each lock that a worker takes is counted as its own or as shared, and the stated share of each is
  timed. The cost of timing is measured by hand.
- A timed wait lasts until the lock is held. At each place where one is timed, another real thread
  holds the locks just as the worker asks (test/locks.stet).
- On a full device, 240 real threads finish in time (test/run.sh).

### A run is the one that the options ask for

**Proved:**
- No worker allocates more slots in a batch than its share. A `--batch` is used unchanged if it fits
  the share, and refused if it doesn't. The default is the largest that fits, up to 32.
- The load is run with a given `--operations` unchanged, and the default is worked out as above.

**Only tested:** The device has the slots, cluster size, stripes and workers that were asked for.
Each worker makes that many operations, and the device ends near the fill. The rest of the load
generator, and its use of the seed, are only tested too.

### A replay answers its trace

**Proved:**
- A replay answers "already out" or "not out" exactly when its list of pages says so, and then
  allocates and frees nothing.
- Once a line's end is dropped, no CR is read as part of a page's name, and no line that has one is
  skipped.
- A replay only writes answers if they were asked for.

**Only tested:** Tests cover the rest, which is finding a line's end, reading the trace,
keeping the list of pages, the other answers and counts, and the order of its frees. Generated
traces are compared with a plain list of pages. test/replay.sh checks that a trace prints the same
bytes twice, and that one process's pages don't slow the others' events. Memory is measured by hand,
for a random load too.

### A report describes a device that passed its audit

**Proved:**
- A stripe counts a cluster as wholly free exactly when it has the cluster and nobody holds any of
  its slots.
- A run ends with a *snapshot*, a copy of the device, to which each stripe gives every cluster that
  it hasn't lent. The audit's first check passes exactly when the snapshot has each slot once, in
  order, and each cluster is counted as what it is. A report is only written after that has passed.
- The snapshot's allocated, cached and free totals each count their own kind of slot, and add up.
  After that check, the clusters counted as wholly free are just those in the pool with no slot
  held, and every other free slot is counted as scattered.
- The exit code is 1 exactly when a run stops for a broken rule.

**Only tested:** The snapshot is gathered from every stripe and cache. The audit's second check
compares the device with what the workers hold or the pages that are out, and a run stops when it
sees a rule broken. The report's other figures are right, and each figure is in the right row.

**Checked on every run:** Each of a worker's frees is accepted, and each second free is refused. At
the end, every slot is in exactly one place, each cluster is counted as what it is, and the device
agrees with what the workers believe that they hold, or with a trace's pages that are out. Tests
plant faults in the manager's answers, and expect these checks to fail the run.
