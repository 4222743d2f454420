// Plain examples of the manager are beside the part in swap/ that they test, and use this file's
// helpers. Its own tests are of a worker's counts, which the parts share. The other kinds of test
// are in swap/generated.tests and swap/threads.tests.
import ./fixtures { ann, bo, device }
import ./traffic { Locks }

// Three clusters, which start at slots 0, 4 and 8.
const small = device(12, cluster_size: 4, stripes: 2, workers: 3)

// Six clusters of two slots, of which those at slots 6, 8 and 10 are reserved.
const half_reserved = device(12, cluster_size: 2, stripes: 2, workers: 2, reserved: 3)

fn allocate_many(number: Size, count: Size) -> List<Slot?> {
  var worker = small.worker(number)
  List.filled_by(count, _ => worker.allocate(ann))
}

fn Swap.free(self, number: Size, caller: Caller, slot: Int) -> Freeing {
  var worker = @worker(number)
  worker.free(caller, slot)
}

fn Swap.give_back(self, number: Size) -> ignorable Loan? {
  var worker = @worker(number)
  worker.give_back()
}

fn Swap.huge(self, number: Size) -> Slot? {
  var worker = @worker(number)
  worker.allocate_huge(ann)?.first
}

// swap/generated.tests isn't a part of this module, so it needs these two to see inside a worker.
pub fn cache_key_of(worker: Worker) -> Int { worker.cache }

// Draws each of the pool's wholly free clusters and drops it, which leaves the device unusable.
pub fn drain_in_draw_order(swap: Swap, number: Size) -> List<Span> {
  // Dropping the cached cluster makes room for a draw, and leaves the pool's order as it is.
  var worker = swap.worker(number), spans = List<Span>()
  _ = Shards.drain(worker.cache)
  while worker.search(:wholly_free, ann) is not none {
    cluster = Shards.drain(worker.cache) else panic("a cluster was drawn")
    spans.push(Span { first: cluster.first, size: cluster.holders.size })
  }

  spans
}

test "a worker counts its draws, its recalls and its shared locks"
    with Shards = small.new_shards() {
  expect allocate_many(1, 1) == [4]
  var worker = small.worker(0)
  for _ in 0..4 { _ = worker.allocate(ann) }
  expect worker.free(ann, 3) == :freed and worker.allocate(ann) == 3
  expect worker.traffic == Traffic {
    local_allocations: 4,
    whole_draws: 1,
    shared_locks: Locks { taken: 2 },
    own_locks: Locks { taken: 7 },
  }

  // This takes the stripe's lock, and then that of worker 1's cache.
  expect worker.free(bo, 4) == :held_by_another
  expect worker.traffic.shared_locks.taken == 4

  // One give-back, a look and a draw, and then a give-back, a search of two stripes, a look at
  // whether each is full, and a recall.
  for _ in 0..5 { _ = worker.allocate(ann) }
  expect worker.traffic == Traffic {
    local_allocations: 7,
    whole_draws: 2,
    partial_draws: 1,
    recalls: 1,
    recalled_clusters: 1,
    shared_locks: Locks { taken: 13 },
    own_locks: Locks { taken: 15 },
  }
}

test "one shared lock in 17 is timed, whichever step takes it" with Shards = small.new_shards() {
  // Each head start makes other locks the timed ones.
  var worker = small.worker(0)
  for _ in 0..each(0..17) { _ = worker.free(ann, 0) }

  // This follows a cluster to another cache, and then draws, gives back, recalls and is refused.
  expect allocate_many(1, 1) == [4]
  expect worker.free(bo, 4) == :held_by_another
  for _ in 0..12 { _ = worker.allocate(ann) }

  expect worker.traffic.recalls > 0
  expect worker.traffic.shared_locks.timed == worker.traffic.shared_locks.taken / 17
}

test "one own lock in 101 is timed, whichever step takes it" with Shards = small.new_shards() {
  var worker = small.worker(0)
  for _ in 0..each(97..=101) { worker.give_back() }

  // An allocation looks in the empty cache twice, and then the free finds the new cluster there.
  expect worker.allocate(ann) == 0 and worker.free(ann, 0) == :freed
  own = worker.traffic.own_locks
  expect own.timed == own.taken / 101
  expect worker.traffic.shared_locks == Locks { taken: 2 }
}
