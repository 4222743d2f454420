import ./fixtures { ann, bo, device }
import ./model { caller_of, perform }
import ./snapshot { Totals, view }
import ./traffic { Locks }

// Three clusters, which start at slots 0, 4 and 8.
const small = device(12, cluster_size: 4, stripes: 2, workers: 3)

fn allocate_many(number: Size, count: Size) -> List<Slot?> {
  var worker = small.worker(number)
  List.filled_by(count, _ => worker.allocate(ann))
}

fn Swap.free(self, number: Size, caller: Caller, slot: Int) -> Freeing {
  var worker = @worker(number)
  worker.free(caller, slot)
}

fn Swap.give_back(self, number: Size) -> ignorable Loan? {
  var worker = @worker(number)
  worker.give_back()
}

// swap/generated.tests isn't a part of this module, so it needs these two to see inside a worker.
pub fn cache_key_of(worker: Worker) -> Int { worker.cache }

// Draws each of the pool's wholly free clusters and drops it, which leaves the device unusable.
pub fn drain_in_draw_order(swap: Swap, number: Size) -> List<Span> {
  // Dropping the cached cluster makes room for a draw, and leaves the pool's order as it is.
  var worker = swap.worker(number), spans = List<Span>()
  _ = Shards.drain(worker.cache)
  while worker.search(:wholly_free, ann) is not none {
    cluster = Shards.drain(worker.cache) else panic("a cluster was drawn")
    spans.push(Span { first: cluster.first, size: cluster.holders.size })
  }

  spans
}

test "each worker takes a whole cluster of its own" with Shards = small.new_shards() {
  expect allocate_many(0, 2) == [0, 1]
  expect allocate_many(1, 2) == [4, 5]
  expect allocate_many(0, 3) == [2, 3, 8]
}

test "a worker uses only its own cache until its cluster is used up"
    with Shards = small.new_shards() {
  expect allocate_many(0, 4) == [0, 1, 2, 3]
  expect small.free(0, ann, 2) == :freed
  expect allocate_many(0, 1) == [2]
  expect Shards.lend.calls.size == 1
  expect Shards.take_back never called
  expect Shards.free_pooled never called
}

test "a freed slot goes back to its cluster in another worker's cache"
    with Shards = small.new_shards() {
  expect allocate_many(0, 4) == [0, 1, 2, 3]
  expect small.free(1, ann, 1) == :freed
  expect allocate_many(1, 1) == [4]
  expect allocate_many(0, 1) == [1]
}

test "a partly used cluster is drawn only when no cluster is wholly free"
    with Shards = small.new_shards() {
  expect allocate_many(0, 1) == [0]
  expect small.give_back(0) == Loan { first: 0, drawn_as: :wholly_free }
  expect small.give_back(0) is none
  expect allocate_many(1, 9) == [4, 5, 6, 7, 8, 9, 10, 11, 1]
}

test "a slot that isn't the caller's can't be freed" with Shards = small.new_shards() {
  expect allocate_many(0, 5) == [0, 1, 2, 3, 8]
  worker = each(0, 1)
  for slot in [4, 9, 12, -1, Int.max_value(), Int.min_value()] {
    expect small.free(worker, ann, slot) == :not_allocated
  }

  for slot in [0, 8] {
    expect small.free(worker, bo, slot) == :held_by_another
    expect small.free(worker, ann, slot) == :freed
    expect small.free(worker, ann, slot) == :not_allocated
  }
}

test "a snapshot shows where each cluster is, and who holds its slots"
    with Shards = small.new_shards() {
  expect allocate_many(0, 5) == [0, 1, 2, 3, 8]
  expect small.free(1, ann, 1) == :freed
  expect small.snapshot().clusters == [
    view(0, "x.xx", :pooled(:partly_used)),
    view(4, "....", :pooled(:wholly_free)),
    view(8, "x...", :cached(0)),
  ]
  expect small.snapshot().totals() == Totals { allocated: 4, cached: 3, free: 5 }
}

test "when free clusters run out, workers give back their partly used clusters"
    with Shards = small.new_shards() {
  expect allocate_many(0, 1) == [0]
  expect allocate_many(1, 1) == [4]
  expect allocate_many(2, 5) == [8, 9, 10, 11, 1]
  expect small.snapshot().clusters == [
    view(0, "xx..", :cached(2)),
    view(4, "x...", :pooled(:partly_used)),
    view(8, "xxxx", :pooled(:full)),
  ]
}

test "clusters are recalled once as free ones run out, and again when the pool is empty"
    with Shards = small.new_shards() {
  expect allocate_many(0, 1) == [0]
  expect allocate_many(1, 8) == [4, 5, 6, 7, 8, 9, 10, 11]
  expect small.free(1, ann, 4) == :freed

  // Worker 0 gives its cluster back, although the pool has a partly used one.
  expect allocate_many(1, 1) == [1]
  expect Shards.loan(small.cache_key(0)) is none

  // Drawing the other partly used cluster leaves worker 1's alone.
  expect allocate_many(2, 1) == [4]
  expect Shards.loan(small.cache_key(1)) == Loan { first: 0, drawn_as: :partly_used }

  expect allocate_many(2, 1) == [2]
  expect Shards.loan(small.cache_key(1)) is none
}

test "one worker can fill the device, whatever the others have cached"
    with Shards = small.new_shards() {
  expect allocate_many(0, 1) == [0] and allocate_many(1, 1) == [4]
  expect allocate_many(2, 10).all(slot => slot is not none)
  expect allocate_many(each(0..3), 1) == [none]

  expect small.free(0, ann, 7) == :freed
  expect allocate_many(1, 2) == [7, none]
}

test "a full device refuses without a recall, and without asking for a cluster"
    with Shards = small.new_shards() {
  expect allocate_many(0, 12).all(slot => slot is not none)
  for number in 0..3 {
    var worker = small.worker(number)
    expect worker.allocate(ann) is none and worker.allocate(ann) is none
    expect worker.traffic.recalls == 0
  }

  expect Shards.lend.calls.size == 3
}

test "stripes that were full at different times don't make a full device"
    with Shards = small.new_shards() {
  var worker = small.worker(0)
  second_look = each([some(3), some(6)], [some(4), some(5)], [some(3), none], [none])
  for stamp in [some(3), some(5)] + second_look { Shards.full_stamp.answer_next(stamp) }
  expect not worker.is_device_full()
}

test "a worker counts its draws, its recalls and its shared locks"
    with Shards = small.new_shards() {
  expect allocate_many(1, 1) == [4]
  var worker = small.worker(0)
  for _ in 0..4 { _ = worker.allocate(ann) }
  expect worker.free(ann, 3) == :freed and worker.allocate(ann) == 3
  expect worker.traffic == Traffic {
    local_allocations: 4,
    whole_draws: 1,
    shared_locks: Locks { taken: 2 },
    own_locks: Locks { taken: 7 },
  }

  // This takes the stripe's lock, and then that of worker 1's cache.
  expect worker.free(bo, 4) == :held_by_another
  expect worker.traffic.shared_locks.taken == 4

  // One give-back, a look and a draw, and then a give-back, a search of two stripes, a look at
  // whether each is full, and a recall.
  for _ in 0..5 { _ = worker.allocate(ann) }
  expect worker.traffic == Traffic {
    local_allocations: 7,
    whole_draws: 2,
    partial_draws: 1,
    recalls: 1,
    recalled_clusters: 1,
    shared_locks: Locks { taken: 13 },
    own_locks: Locks { taken: 15 },
  }
}

test "one shared lock in 17 is timed, whichever step takes it" with Shards = small.new_shards() {
  // Each head start makes other locks the timed ones.
  var worker = small.worker(0)
  for _ in 0..each(0..17) { _ = worker.free(ann, 0) }

  // This follows a cluster to another cache, and then draws, gives back, recalls and is refused.
  expect allocate_many(1, 1) == [4]
  expect worker.free(bo, 4) == :held_by_another
  for _ in 0..12 { _ = worker.allocate(ann) }

  expect worker.traffic.recalls > 0
  expect worker.traffic.shared_locks.timed == worker.traffic.shared_locks.taken / 17
}

test "one own lock in 101 is timed, whichever step takes it" with Shards = small.new_shards() {
  var worker = small.worker(0)
  for _ in 0..each(97..=101) { worker.give_back() }

  // An allocation looks in the empty cache twice, and then the free finds the new cluster there.
  expect worker.allocate(ann) == 0 and worker.free(ann, 0) == :freed
  own = worker.traffic.own_locks
  expect own.timed == own.taken / 101
  expect worker.traffic.shared_locks == Locks { taken: 2 }
}

fn Swap.huge(self, number: Size) -> Slot? {
  var worker = @worker(number)
  worker.allocate_huge(ann)?.first
}

test "a huge page takes the pool's clusters first, and leaves the caches alone"
    with Shards = small.new_shards() {
  expect allocate_many(0, 1) == [0] and small.free(0, ann, 0) == :freed
  expect small.huge(0) == 8 and small.huge(0) == 4
  expect small.snapshot().clusters == [
    view(0, "....", :cached(0)),
    view(4, "xxxx", :pooled(:full)),
    view(8, "xxxx", :pooled(:full)),
  ]
}

test "a huge page then empties just the first cache whose cluster is unused"
    with Shards = small.new_shards() {
  expect allocate_many(2, 1) == [0] and allocate_many(1, 1) == [4] and allocate_many(0, 1) == [8]
  expect small.free(0, ann, 0) == :freed and small.free(0, ann, 4) == :freed

  var worker = small.worker(2)
  expect worker.allocate_huge(ann) == Span { first: 4, size: 4 }
  expect small.snapshot().clusters
    == [view(0, "....", :cached(2)), view(4, "xxxx", :pooled(:full)), view(8, "x...", :cached(0))]

  // It tried both stripes and then took every lock, which is neither a draw nor a recall.
  expect worker.traffic == Traffic { shared_locks: Locks { taken: 3 } }
}

test "a huge page never takes the short cluster, from the pool or from a cache" {
  swap = device(3, cluster_size: 2, stripes: 2, workers: 2)
  with Shards = swap.new_shards() {
    expect swap.huge(1) == 0 and swap.huge(1) is none

    expect perform(swap, 1, :allocate(:ann)) == :allocated(2)
    expect swap.free(1, caller_of(:ann), 2) == :freed
    expect swap.huge(1) is none
    expect swap.snapshot().clusters[1] == view(2, ".", :cached(1))
  }
}

test "a huge page takes a cluster that came free in the pool while it waited for every lock"
    with Shards = small.new_shards() {
  expect allocate_many(0, 1) == [0] and small.free(0, ann, 0) == :freed
  for _ in 0..2 { Shards.allocate_huge.answer_next(none) }
  expect small.huge(1) == 4
  expect Shards.drain never called
}

test "a huge page is freed whole, once, and only for its holder" with Shards = small.new_shards() {
  expect small.huge(0) == 0 and small.huge(0) == 8 and allocate_many(1, 1) == [4]
  expect small.free(0, ann, 11) == :freed

  var worker = small.worker(each(0..3))
  for slot in [4, 8, 12, -1] { expect not worker.free_huge(ann, slot) }
  expect not worker.free_huge(bo, 0) and worker.free_huge(ann, 0) and not worker.free_huge(ann, 0)
  expect small.snapshot().clusters == [
    view(0, "....", :pooled(:wholly_free)),
    view(4, "x...", :cached(1)),
    view(8, "xxx.", :pooled(:partly_used)),
  ]
}

// Six clusters of two slots, of which those at slots 6, 8 and 10 are reserved.
const half_reserved = device(12, cluster_size: 2, stripes: 2, workers: 2, reserved: 3)

test "a huge page takes every reserved cluster first, beginning at its worker's stripe" {
  (number, firsts) = each((0, [8, 6, 10, 0, 4, 2]), (1, [6, 10, 8, 2, 0, 4]))
  with Shards = half_reserved.new_shards() {
    for first in firsts { expect half_reserved.huge(number) == first }
    expect half_reserved.huge(number) is none
  }
}

test "a huge page takes every lock only if no stripe has a reserved cluster"
    with Shards = half_reserved.new_shards() {
  for locks in [1, 2, 2, 3] {
    var worker = half_reserved.worker(0)
    expect worker.allocate_huge(ann) is not none
    expect worker.traffic == Traffic { shared_locks: Locks { taken: locks } }
  }
}

test "a huge page takes a reserved cluster that came free while it waited for every lock"
    with Shards = half_reserved.new_shards() {
  for _ in 0..2 { Shards.allocate_huge.answer_next(none) }
  expect half_reserved.huge(0) == 8
}

test "an ordinary page gets a reserved slot only when there's no other, even in a cache"
    with Shards = half_reserved.new_shards() {
  var first = half_reserved.worker(0), second = half_reserved.worker(1)
  expect second.allocate(ann) == 2
  for slot in [0, 1, 4, 5, 3, 8] { expect first.allocate(ann) == slot }

  // The reserved cluster isn't cached, so a slot that's freed elsewhere comes before its other one.
  expect half_reserved.snapshot().clusters[4] == view(8, "x.", :pooled(:partly_used))
  expect second.free(ann, 1) == :freed and first.allocate(ann) == 1

  // It's used up before another is broken into, and is the first for a huge page once it's free.
  expect second.allocate(ann) == 9 and second.allocate(ann) == 6
  for slot in [0, 1, 8, 9] { expect second.free(ann, slot) == :freed }
  expect half_reserved.huge(0) == 8
}

// On a device of two stripes with a slot each, frees the other stripe's and allocates this one's.
fn fill_only(stripe: Size) {
  _ = Shards.free_pooled(1 - stripe, 0, ann, 1 - stripe)
  var cluster = Shards.lend(stripe, :general, :wholly_free, 0) else return
  _ = cluster.allocate(ann)
  Shards.take_back(stripe, 0, cluster)
}

// Plays the worst order of threads, which a simulation seldom finds. One slot is always free, but
// it has just left whichever stripe is looked at.
type Dodger {}

Dodger is Shards {
  forward can_lend, lend, take_back, allocate_huge, free_pooled, free_huge, view_pooled
  forward fill, drain, loan, allocate_cached, allocate_huge_cached, free_cached, view_cached

  fn full_stamp(self, key: Int) -> Size? {
    fill_only(key)
    Shards.full_stamp(key)
  }
}

test "a free slot that keeps moving between stripes isn't taken for a full device" {
  swap = device(2, cluster_size: 1, stripes: 2, workers: 1)
  var worker = swap.worker(0)
  with Shards = swap.new_shards(), Shards = Dodger {} {
    expect worker.total_of_full_stamps() is not none
    expect not worker.is_device_full()
  }
}

test "a give-back leaves a cluster that was drawn while it waited for the locks"
    with Shards = small.new_shards() {
  expect allocate_many(1, 1) == [4]
  Shards.loan.answer_next(Loan { first: 0, drawn_as: :wholly_free })
  expect small.give_back(1) is none
  expect Shards.drain never called
}
