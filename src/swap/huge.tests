import ../fixtures { ann, bo, device }
import ../model { caller_of, perform }
import ../snapshot { view }
import ../traffic { Locks }

test "a huge page takes the pool's clusters first, and leaves the caches alone"
    with Shards = small.new_shards() {
  expect allocate_many(0, 1) == [0] and small.free(0, ann, 0) == :freed
  expect small.huge(0) == 8 and small.huge(0) == 4
  expect small.snapshot().clusters == [
    view(0, "....", :cached(0)),
    view(4, "xxxx", :pooled(:full)),
    view(8, "xxxx", :pooled(:full)),
  ]
}

test "a huge page then empties just the first cache whose cluster is unused"
    with Shards = small.new_shards() {
  expect allocate_many(2, 1) == [0] and allocate_many(1, 1) == [4] and allocate_many(0, 1) == [8]
  expect small.free(0, ann, 0) == :freed and small.free(0, ann, 4) == :freed

  var worker = small.worker(2)
  expect worker.allocate_huge(ann) == Span { first: 4, size: 4 }
  expect small.snapshot().clusters
    == [view(0, "....", :cached(2)), view(4, "xxxx", :pooled(:full)), view(8, "x...", :cached(0))]

  // It tried both stripes and then took every lock, which is neither a draw nor a recall.
  expect worker.traffic == Traffic { shared_locks: Locks { taken: 3 } }
}

test "a huge page never takes the short cluster, from the pool or from a cache" {
  swap = device(3, cluster_size: 2, stripes: 2, workers: 2)
  with Shards = swap.new_shards() {
    expect swap.huge(1) == 0 and swap.huge(1) is none

    expect perform(swap, 1, :allocate(:ann)) == :allocated(2)
    expect swap.free(1, caller_of(:ann), 2) == :freed
    expect swap.huge(1) is none
    expect swap.snapshot().clusters[1] == view(2, ".", :cached(1))
  }
}

test "a huge page takes a cluster that came free in the pool while it waited for every lock"
    with Shards = small.new_shards() {
  expect allocate_many(0, 1) == [0] and small.free(0, ann, 0) == :freed
  for _ in 0..2 { Shards.allocate_huge.answer_next(none) }
  expect small.huge(1) == 4
  expect Shards.drain never called
}

test "a huge page is freed whole, once, and only for its holder" with Shards = small.new_shards() {
  expect small.huge(0) == 0 and small.huge(0) == 8 and allocate_many(1, 1) == [4]
  expect small.free(0, ann, 11) == :freed

  var worker = small.worker(each(0..3))
  for slot in [4, 8, 12, -1] { expect not worker.free_huge(ann, slot) }
  expect not worker.free_huge(bo, 0) and worker.free_huge(ann, 0) and not worker.free_huge(ann, 0)
  expect small.snapshot().clusters == [
    view(0, "....", :pooled(:wholly_free)),
    view(4, "x...", :cached(1)),
    view(8, "xxx.", :pooled(:partly_used)),
  ]
}

// With a reserve

test "a huge page takes every reserved cluster first, beginning at its worker's stripe" {
  (number, firsts) = each((0, [8, 6, 10, 0, 4, 2]), (1, [6, 10, 8, 2, 0, 4]))
  with Shards = half_reserved.new_shards() {
    for first in firsts { expect half_reserved.huge(number) == first }
    expect half_reserved.huge(number) is none
  }
}

test "a huge page takes every lock only if no stripe has a reserved cluster"
    with Shards = half_reserved.new_shards() {
  for locks in [1, 2, 2, 3] {
    var worker = half_reserved.worker(0)
    expect worker.allocate_huge(ann) is not none
    expect worker.traffic == Traffic { shared_locks: Locks { taken: locks } }
  }
}

test "a huge page takes a reserved cluster that came free while it waited for every lock"
    with Shards = half_reserved.new_shards() {
  for _ in 0..2 { Shards.allocate_huge.answer_next(none) }
  expect half_reserved.huge(0) == 8
}
