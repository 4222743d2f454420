import ../fixtures { ann, device }
import ../snapshot { view }

test "when free clusters run out, workers give back their partly used clusters"
    with Shards = small.new_shards() {
  expect allocate_many(0, 1) == [0]
  expect allocate_many(1, 1) == [4]
  expect allocate_many(2, 5) == [8, 9, 10, 11, 1]
  expect small.snapshot().clusters == [
    view(0, "xx..", :cached(2)),
    view(4, "x...", :pooled(:partly_used)),
    view(8, "xxxx", :pooled(:full)),
  ]
}

test "clusters are recalled once as free ones run out, and again when the pool is empty"
    with Shards = small.new_shards() {
  expect allocate_many(0, 1) == [0]
  expect allocate_many(1, 8) == [4, 5, 6, 7, 8, 9, 10, 11]
  expect small.free(1, ann, 4) == :freed

  // Worker 0 gives its cluster back, although the pool has a partly used one.
  expect allocate_many(1, 1) == [1]
  expect Shards.loan(small.cache_key(0)) is none

  // Drawing the other partly used cluster leaves worker 1's alone.
  expect allocate_many(2, 1) == [4]
  expect Shards.loan(small.cache_key(1)) == Loan { first: 0, drawn_as: :partly_used }

  expect allocate_many(2, 1) == [2]
  expect Shards.loan(small.cache_key(1)) is none
}

test "one worker can fill the device, whatever the others have cached"
    with Shards = small.new_shards() {
  expect allocate_many(0, 1) == [0] and allocate_many(1, 1) == [4]
  expect allocate_many(2, 10).all(slot => slot is not none)
  expect allocate_many(each(0..3), 1) == [none]

  expect small.free(0, ann, 7) == :freed
  expect allocate_many(1, 2) == [7, none]
}

test "an ordinary page gets a reserved slot only when there's no other, even in a cache"
    with Shards = half_reserved.new_shards() {
  var first = half_reserved.worker(0), second = half_reserved.worker(1)
  expect second.allocate(ann) == 2
  for slot in [0, 1, 4, 5, 3, 8] { expect first.allocate(ann) == slot }

  // The reserved cluster isn't cached, so a slot that's freed elsewhere comes before its other one.
  expect half_reserved.snapshot().clusters[4] == view(8, "x.", :pooled(:partly_used))
  expect second.free(ann, 1) == :freed and first.allocate(ann) == 1

  // It's used up before another is broken into, and is the first for a huge page once it's free.
  expect second.allocate(ann) == 9 and second.allocate(ann) == 6
  for slot in [0, 1, 8, 9] { expect second.free(ann, slot) == :freed }
  expect half_reserved.huge(0) == 8
}

// Finding that the device is full

test "a full device refuses without a recall, and without asking for a cluster"
    with Shards = small.new_shards() {
  expect allocate_many(0, 12).all(slot => slot is not none)
  for number in 0..3 {
    var worker = small.worker(number)
    expect worker.allocate(ann) is none and worker.allocate(ann) is none
    expect worker.traffic.recalls == 0
  }

  expect Shards.lend.calls.size == 3
}

test "stripes that were full at different times don't make a full device"
    with Shards = small.new_shards() {
  var worker = small.worker(0)
  second_look = each([some(3), some(6)], [some(4), some(5)], [some(3), none], [none])
  for stamp in [some(3), some(5)] + second_look { Shards.full_stamp.answer_next(stamp) }
  expect not worker.is_device_full()
}

// On a device of two stripes with a slot each, frees the other stripe's and allocates this one's.
fn fill_only(stripe: Size) {
  _ = Shards.free_pooled(1 - stripe, 0, ann, 1 - stripe)
  var cluster = Shards.lend(stripe, :general, :wholly_free, 0) else return
  _ = cluster.allocate(ann)
  Shards.take_back(stripe, 0, cluster)
}

// Plays the worst order of threads, which a simulation seldom finds. One slot is always free, but
// it has just left whichever stripe is looked at.
type Dodger {}

Dodger is Shards {
  forward can_lend, lend, take_back, allocate_huge, free_pooled, free_huge, view_pooled
  forward fill, drain, loan, allocate_cached, allocate_huge_cached, free_cached, view_cached

  fn full_stamp(self, key: Int) -> Size? {
    fill_only(key)
    Shards.full_stamp(key)
  }
}

test "a free slot that keeps moving between stripes isn't taken for a full device" {
  swap = device(2, cluster_size: 1, stripes: 2, workers: 1)
  var worker = swap.worker(0)
  with Shards = swap.new_shards(), Shards = Dodger {} {
    expect worker.total_of_full_stamps() is not none
    expect not worker.is_device_full()
  }
}
