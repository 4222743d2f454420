// Generated requests run one at a time, and are compared with a plain model or with another run.
import ../cluster { Caller }
import ../fixtures { Few, SlotCount, SmallDevice, WorkerNumber, ann, device }
import ../model { Model, Request, caller_of, perform }
import ../shards { Shards }
import ../swap { cache_key_of, drain_in_draw_order }
import ../traffic { Traffic }

test "the manager agrees with a plain list of holders" (
  generated: SmallDevice,
  steps: List<(WorkerNumber, Request)>,
) {
  swap = generated.swap()
  var model = Model.new(swap.layout)
  with Shards = swap.new_shards() {
    for (worker, request) in steps {
      before = swap.snapshot()
      answer = perform(swap, worker, request)
      after = swap.snapshot()

      expect model.accepts(request, answer)
      expect after.holders() == model.holders
      expect after.find_fault(generated.slots) is none
      if answer is :freeing(freeing) and freeing is not :freed { expect after == before }
      if answer is :no_whole_cluster | :freeing_huge(false) { expect after == before }
    }
  }
}

test "a huge page takes the first full-sized cluster that its worker would draw" (
  slots: SlotCount,
  cluster_size: Few,
  stripes: Few,
  steps: List<(WorkerNumber, Request)>,
  number: WorkerNumber,
) {
  swap = device(slots, cluster_size, stripes, workers: 3)
  drawn = with Shards = swap.new_shards() {
    for (worker, request) in steps { _ = perform(swap, worker, request) }
    drain_in_draw_order(swap, number).filter(span => span.size == cluster_size)
  }

  with Shards = swap.new_shards() {
    for (worker, request) in steps { _ = perform(swap, worker, request) }
    for span in drawn {
      expect perform(swap, number, :huge(:ann)) == :allocated_huge(span)
    }
  }
}

test "the unreserved clusters are drawn as they would be on a device with no others" (
  clusters: Few,
  cluster_size: Few,
  stripes: Few,
  reserved: Few,
  steps: List<(WorkerNumber, Request)>,
) {
  plain = device(clusters * cluster_size, cluster_size, stripes, workers: 3)
  swap = device(
    (clusters + reserved) * cluster_size,
    cluster_size,
    stripes,
    workers: 3,
    reserved: reserved,
  )
  ordinary = steps.filter(((_, request)) => request is not :huge(_) | :inspect)
  answers = with Shards = plain.new_shards() {
    ordinary.map(((worker, request)) => perform(plain, worker, request))
  }

  with Shards = swap.new_shards() {
    for at, (worker, request) in ordinary {
      if answers[at] is :device_full { break }
      expect perform(swap, worker, request) == answers[at]

      // Nor do the huge pages that come and go in the reserve make a difference.
      var pager = swap.worker(worker)
      span = pager.allocate_huge(ann) else panic("the reserve is free")
      for offset in 0..cluster_size { expect pager.free(ann, span.first + offset) == :freed }
    }
  }
}

test "a huge page's slots are reused just as if they'd been freed one by one" (
  generated: SmallDevice,
  earlier: List<(WorkerNumber, Request)>,
  later: List<(WorkerNumber, Request)>,
) {
  swap = generated.swap()
  trails = [true, false].map(is_at_once => with Shards = swap.new_shards() {
    var worker = swap.worker(0)
    owner = Caller(9)
    huge = worker.allocate_huge(owner)
    for (number, request) in earlier { _ = perform(swap, number, request) }

    if huge is some(span) and is_at_once {
      expect worker.free_huge(owner, span.first)
    } else if huge is some(span) {
      for offset in 0..span.size { expect worker.free(owner, span.first + offset) == :freed }
    }

    steps = later + List.filled(generated.slots, (0, Request.allocate(:ann)))
    steps.map(((number, request)) => perform(swap, number, request))
  })

  expect trails[0] == trails[1]
}

test "each lock that a worker takes is counted, as its own or as shared" (
  generated: SmallDevice,
  steps: List<(WorkerNumber, Request)>,
) {
  swap = generated.swap()
  var workers = List.filled_by(3, number => swap.worker(number)), own_frees = 0, huge_locks = 0
  with Shards = swap.new_shards() {
    for (number, request) in steps {
      edit worker = workers[number]
      earlier = Shards.free_cached.calls.size
      match request {
        :allocate(process) => _ = worker.allocate(caller_of(process))
        :huge(process) => {
          // Each stripe is tried under its own lock, and any further tries share one block.
          tries = Shards.allocate_huge.calls.size
          _ = worker.allocate_huge(caller_of(process))
          huge_locks += min(Shards.allocate_huge.calls.size - tries, generated.stripes + 1)
        }
        :free(process, slot) => _ = worker.free(caller_of(process), slot)
        :free_huge(process, slot) => _ = worker.free_huge(caller_of(process), slot)
        :give_back => _ = worker.give_back()
        :inspect => {}
      }

      own_cache = cache_key_of(worker)
      own_frees += Shards.free_cached.calls[earlier..].count(call => call.args._key == own_cache)
    }

    var total = Traffic {}
    for worker in workers { total.add(worker.traffic) }

    // A call of any of these takes a lock, or is the first in a block. The other operations are
    // only used in a block that draws a cluster, makes a recall or serves a huge page.
    locks = Shards.allocate_cached.calls.size
      + Shards.free_cached.calls.size
      + Shards.loan.calls.size
      + Shards.free_pooled.calls.size
      + Shards.free_huge.calls.size
      + Shards.full_stamp.calls.size
      + Shards.can_lend.calls.size
    draws = Shards.can_lend.calls.count(call => call.result == true)
    expect total.own_locks.taken + total.shared_locks.taken
      == locks + draws + total.recalls + huge_locks

    // A give-back looks at the cache by itself, and again under two locks if it has a cluster.
    second_looks = Shards.loan.calls.count(call => call.result is some(some(_))) / 2
    expect total.own_locks.taken
      == Shards.allocate_cached.calls.size + own_frees + Shards.loan.calls.size - second_looks
  }
}
