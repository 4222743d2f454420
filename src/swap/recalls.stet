// What an allocation does when its search finds no cluster. It's refused if the device is full, and
// otherwise takes every cache's cluster back.
part of swap

// Returns true only if every slot was allocated at some moment during the call. A recall would find
// that out too, but threads that keep queueing for every lock can bring each other to a crawl. This
// only reads, one stripe at a time, so it looks twice. Stamps never fall, so if their total is the
// same, every stripe was full between the two looks.
fn Worker.is_device_full(edit self) -> Bool {
  claim if result {
    Worker.total_of_full_stamps.calls.size == 2
      and last Worker.total_of_full_stamps returned some(total)
      and every Worker.total_of_full_stamps returned look { look == total }
  }

  total = @total_of_full_stamps() else return false
  @total_of_full_stamps() == total
}

// Returns none if any stripe isn't full.
fn Worker.total_of_full_stamps(edit self) -> Int? {
  claim if result is some(total) {
    every stripe in 0..@swap.layout.stripes { Shards.full_stamp(stripe) returned some(_) }
      and total == Shards.full_stamp.calls.sum(call => (call.result else none) else 0)
  }

  var total = 0
  for stripe in 0..@swap.layout.stripes {
    asked = @traffic.shared_locks.ask_for_lock()
    stamp = Shards.full_stamp(stripe)
    @traffic.shared_locks.got_lock(asked)
    total += try stamp
  }

  total
}

// Has every worker give its cluster back, and then draws one. This holds every lock, so if there's
// none to draw, the device really is full.
fn Worker.recall(edit self, caller: Caller) -> Slot? {
  claim every Worker.draw returned slot { slot is none or slot == result }

  // Every cache is emptied first, and then every stripe is asked for each kind of cluster, with
  // the reserved ones last.
  claim before Worker.draw {
    every other in 0..old @swap.workers { Swap.send_home(worker: other) called }
  }

  claim before Worker.draw(zone: tried) {
    tried is :general or had_no_slot(:general, old @swap.layout.stripes)
  }

  claim if result is none {
    had_no_slot(:general, @swap.layout.stripes)
      and if @swap.layout.has_reserve() { had_no_slot(:reserved, @swap.layout.stripes) }
  }

  @traffic.recalls += 1
  asked = @traffic.shared_locks.ask_for_lock()
  atomic Shards {
    @traffic.shared_locks.got_lock(asked)
    for other in 0..@swap.workers {
      if @swap.send_home(other) { @traffic.recalled_clusters += 1 }
    }

    for want in Want.all {
      for stripe in 0..@swap.layout.stripes {
        if @draw(stripe, :general, want, caller) is some(slot) { return slot }
      }
    }

    if @swap.layout.has_reserve() { @allocate_reserved(caller) } else { none }
  }
}

// The last resort, since the device isn't full while a reserved slot is free. The caller holds
// every lock. A partly used cluster comes first, to keep the others whole, and it isn't kept in the
// cache, where it would go on serving pages after other slots had been freed.
fn Worker.allocate_reserved(edit self, caller: Caller) -> Slot? {
  claim every Worker.draw returned slot { slot is none or slot == result }
  claim if result is none { had_no_slot(:reserved, @swap.layout.stripes) }
  claim after Worker.draw returned some(_) { Swap.send_home(worker: old @number) called }

  for want in [Want.partly_used, Want.wholly_free] {
    for stripe in 0..@swap.layout.stripes {
      slot = @draw(stripe, :reserved, want, caller) else continue
      @swap.send_home(@number)
      return slot
    }
  }

  none
}
