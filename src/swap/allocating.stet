// Allocating an ordinary page's slot, from the worker's own cache or a cluster that it draws.
part of swap

// Returns none only if, at some moment during the call, every slot was allocated.
// This is inline because calling it slows the random load by several percent.
pub inline fn Worker.allocate(edit self, caller: Caller) -> Slot? {
  // The answer is that of the one step which allocated a slot, if any did.
  claim before Shards.allocate_cached(_, whom) { whom == caller }
  claim before Worker.draw(caller: whom) { whom == caller }
  claim every Shards.allocate_cached returned slot { slot is none or slot == result }
  claim every Worker.draw returned slot { slot is none or slot == result }
  claim if result is some(slot) {
    Shards.allocate_cached returned some(slot) or Worker.draw returned some(slot)
  }

  claim if result is none {
    Worker.is_device_full returned true or Worker.recall returned none
  }

  // A search draws no reserved cluster, and a recall only does so when there's no other.
  claim never uses Worker.draw except [Worker.search, Worker.recall]

  // Nothing but the worker's own cache is touched, unless that has no slot to give.
  claim before Shards.allocate_cached(key, _) { key == old @cache }
  claim before Worker.refill { Shards.allocate_cached returned none }
  claim never uses Shards except [Shards.allocate_cached, Worker.refill]

  slot = @allocate_own(caller) else return @refill(caller)
  @traffic.local_allocations += 1
  slot
}

// Every allocation comes here, so this only has a block when its lock is timed (see `Worker`).
fn Worker.allocate_own(edit self, caller: Caller) -> Slot? {
  asked = @traffic.own_locks.ask_for_lock()
  if asked is none { return Shards.allocate_cached(@cache, caller) }

  atomic Shards[@cache] {
    @traffic.own_locks.got_lock(asked)
    Shards.allocate_cached(@cache, caller)
  }
}

// Replaces the used-up cluster with the best one in the pool, and allocates from that.
fn Worker.refill(edit self, caller: Caller) -> Slot? {
  previous = @give_back()
  if @search(:wholly_free, caller) is some(slot) { return slot }

  // Clusters are recalled when the wholly free ones run out, and again only if the pool is empty.
  // A fragmented device seldom has a wholly free one, so a recall each time would stall everyone.
  has_just_run_short = previous?.drawn_as == :wholly_free
  if not has_just_run_short and @search(:partly_used, caller) is some(slot) { return slot }

  if @is_device_full() { none } else { @recall(caller) }
}

// Draws an unreserved cluster of this kind from the first stripe that has one.
fn Worker.search(edit self, want: Want, caller: Caller) -> Slot? {
  claim every Worker.draw returned slot { slot is none or slot == result }
  claim before Worker.draw(zone: tried) { tried is :general }

  for step in 0..@swap.layout.stripes {
    invariant every Worker.draw returned slot { slot is none }

    stripe = @stripe_to_try(step)
    if not @can_draw(stripe, want) { continue }

    asked = @traffic.shared_locks.ask_for_lock()
    atomic Shards[@cache, stripe] {
      @traffic.shared_locks.got_lock(asked)
      if @draw(stripe, :general, want, caller) is some(slot) { return slot }
    }
  }

  none
}

// Under pressure most stripes have nothing to lend. This only reads, so searches that find nothing
// don't hold each other up.
fn Worker.can_draw(edit self, stripe: Size, want: Want) -> Bool {
  asked = @traffic.shared_locks.ask_for_lock()
  can_lend = Shards.can_lend(stripe, :general, want)
  @traffic.shared_locks.got_lock(asked)
  can_lend
}
