// Freeing a single slot, wherever its cluster is.
part of swap

// Frees one of the caller's slots. Any worker can, whichever one allocated it.
// This is inline because calling it slows the random load by several percent.
pub inline fn Worker.free(edit self, caller: Caller, slot: Int) -> Freeing {
  // The answer is that of the one step which found the slot's cluster.
  claim before Shards.free_cached(_, whom, which) { whom == caller and which == slot }
  claim before Worker.free_pooled(_, whom, which) { whom == caller and which == slot }
  claim every Shards.free_cached returned answer { answer is none or answer == result }
  claim every Worker.free_pooled returned lookup {
    lookup is :lent(_) or lookup == :answered(result)
  }

  claim if 0 <= slot < @swap.layout.slots {
    Shards.free_cached returned some(_) or Worker.free_pooled returned :answered(_)
  } else {
    result is :not_allocated and not Shards.free_cached called and not Worker.free_pooled called
  }

  if not @swap.layout.has(slot) { return :not_allocated }
  if @free_own(caller, slot) is some(freeing) { return freeing }

  // If the cluster leaves a cache before this gets there, its stripe knows where it went.
  loop {
    match @free_pooled(caller, slot) {
      :answered(freeing) => return freeing
      :lent(borrower) => if @free_lent(borrower, caller, slot) is some(freeing) { return freeing }
    }
  }
}

// Every free comes here, so this only has a block when its lock is timed (see `Worker`).
fn Worker.free_own(edit self, caller: Caller, slot: Slot) -> Freeing? {
  asked = @traffic.own_locks.ask_for_lock()
  if asked is none { return Shards.free_cached(@cache, caller, slot) }

  atomic Shards[@cache] {
    @traffic.own_locks.got_lock(asked)
    Shards.free_cached(@cache, caller, slot)
  }
}

// Many frees come here, so this only has a block when its lock is timed (see `Worker`).
fn Worker.free_pooled(edit self, caller: Caller, slot: Slot) -> Lookup {
  home = @swap.layout.home_of(slot)
  asked = @traffic.shared_locks.ask_for_lock()
  if asked is none {
    return Shards.free_pooled(home.stripe, home.index, caller, slot)
  }

  atomic Shards[home.stripe] {
    @traffic.shared_locks.got_lock(asked)
    Shards.free_pooled(home.stripe, home.index, caller, slot)
  }
}

fn Worker.free_lent(edit self, borrower: Size, caller: Caller, slot: Slot) -> Freeing? {
  cache = @swap.cache_key(borrower)
  asked = @traffic.shared_locks.ask_for_lock()
  atomic Shards[cache] {
    @traffic.shared_locks.got_lock(asked)
    Shards.free_cached(cache, caller, slot)
  }
}
