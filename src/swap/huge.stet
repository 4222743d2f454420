// Allocating and freeing a huge page, which has all of one full-sized cluster.
part of swap

// Allocates every slot of a full-sized cluster, a reserved one if it can, which is then a full one
// in the pool. Returns none only if, at some moment during the call, each full-sized cluster had a
// slot allocated.
pub fn Worker.allocate_huge(edit self, caller: Caller) -> Span? {
  // The answer is that of the one step which allocated a cluster, and only the step that holds
  // every lock can refuse.
  claim before Swap.huge_from_stripe(caller: whom) { whom == caller }
  claim before Swap.huge_from_cache(caller: whom) { whom == caller }
  claim every Swap.huge_from_stripe returned span { span is none or span == result }
  claim every Swap.huge_from_cache returned span { span is none or span == result }
  claim if result is some(span) {
    Swap.huge_from_stripe returned some(span) or Swap.huge_from_cache returned some(span)
  }

  claim if result is none { Worker.huge_from_anywhere returned none }

  // No other cluster is tried until every stripe has been asked for a reserved one.
  claim before Swap.huge_from_stripe(zone: tried) {
    tried is :reserved or reserve_had_no_huge(old @swap.layout)
  }

  // Only the step that holds every lock can know that no stripe has a reserved cluster to give.
  zone: Zone = if @swap.layout.has_reserve() { :reserved } else { :general }
  for step in 0..@swap.layout.stripes {
    stripe = @stripe_to_try(step)
    asked = @traffic.shared_locks.ask_for_lock()
    atomic Shards[stripe] {
      @traffic.shared_locks.got_lock(asked)
      if @swap.huge_from_stripe(stripe, zone, caller) is some(span) { return span }
    }
  }

  asked = @traffic.shared_locks.ask_for_lock()
  atomic Shards {
    @traffic.shared_locks.got_lock(asked)
    @huge_from_anywhere(caller)
  }
}

// Frees all of the caller's huge page that has this slot, or returns false and changes nothing. A
// huge page's cluster is full, so it's never lent, and its stripe's lock is the only one needed.
pub fn Worker.free_huge(edit self, caller: Caller, slot: Int) -> Bool {
  if not @swap.layout.has(slot) { return false }

  home = @swap.layout.home_of(slot)
  asked = @traffic.shared_locks.ask_for_lock()
  atomic Shards[home.stripe] {
    @traffic.shared_locks.got_lock(asked)
    Shards.free_huge(home.stripe, home.index, caller)
  }
}

// The caller holds every lock. A cluster may have become free in the pool while it waited for them,
// so this looks there again before it empties a cache or gives up.
fn Worker.huge_from_anywhere(self, caller: Caller) -> Span? {
  claim every Swap.huge_from_stripe returned span { span is none or span == result }
  claim every Swap.huge_from_cache returned span { span is none or span == result }

  // No other cluster is tried until every stripe has been asked for a reserved one.
  claim before Swap.huge_from_stripe(zone: asked) {
    asked is :reserved or reserve_had_no_huge(@swap.layout)
  }

  // No cache is tried until every stripe has been, or before those of lower-numbered workers.
  claim before Swap.huge_from_cache(worker: number) {
    pool_had_no_huge(@swap.layout) and caches_had_no_huge(number)
  }

  claim if result is none {
    pool_had_no_huge(@swap.layout) and caches_had_no_huge(@swap.workers)
  }

  // Just the cache whose cluster is taken is emptied.
  claim before Swap.send_home(worker: number) {
    Swap.huge_from_cache(worker: number) returned some(_)
  }

  claim after Swap.huge_from_cache(worker: number) returned some(_) {
    Swap.send_home(worker: number) called
  }

  if @swap.layout.has_reserve() and @huge_from_pool(:reserved, caller) is some(span) { return span }
  if @huge_from_pool(:general, caller) is some(span) { return span }

  for other in 0..@swap.workers {
    span = @swap.huge_from_cache(other, caller) else continue
    @swap.send_home(other)
    return span
  }

  none
}

// The caller holds every lock.
fn Worker.huge_from_pool(self, zone: Zone, caller: Caller) -> Span? {
  claim every Swap.huge_from_stripe returned span { span is none or span == result }
  claim if result is none { zone_had_no_huge(zone, @swap.layout.stripes) }

  for step in 0..@swap.layout.stripes {
    invariant every number in 0..@swap.layout.stripes {
      if (number - @number).floor_mod(@swap.layout.stripes) < step {
        Swap.huge_from_stripe(stripe: number, zone: zone) returned none
      }
    }

    if @swap.huge_from_stripe(@stripe_to_try(step), zone, caller) is some(span) { return span }
  }

  none
}

fn Swap.huge_from_stripe(self, stripe: Size, zone: Zone, caller: Caller) -> Span? {
  Shards.allocate_huge(stripe, zone, @layout.cluster_size, caller)
}

fn Swap.huge_from_cache(self, worker: Size, caller: Caller) -> Span? {
  Shards.allocate_huge_cached(@cache_key(worker), @layout.cluster_size, caller)
}
