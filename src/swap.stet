// The swap-space manager. A cluster is always in exactly one shard, either its home stripe or a
// worker's cache, and only moves in an `atomic` block that holds both.
part steps

import ./cluster { Caller, Freeing }
import ./layout { Count, Layout, Slot, Span, Zone }
import ./shards { Loan, Shard, Shards }
import ./snapshot { ClusterView, Snapshot }
import ./stripe { Lookup, Stripe, Want }
import ./traffic { Traffic }

// In a longer list of shards, the runtime gives two of them the same lock. Its manual only promises
// 128, so test/locks.stet tries this many on real threads.
pub const most_shards = 256

// Each stripe and each cache has a lock of its own.
pub data Swap { layout: Layout, workers: Count } where layout.stripes + workers <= most_shards

// Returns the state of an unused device, to provide `Shards` with.
pub fn Swap.new_shards(self) -> List<Shard> {
  var shards = List<Shard>()
  for stripe in 0..@layout.stripes {
    shards.push(:stripe(Stripe.new(@layout.spans_in(stripe), @layout.reserved_slots())))
  }

  for _ in 0..@workers { shards.push(:cache(none)) }
  shards
}

// A stripe's key is its number, and the caches come after the stripes.
fn Swap.cache_key(self, worker: Size) -> Int {
  require worker < @workers  // A larger key would wrap around to a stripe.

  @layout.stripes + worker
}

// Copies the whole device, and holds every worker up meanwhile.
pub fn Swap.snapshot(self) -> Snapshot {
  var clusters = List<ClusterView>()
  atomic Shards {
    for stripe in 0..@layout.stripes { clusters.append(Shards.view_pooled(stripe)) }
    for worker in 0..@workers {
      if Shards.view_cached(@cache_key(worker), worker) is some(view) { clusters.push(view) }
    }
  }

  clusters.sort_by(cluster => cluster.first)
  Snapshot { clusters }
}

// A thread's way in to the manager. Only one thread at a time may allocate under each number.
pub type Worker { swap: Swap, number: Size, cache: Int, pub readonly traffic: Traffic = Traffic {} }
  claim @number < @swap.workers and @cache == @swap.layout.stripes + @number

// Workers are numbered from 0.
pub fn Swap.worker(self, number: Size) -> Worker {
  Worker { swap: self, number, cache: @cache_key(number) }
}

// Returns none only if, at some moment during the call, every slot was allocated.
// This and `free` are inline because calling them slows the random load by several percent.
pub inline fn Worker.allocate(edit self, caller: Caller) -> Slot? {
  // The answer is that of the one step which allocated a slot, if any did.
  claim before Shards.allocate_cached(_, whom) { whom == caller }
  claim before Worker.draw(caller: whom) { whom == caller }
  claim every Shards.allocate_cached returned slot { slot is none or slot == result }
  claim every Worker.draw returned slot { slot is none or slot == result }
  claim if result is some(slot) {
    Shards.allocate_cached returned some(slot) or Worker.draw returned some(slot)
  }

  claim if result is none {
    Worker.is_device_full returned true or Worker.recall returned none
  }

  // A search draws no reserved cluster, and a recall only does so when there's no other.
  claim never uses Worker.draw except [Worker.search, Worker.recall]

  // Nothing but the worker's own cache is touched, unless that has no slot to give.
  claim before Shards.allocate_cached(key, _) { key == old @cache }
  claim before Worker.refill { Shards.allocate_cached returned none }
  claim never uses Shards except [Shards.allocate_cached, Worker.refill]

  slot = @allocate_own(caller) else return @refill(caller)
  @traffic.local_allocations += 1
  slot
}

// The block is only there to time the lock, as are those in `free_own` and `free_pooled`. It would
// double the cost of every other call.
fn Worker.allocate_own(edit self, caller: Caller) -> Slot? {
  asked = @traffic.own_locks.ask_for_lock()
  if asked is none { return Shards.allocate_cached(@cache, caller) }

  atomic Shards[@cache] {
    @traffic.own_locks.got_lock(asked)
    Shards.allocate_cached(@cache, caller)
  }
}

// Replaces the used-up cluster with the best one in the pool, and allocates from that.
fn Worker.refill(edit self, caller: Caller) -> Slot? {
  previous = @give_back()
  if @search(:wholly_free, caller) is some(slot) { return slot }

  // Clusters are recalled when the wholly free ones run out, and again only if the pool is empty.
  // A fragmented device seldom has a wholly free one, so a recall each time would stall everyone.
  has_just_run_short = previous?.drawn_as == :wholly_free
  if not has_just_run_short and @search(:partly_used, caller) is some(slot) { return slot }

  if @is_device_full() { none } else { @recall(caller) }
}

// Returns true only if every slot was allocated at some moment during the call. A recall would find
// that out too, but threads that keep queueing for every lock can bring each other to a crawl. This
// only reads, one stripe at a time, so it looks twice. Stamps never fall, so if their total is the
// same, every stripe was full between the two looks.
fn Worker.is_device_full(edit self) -> Bool {
  claim if result {
    Worker.total_of_full_stamps.calls.size == 2
      and last Worker.total_of_full_stamps returned some(total)
      and every Worker.total_of_full_stamps returned look { look == total }
  }

  total = @total_of_full_stamps() else return false
  @total_of_full_stamps() == total
}

// Returns none if any stripe isn't full.
fn Worker.total_of_full_stamps(edit self) -> Int? {
  claim if result is some(total) {
    every stripe in 0..@swap.layout.stripes { Shards.full_stamp(stripe) returned some(_) }
      and total == Shards.full_stamp.calls.sum(call => (call.result else none) else 0)
  }

  var total = 0
  for stripe in 0..@swap.layout.stripes {
    asked = @traffic.shared_locks.ask_for_lock()
    stamp = Shards.full_stamp(stripe)
    @traffic.shared_locks.got_lock(asked)
    total += try stamp
  }

  total
}

// Each worker begins at a stripe of its own, so most of its slots come from there, and its frees
// seldom meet another worker's.
fn Worker.stripe_to_try(self, step: Size) -> Size { (@number + step) % @swap.layout.stripes }

// Draws an unreserved cluster of this kind from the first stripe that has one.
fn Worker.search(edit self, want: Want, caller: Caller) -> Slot? {
  claim every Worker.draw returned slot { slot is none or slot == result }
  claim before Worker.draw(zone: tried) { tried is :general }

  for step in 0..@swap.layout.stripes {
    invariant every Worker.draw returned slot { slot is none }

    stripe = @stripe_to_try(step)
    if not @can_draw(stripe, want) { continue }

    asked = @traffic.shared_locks.ask_for_lock()
    atomic Shards[@cache, stripe] {
      @traffic.shared_locks.got_lock(asked)
      if @draw(stripe, :general, want, caller) is some(slot) { return slot }
    }
  }

  none
}

// Under pressure most stripes have nothing to lend. This only reads, so searches that find nothing
// don't hold each other up.
fn Worker.can_draw(edit self, stripe: Size, want: Want) -> Bool {
  asked = @traffic.shared_locks.ask_for_lock()
  can_lend = Shards.can_lend(stripe, :general, want)
  @traffic.shared_locks.got_lock(asked)
  can_lend
}

// Has every worker give its cluster back, and then draws one. This holds every lock, so if there's
// none to draw, the device really is full.
fn Worker.recall(edit self, caller: Caller) -> Slot? {
  claim every Worker.draw returned slot { slot is none or slot == result }

  // Every cache is emptied first, and then every stripe is asked for each kind of cluster, with
  // the reserved ones last.
  claim before Worker.draw {
    every other in 0..old @swap.workers { Swap.send_home(worker: other) called }
  }

  claim before Worker.draw(zone: tried) {
    tried is :general or had_no_slot(:general, old @swap.layout.stripes)
  }

  claim if result is none {
    had_no_slot(:general, @swap.layout.stripes)
      and if @swap.layout.has_reserve() { had_no_slot(:reserved, @swap.layout.stripes) }
  }

  @traffic.recalls += 1
  asked = @traffic.shared_locks.ask_for_lock()
  atomic Shards {
    @traffic.shared_locks.got_lock(asked)
    for other in 0..@swap.workers {
      if @swap.send_home(other) { @traffic.recalled_clusters += 1 }
    }

    for want in Want.all {
      for stripe in 0..@swap.layout.stripes {
        if @draw(stripe, :general, want, caller) is some(slot) { return slot }
      }
    }

    if @swap.layout.has_reserve() { @allocate_reserved(caller) } else { none }
  }
}

// The last resort, since the device isn't full while a reserved slot is free. The caller holds
// every lock. A partly used cluster comes first, to keep the others whole, and it isn't kept in the
// cache, where it would go on serving pages after other slots had been freed.
fn Worker.allocate_reserved(edit self, caller: Caller) -> Slot? {
  claim every Worker.draw returned slot { slot is none or slot == result }
  claim if result is none { had_no_slot(:reserved, @swap.layout.stripes) }
  claim after Worker.draw returned some(_) { Swap.send_home(worker: old @number) called }

  for want in [Want.partly_used, Want.wholly_free] {
    for stripe in 0..@swap.layout.stripes {
      slot = @draw(stripe, :reserved, want, caller) else continue
      @swap.send_home(@number)
      return slot
    }
  }

  none
}

// Whether each of the first `stripes` has been asked for both kinds of cluster in this zone, and
// had neither.
spec fn had_no_slot(asked: Zone, stripes: Int) -> Bool {
  every number in 0..stripes {
    Worker.draw(stripe: number, zone: asked, want: :wholly_free) returned none
      and Worker.draw(stripe: number, zone: asked, want: :partly_used) returned none
  }
}

// Moves a cluster from the stripe to the empty cache, and allocates from it before anyone can take
// it away. The caller holds both locks.
fn Worker.draw(edit self, stripe: Size, zone: Zone, want: Want, caller: Caller) -> Slot? {
  var cluster = try Shards.lend(stripe, zone, want, @number)
  slot = cluster.allocate(caller) else panic("a full cluster was lent")
  Shards.fill(@cache, cluster, want)
  match want {
    :wholly_free => @traffic.whole_draws += 1
    :partly_used => @traffic.partial_draws += 1
  }

  slot
}

// Gives the cached cluster back to the pool, and says which it was.
pub fn Worker.give_back(edit self) -> ignorable Loan? {
  loan = try @own_loan()
  asked = @traffic.shared_locks.ask_for_lock()
  atomic Shards[@cache, @swap.layout.home_of(loan.first).stripe] {
    @traffic.shared_locks.got_lock(asked)

    // Another thread may have emptied the cache before the locks were taken.
    if Shards.loan(@cache) != loan { return none }
    @swap.send_home(@number)
  }

  loan
}

fn Worker.own_loan(edit self) -> Loan? {
  asked = @traffic.own_locks.ask_for_lock()
  loan = Shards.loan(@cache)
  @traffic.own_locks.got_lock(asked)
  loan
}

// Moves a worker's cluster to its home stripe, or returns false if it has none. The caller holds
// both locks.
fn Swap.send_home(self, worker: Size) -> ignorable Bool {
  cluster = Shards.drain(@cache_key(worker)) else return false
  home = @layout.home_of(cluster.first)
  Shards.take_back(home.stripe, home.index, cluster)
  true
}

// Allocates every slot of a full-sized cluster, a reserved one if it can, which is then a full one
// in the pool. Returns none only if, at some moment during the call, each full-sized cluster had a
// slot allocated.
pub fn Worker.allocate_huge(edit self, caller: Caller) -> Span? {
  // The answer is that of the one step which allocated a cluster, and only the step that holds
  // every lock can refuse.
  claim before Swap.huge_from_stripe(caller: whom) { whom == caller }
  claim before Swap.huge_from_cache(caller: whom) { whom == caller }
  claim every Swap.huge_from_stripe returned span { span is none or span == result }
  claim every Swap.huge_from_cache returned span { span is none or span == result }
  claim if result is some(span) {
    Swap.huge_from_stripe returned some(span) or Swap.huge_from_cache returned some(span)
  }

  claim if result is none { Worker.huge_from_anywhere returned none }

  // No other cluster is tried until every stripe has been asked for a reserved one.
  claim before Swap.huge_from_stripe(zone: tried) {
    tried is :reserved or reserve_had_no_huge(old @swap.layout)
  }

  // Only the step that holds every lock can know that no stripe has a reserved cluster to give.
  zone: Zone = if @swap.layout.has_reserve() { :reserved } else { :general }
  for step in 0..@swap.layout.stripes {
    stripe = @stripe_to_try(step)
    asked = @traffic.shared_locks.ask_for_lock()
    atomic Shards[stripe] {
      @traffic.shared_locks.got_lock(asked)
      if @swap.huge_from_stripe(stripe, zone, caller) is some(span) { return span }
    }
  }

  asked = @traffic.shared_locks.ask_for_lock()
  atomic Shards {
    @traffic.shared_locks.got_lock(asked)
    @huge_from_anywhere(caller)
  }
}

fn Swap.huge_from_stripe(self, stripe: Size, zone: Zone, caller: Caller) -> Span? {
  Shards.allocate_huge(stripe, zone, @layout.cluster_size, caller)
}

// The caller holds every lock. A cluster may have become free in the pool while it waited for them,
// so this looks there again before it empties a cache or gives up.
fn Worker.huge_from_anywhere(self, caller: Caller) -> Span? {
  claim every Swap.huge_from_stripe returned span { span is none or span == result }
  claim every Swap.huge_from_cache returned span { span is none or span == result }

  // No other cluster is tried until every stripe has been asked for a reserved one.
  claim before Swap.huge_from_stripe(zone: asked) {
    asked is :reserved or reserve_had_no_huge(@swap.layout)
  }

  // No cache is tried until every stripe has been, or before those of lower-numbered workers.
  claim before Swap.huge_from_cache(worker: number) {
    pool_had_no_huge(@swap.layout) and caches_had_no_huge(number)
  }

  claim if result is none {
    pool_had_no_huge(@swap.layout) and caches_had_no_huge(@swap.workers)
  }

  // Just the cache whose cluster is taken is emptied.
  claim before Swap.send_home(worker: number) {
    Swap.huge_from_cache(worker: number) returned some(_)
  }

  claim after Swap.huge_from_cache(worker: number) returned some(_) {
    Swap.send_home(worker: number) called
  }

  if @swap.layout.has_reserve() and @huge_from_pool(:reserved, caller) is some(span) { return span }
  if @huge_from_pool(:general, caller) is some(span) { return span }

  for other in 0..@swap.workers {
    span = @swap.huge_from_cache(other, caller) else continue
    @swap.send_home(other)
    return span
  }

  none
}

// The caller holds every lock.
fn Worker.huge_from_pool(self, zone: Zone, caller: Caller) -> Span? {
  claim every Swap.huge_from_stripe returned span { span is none or span == result }
  claim if result is none { zone_had_no_huge(zone, @swap.layout.stripes) }

  for step in 0..@swap.layout.stripes {
    invariant every number in 0..@swap.layout.stripes {
      if (number - @number).floor_mod(@swap.layout.stripes) < step {
        Swap.huge_from_stripe(stripe: number, zone: zone) returned none
      }
    }

    if @swap.huge_from_stripe(@stripe_to_try(step), zone, caller) is some(span) { return span }
  }

  none
}

spec fn pool_had_no_huge(layout: Layout) -> Bool {
  reserve_had_no_huge(layout) and zone_had_no_huge(:general, layout.stripes)
}

spec fn reserve_had_no_huge(layout: Layout) -> Bool {
  if layout.has_reserve() { zone_had_no_huge(:reserved, layout.stripes) }
}

spec fn zone_had_no_huge(asked: Zone, stripes: Int) -> Bool {
  every number in 0..stripes {
    Swap.huge_from_stripe(stripe: number, zone: asked) returned none
  }
}

spec fn caches_had_no_huge(workers: Int) -> Bool {
  every number in 0..workers { Swap.huge_from_cache(worker: number) returned none }
}

fn Swap.huge_from_cache(self, worker: Size, caller: Caller) -> Span? {
  Shards.allocate_huge_cached(@cache_key(worker), @layout.cluster_size, caller)
}

// Frees one of the caller's slots. Any worker can, whichever one allocated it.
pub inline fn Worker.free(edit self, caller: Caller, slot: Int) -> Freeing {
  // The answer is that of the one step which found the slot's cluster.
  claim before Shards.free_cached(_, whom, which) { whom == caller and which == slot }
  claim before Worker.free_pooled(_, whom, which) { whom == caller and which == slot }
  claim every Shards.free_cached returned answer { answer is none or answer == result }
  claim every Worker.free_pooled returned lookup {
    lookup is :lent(_) or lookup == :answered(result)
  }

  claim if 0 <= slot < @swap.layout.slots {
    Shards.free_cached returned some(_) or Worker.free_pooled returned :answered(_)
  } else {
    result is :not_allocated and not Shards.free_cached called and not Worker.free_pooled called
  }

  if not @swap.layout.has(slot) { return :not_allocated }
  if @free_own(caller, slot) is some(freeing) { return freeing }

  // If the cluster leaves a cache before this gets there, its stripe knows where it went.
  loop {
    match @free_pooled(caller, slot) {
      :answered(freeing) => return freeing
      :lent(borrower) => if @free_lent(borrower, caller, slot) is some(freeing) { return freeing }
    }
  }
}

fn Worker.free_own(edit self, caller: Caller, slot: Slot) -> Freeing? {
  asked = @traffic.own_locks.ask_for_lock()
  if asked is none { return Shards.free_cached(@cache, caller, slot) }

  atomic Shards[@cache] {
    @traffic.own_locks.got_lock(asked)
    Shards.free_cached(@cache, caller, slot)
  }
}

fn Worker.free_pooled(edit self, caller: Caller, slot: Slot) -> Lookup {
  home = @swap.layout.home_of(slot)
  asked = @traffic.shared_locks.ask_for_lock()
  if asked is none {
    return Shards.free_pooled(home.stripe, home.index, caller, slot)
  }

  atomic Shards[home.stripe] {
    @traffic.shared_locks.got_lock(asked)
    Shards.free_pooled(home.stripe, home.index, caller, slot)
  }
}

fn Worker.free_lent(edit self, borrower: Size, caller: Caller, slot: Slot) -> Freeing? {
  cache = @swap.cache_key(borrower)
  asked = @traffic.shared_locks.ask_for_lock()
  atomic Shards[cache] {
    @traffic.shared_locks.got_lock(asked)
    Shards.free_cached(cache, caller, slot)
  }
}

// Frees all of the caller's huge page that has this slot, or returns false and changes nothing. A
// huge page's cluster is full, so it's never lent, and its stripe's lock is the only one needed.
pub fn Worker.free_huge(edit self, caller: Caller, slot: Int) -> Bool {
  if not @swap.layout.has(slot) { return false }

  home = @swap.layout.home_of(slot)
  asked = @traffic.shared_locks.ask_for_lock()
  atomic Shards[home.stripe] {
    @traffic.shared_locks.got_lock(asked)
    Shards.free_huge(home.stripe, home.index, caller)
  }
}
