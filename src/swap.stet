// The swap-space manager. A cluster is always in exactly one shard, either its home stripe or a
// worker's cache, and only moves in an `atomic` block that holds both.
import ./cluster { Caller, Freeing }
import ./layout { Count, Layout, Slot }
import ./shards { Loan, Shard, Shards }
import ./snapshot { ClusterView, Snapshot }
import ./stripe { Stripe, Want }

// Workers are numbered from 0. Only one thread at a time may allocate as each of them.
pub data Swap { layout: Layout, workers: Count }

// Returns the state of an unused device, to provide `Shards` with.
pub fn Swap.new_shards(self) -> List<Shard> {
  var shards = List<Shard>()
  for stripe in 0..@layout.stripes { shards.push(:stripe(Stripe.new(@layout.spans_in(stripe)))) }
  for _ in 0..@workers { shards.push(:cache(none)) }
  shards
}

// A stripe's key is its number, and the caches come after the stripes.
fn Swap.cache_key(self, worker: Size) -> Int {
  require worker < @workers  // A larger key would wrap around to a stripe.

  @layout.stripes + worker
}

// Returns none only if, at some moment during the call, every slot was allocated.
pub fn Swap.allocate(self, worker: Size, caller: Caller) -> Slot? {
  Shards.allocate_cached(@cache_key(worker), caller) else @refill(worker, caller)
}

// Replaces the worker's used-up cluster with the best one in the pool, and allocates from that.
fn Swap.refill(self, worker: Size, caller: Caller) -> Slot? {
  previous = @give_back(worker)
  if @search(:wholly_free, worker, caller) is some(slot) { return slot }

  // Clusters are recalled when the wholly free ones run out, and again only if the pool is empty.
  // A fragmented device seldom has a wholly free one, so a recall each time would stall everyone.
  has_just_run_short = previous?.drawn_as == :wholly_free
  if not has_just_run_short and @search(:partly_used, worker, caller) is some(slot) { return slot }

  atomic Shards { @recall(worker, caller) }
}

// Draws a cluster of this kind from the first stripe that has one. Each worker begins at a stripe
// of its own, so most of its slots come from there, and its frees seldom meet another worker's.
fn Swap.search(self, want: Want, worker: Size, caller: Caller) -> Slot? {
  for step in 0..@layout.stripes {
    stripe = (worker + step) % @layout.stripes
    slot = atomic Shards[@cache_key(worker), stripe] { @draw(stripe, want, worker, caller) }
    if slot is not none { return slot }
  }

  none
}

// Has every worker give its cluster back, and then draws one. The caller holds every lock, so if
// there's none to draw, the device really is full.
fn Swap.recall(self, worker: Size, caller: Caller) -> Slot? {
  for other in 0..@workers { @send_home(other) }
  for want in Want.all {
    for stripe in 0..@layout.stripes {
      if @draw(stripe, want, worker, caller) is some(slot) { return slot }
    }
  }

  none
}

// Moves a cluster from the stripe to the worker's empty cache, and allocates from it before anyone
// can take it away. The caller holds both locks.
fn Swap.draw(self, stripe: Size, want: Want, worker: Size, caller: Caller) -> Slot? {
  var cluster = try Shards.lend(stripe, want, worker)
  slot = cluster.allocate(caller) else panic("a full cluster was lent")
  Shards.fill(@cache_key(worker), cluster, want)
  slot
}

// Gives the worker's cluster back to the pool, and says which it was. Any thread can call this.
pub fn Swap.give_back(self, worker: Size) -> ignorable Loan? {
  cache = @cache_key(worker)
  loan = try Shards.loan(cache)
  atomic Shards[cache, @layout.home_of(loan.first).stripe] {
    // Another thread may have emptied the cache before the locks were taken.
    if Shards.loan(cache) != loan { return none }
    @send_home(worker)
  }

  loan
}

// Moves the worker's cluster, if it has one, to its home stripe. The caller holds both locks.
fn Swap.send_home(self, worker: Size) {
  cluster = Shards.drain(@cache_key(worker)) else return
  home = @layout.home_of(cluster.first)
  Shards.take_back(home.stripe, home.index, cluster)
}

// Frees one of the caller's slots. Any worker can, whichever one allocated it.
pub fn Swap.free(self, worker: Size, caller: Caller, slot: Int) -> Freeing {
  if not @layout.has(slot) { return :not_allocated }
  if Shards.free_cached(@cache_key(worker), caller, slot) is some(freeing) { return freeing }

  home = @layout.home_of(slot)
  loop {
    borrower = match Shards.free_pooled(home.stripe, home.index, caller, slot) {
      :answered(freeing) => return freeing
      :lent(borrower) => borrower
    }

    // If the cluster has left that cache meanwhile, its stripe knows where it went.
    if Shards.free_cached(@cache_key(borrower), caller, slot) is some(freeing) { return freeing }
  }
}

// Copies the whole device, and holds every worker up meanwhile.
pub fn Swap.snapshot(self) -> Snapshot {
  var clusters = List<ClusterView>()
  atomic Shards {
    for stripe in 0..@layout.stripes { clusters.append(Shards.view_pooled(stripe)) }
    for worker in 0..@workers {
      if Shards.view_cached(@cache_key(worker), worker) is some(view) { clusters.push(view) }
    }
  }

  clusters.sort_by(cluster => cluster.first)
  Snapshot { clusters }
}
