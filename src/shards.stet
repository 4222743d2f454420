// The separately locked parts of the manager: the pool's stripes and the workers' caches. They're
// all behind one port, because an `atomic` block can only hold the locks of one.
import ./cluster { Caller, Cluster, Freeing }
import ./layout { Count, Slot, Span, Zone }
import ./snapshot { ClusterView }
import ./stripe { Lookup, Stripe, Want }

pub type Shard = stripe(Stripe) | cache(Cached?)

pub type Cached { pub readonly cluster: Cluster, drawn_as: Want }

// Which cluster a cache has, and what kind it was when the worker drew it.
pub data Loan { first: Slot, drawn_as: Want }

// The first argument of each operation picks the shard.
pub locked port Shards = Shard {
  can_lend,
  lend,
  take_back,
  allocate_huge,
  free_pooled,
  free_huge,
  full_stamp,
  view_pooled,
  fill,
  drain,
  loan,
  allocate_cached,
  allocate_huge_cached,
  free_cached,
  view_cached,
}

fn Shard.as_stripe(self) -> edit Stripe {
  match edit self {
    :stripe(stripe) => stripe
    :cache(_) => panic("a cache was used as a stripe")
  }
}

fn Shard.as_cache(self) -> edit Cached? {
  match edit self {
    :cache(cached) => cached
    :stripe(_) => panic("a stripe was used as a cache")
  }
}

pub fn Shard.can_lend(self, _key: Int, zone: Zone, want: Want) -> Bool uses nothing {
  @as_stripe().can_lend(zone, want)
}

pub fn Shard.lend(edit self, _key: Int, zone: Zone, want: Want, worker: Size) -> Cluster? {
  @as_stripe().lend(zone, want, worker)
}

pub fn Shard.take_back(edit self, _key: Int, index: Size, take cluster: Cluster) {
  @as_stripe().take_back(index, cluster)
}

pub fn Shard.allocate_huge(edit self, _key: Int, zone: Zone, size: Count, caller: Caller) -> Span? {
  @as_stripe().allocate_huge(zone, size, caller)
}

pub fn Shard.free_pooled(edit self, _key: Int, index: Size, caller: Caller, slot: Slot) -> Lookup {
  @as_stripe().free(index, caller, slot)
}

pub fn Shard.free_huge(edit self, _key: Int, index: Size, caller: Caller) -> Bool {
  @as_stripe().free_huge(index, caller)
}

pub fn Shard.full_stamp(self, _key: Int) -> Size? uses nothing { @as_stripe().full_stamp() }

pub fn Shard.view_pooled(self, _key: Int) -> List<ClusterView> uses nothing { @as_stripe().views() }

pub fn Shard.fill(edit self, _key: Int, take cluster: Cluster, drawn_as: Want) {
  :cache(none) = self else panic("only an empty cache can be filled")
  self = :cache(Cached { cluster, drawn_as })
}

pub fn Shard.drain(edit self, _key: Int) -> Cluster? {
  match replace(edit self, :cache(none)) {
    :cache(some(Cached { cluster, .. })) => cluster
    :cache(none) => none
    :stripe(_) => panic("a stripe was used as a cache")
  }
}

pub fn Shard.loan(self, _key: Int) -> Loan? {
  cached = try @as_cache()
  Loan { first: cached.cluster.first, drawn_as: cached.drawn_as }
}

pub fn Shard.allocate_cached(edit self, _key: Int, caller: Caller) -> Slot? {
  edit cached = @as_cache() else return none
  cached.cluster.allocate(caller)
}

pub fn Shard.allocate_huge_cached(edit self, _key: Int, size: Count, caller: Caller) -> Span? {
  edit cached = @as_cache() else return none
  if not cached.cluster.suits_huge(size) { return none }

  cached.cluster.allocate_all(caller)
  Span { first: cached.cluster.first, size }
}

// Returns none if the slot's cluster isn't in this cache.
pub fn Shard.free_cached(edit self, _key: Int, caller: Caller, slot: Slot) -> Freeing? {
  edit cached = @as_cache() else return none
  if cached.cluster.has(slot) { cached.cluster.free(caller, slot) } else { none }
}

pub fn Shard.view_cached(self, _key: Int, worker: Size) -> ClusterView? uses nothing {
  cluster = (try @as_cache()).cluster
  ClusterView { first: cluster.first, holders: cluster.holders, place: :cached(worker) }
}
