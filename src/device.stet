// The whole device as one value, and what it means for it to be sound. Only proofs use this. They
// can't see into a locked provider, so src/swap/steps.stet runs the manager's code on a Device.
part counting

import ./cluster { Caller, Cluster, Freeing }
import ./layout { Count, Slot, Span, Zone, fitting_span_is_aligned }
import ./shards { Loan, Shard, Shards }
import ./snapshot { ClusterView }
import ./stripe { Entry, Lookup, Want, is_full, is_in, is_wanted, is_whole }
import ./swap { Swap }

pub data Device { swap: Swap, shards: List<Shard> }

// Each call goes to the same method of the same shard as it does in the program, without the lock.
pub Device is Shards {
  fn can_lend(self, key: Int, zone: Zone, want: Want) -> Bool {
    @shards[key].can_lend(key, zone, want)
  }

  fn lend(edit self, key: Int, zone: Zone, want: Want, worker: Size) -> Cluster? {
    @shards[key].lend(key, zone, want, worker)
  }

  fn take_back(edit self, key: Int, index: Size, take cluster: Cluster) {
    @shards[key].take_back(key, index, cluster)
  }

  fn allocate_huge(edit self, key: Int, zone: Zone, size: Count, caller: Caller) -> Span? {
    @shards[key].allocate_huge(key, zone, size, caller)
  }

  fn free_pooled(edit self, key: Int, index: Size, caller: Caller, slot: Slot) -> Lookup {
    @shards[key].free_pooled(key, index, caller, slot)
  }

  fn free_huge(edit self, key: Int, index: Size, caller: Caller) -> Bool {
    @shards[key].free_huge(key, index, caller)
  }

  fn full_stamp(self, key: Int) -> Size? { @shards[key].full_stamp(key) }
  fn view_pooled(self, key: Int) -> List<ClusterView> { @shards[key].view_pooled(key) }

  fn fill(edit self, key: Int, take cluster: Cluster, drawn_as: Want) {
    @shards[key].fill(key, cluster, drawn_as)
  }

  fn drain(edit self, key: Int) -> Cluster? { @shards[key].drain(key) }
  fn loan(self, key: Int) -> Loan? { @shards[key].loan(key) }

  fn allocate_cached(edit self, key: Int, caller: Caller) -> Slot? {
    @shards[key].allocate_cached(key, caller)
  }

  fn allocate_huge_cached(edit self, key: Int, size: Count, caller: Caller) -> Span? {
    @shards[key].allocate_huge_cached(key, size, caller)
  }

  fn free_cached(edit self, key: Int, caller: Caller, slot: Slot) -> Freeing? {
    @shards[key].free_cached(key, caller, slot)
  }

  fn view_cached(self, key: Int, worker: Size) -> ClusterView? {
    @shards[key].view_cached(key, worker)
  }
}

pub spec fn Device.entries_in(self, stripe: Int) -> [Entry] {
  if @shards.get(stripe) is some(:stripe(found)) { found.entries } else { [] }
}

pub spec fn Device.cached_by(self, worker: Int) -> Cluster? {
  :cache(some(cached)) = try @shards.get(@swap.layout.stripes + worker) else return none
  cached.cluster
}

// The pool's entry at this slot's home.
pub spec fn Device.entry_for(self, slot: Slot) -> Entry? {
  home = @swap.layout.home_of(slot)
  @entries_in(home.stripe).get(home.index)
}

spec fn Device.cluster_of(self, entry: Entry) -> Cluster? {
  match entry {
    :pooled(cluster) => cluster
    :lent(worker) => @cached_by(worker)
  }
}

pub spec fn Device.holder_of(self, slot: Slot) -> Caller? {
  cluster = try @cluster_of(try @entry_for(slot))
  try cluster.holders.get(slot - cluster.first)
}

pub spec fn Device.zone_of(self, slot: Slot) -> Zone { @swap.layout.reserved_slots().zone_of(slot) }

// Whether a full-sized cluster starts at this slot, and nobody holds any of its slots.
pub spec fn Device.is_unused_cluster(self, first: Slot) -> Bool {
  size = @swap.layout.cluster_size
  first % size == 0 and first + size <= @swap.layout.slots and every slot in 0..@swap.layout.slots {
    if first <= slot < first + size { @holder_of(slot) is none }
  }
}

pub spec fn Device.pools_wanted(self, stripe: Int, zone: Zone, want: Want) -> Bool {
  any entry in @entries_in(stripe) {
    is_wanted(entry, want) and is_in(entry, @swap.layout.reserved_slots(), zone)
  }
}

spec fn Device.pools_slot(self, stripe: Int, zone: Zone) -> Bool {
  @pools_wanted(stripe, zone, :wholly_free) or @pools_wanted(stripe, zone, :partly_used)
}

pub spec fn Device.pools_whole(self, stripe: Int, zone: Zone) -> Bool {
  any entry in @entries_in(stripe) {
    is_whole(entry, @swap.layout.cluster_size) and is_in(entry, @swap.layout.reserved_slots(), zone)
  }
}

pub spec fn Device.caches_whole(self, worker: Int) -> Bool {
  @cached_by(worker) is some(cluster) and is_whole(:pooled(cluster), @swap.layout.cluster_size)
}

pub spec fn Device.is_sound(self) -> Bool {
  @has_every_shard() and @has_every_cluster() and @has_every_loan_noted() and @has_one_reserve()
}

// The stripes come first, and then the caches.
spec fn Device.has_every_shard(self) -> Bool {
  @shards.size == @swap.layout.stripes + @swap.workers
    and every key, shard in @shards { (shard is :stripe(_)) == (key < @swap.layout.stripes) }
}

// Every stripe reserves the clusters that the layout does.
spec fn Device.has_one_reserve(self) -> Bool {
  every shard in @shards {
    if shard is :stripe(stripe) { stripe.reserved_slots == @swap.layout.reserved_slots() }
  }
}

// Each slot's home has an entry, and each entry leads to a cluster of just the slots with that
// home.
spec fn Device.has_every_cluster(self) -> Bool {
  layout = @swap.layout
  every slot in 0..layout.slots { @entry_for(slot) is not none }
    and every stripe in 0..layout.stripes {
      every index, entry in @entries_in(stripe) {
        @cluster_of(entry) is some(cluster)
          and layout.fits(stripe, index, cluster.first, cluster.holders.size)
      }
    }
}

// A cached cluster's home names that cache, so it isn't in the pool or another cache as well.
spec fn Device.has_every_loan_noted(self) -> Bool {
  every worker in 0..@swap.workers {
    if @cached_by(worker) is some(cluster) {
      @entry_for(cluster.first) is some(:lent(borrower)) and borrower == worker
    }
  }
}

// Each of the device's slots is in just one cluster, in one stripe or cache, and no other slot is.
pub proof fn each_slot_has_one_place(device: Device, slot: Slot) {
  require device.is_sound()
  claim device.shards.sum(shard => copies_in(shard, slot))
    == if slot < device.swap.layout.slots { 1 } else { 0 }

  prove every key, shard in device.shards {
    copies_in(shard, slot) == if device.is_kept_in(slot, key) { 1 } else { 0 }
  } by {
    only_its_keeper_has_it(device, slot, key)
  }
}

// The clusters in all the stripes and caches add up to the device's size.
pub proof fn slots_add_up(device: Device) {
  require device.is_sound()
  claim device.shards.sum(shard => size_of(shard)) == device.swap.layout.slots

  slots = device.swap.layout.slots
  counts_to(device, slots)
  prove every key, shard in device.shards { size_of(shard) == count_below(shard, slots) } by {
    ends_in_device(device, key)
  }
}

// This is what `Worker.is_device_full` finds.
pub proof fn full_stripes_leave_no_slot(device: Device, slot: Slot) {
  require device.is_sound(), slot < device.swap.layout.slots
  require every stripe in 0..device.swap.layout.stripes { is_full(device.entries_in(stripe)) }
  claim device.holder_of(slot) is not none
}

// This is what a recall finds, if it can't draw a cluster.
pub proof fn nothing_to_lend_leaves_no_slot(device: Device, slot: Slot) {
  require device.is_sound(), slot < device.swap.layout.slots
  require every worker in 0..device.swap.workers { device.cached_by(worker) is none }
  require every stripe in 0..device.swap.layout.stripes {
    not device.pools_slot(stripe, :general)
      and if device.swap.layout.has_reserve() { not device.pools_slot(stripe, :reserved) }
  }

  claim device.holder_of(slot) is not none
}

// This is what a recall finds, before it lets an ordinary page have a reserved slot.
pub proof fn only_reserved_slots_are_left(device: Device, slot: Slot) {
  require device.is_sound(), slot < device.swap.layout.slots
  require every worker in 0..device.swap.workers { device.cached_by(worker) is none }
  require every stripe in 0..device.swap.layout.stripes { not device.pools_slot(stripe, :general) }
  claim device.holder_of(slot) is not none or device.zone_of(slot) is :reserved
}

// This is what `Worker.huge_from_anywhere` finds, before it takes any other cluster or refuses.
pub proof fn no_reserved_cluster_is_free(device: Device, first: Slot) {
  require device.is_sound(), device.zone_of(first) is :reserved
  require every stripe in 0..device.swap.layout.stripes {
    not device.pools_whole(stripe, :reserved)
  }

  claim not (device.is_unused_cluster(first) and device.entry_for(first) is some(:pooled(_)))

  if device.is_unused_cluster(first) { unused_cluster_is_whole(device, first) }
}

// This is what `Worker.huge_from_anywhere` finds, if it refuses.
pub proof fn nothing_whole_leaves_no_cluster(device: Device, first: Slot) {
  require device.is_sound()
  require every stripe in 0..device.swap.layout.stripes {
    not device.pools_whole(stripe, :general)
      and if device.swap.layout.has_reserve() { not device.pools_whole(stripe, :reserved) }
  }

  require every worker in 0..device.swap.workers { not device.caches_whole(worker) }
  claim not device.is_unused_cluster(first)

  if device.is_unused_cluster(first) { unused_cluster_is_whole(device, first) }
}

proof fn unused_cluster_is_whole(device: Device, first: Slot) {
  require device.is_sound(), device.is_unused_cluster(first)
  claim device.entry_for(first) is some(entry)
    and device.cluster_of(entry) is some(cluster)
    and cluster.first == first
    and is_whole(:pooled(cluster), device.swap.layout.cluster_size)

  spec layout = device.swap.layout
  if device.entry_for(first) is some(entry) and device.cluster_of(entry) is some(cluster) {
    spec home = layout.home_of(first)
    fitting_span_is_aligned(layout, home.stripe, home.index, cluster.first, cluster.holders.size)
    prove every offset, holder in cluster.holders { holder is none } by {
      prove layout.is_home(first + offset, home.stripe, home.index)
    }
  }
}

// A full-sized cluster that nobody holds any of is what a huge page is meant to get.
pub proof fn whole_entry_is_unused(device: Device, stripe: Int, index: Int) {
  require device.is_sound(), 0 <= stripe < device.swap.layout.stripes
  require 0 <= index < device.entries_in(stripe).size

  spec entry = device.entries_in(stripe)[index]
  claim if device.cluster_of(entry) is some(cluster)
      and is_whole(:pooled(cluster), device.swap.layout.cluster_size) {
    device.is_unused_cluster(cluster.first)
  }

  if device.cluster_of(entry) is some(cluster) {
    fitting_span_is_aligned(device.swap.layout, stripe, index, cluster.first, cluster.holders.size)
  }
}

// How many of the shard's clusters have this slot.
spec fn copies_in(shard: Shard, slot: Int) -> Int {
  match shard {
    :stripe(stripe) =>
      stripe.entries.count(entry => entry is :pooled(cluster) and covers(cluster, slot))
    :cache(cache) => if cache is some(cached) and covers(cached.cluster, slot) { 1 } else { 0 }
  }
}

spec fn covers(cluster: Cluster, slot: Int) -> Bool {
  cluster.first <= slot < cluster.first + cluster.holders.size
}

spec fn size_of(shard: Shard) -> Int {
  match shard {
    :stripe(stripe) => stripe.entries.sum(entry => pooled_size(entry))
    :cache(cache) => if cache is some(cached) { cached.cluster.holders.size } else { 0 }
  }
}

spec fn pooled_size(entry: Entry) -> Int {
  if entry is :pooled(cluster) { cluster.holders.size } else { 0 }
}
