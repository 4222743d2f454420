// A copy of the whole device at one moment, and the audit of it.
import ./cluster { Caller, Usage }
import ./layout { Slot }

// A pooled cluster has the usage that its stripe counts it under, which the audit checks.
pub type Place = cached(worker: Size) | pooled(Usage)

pub data ClusterView { first: Slot, holders: List<Caller?>, place: Place } where holders.size >= 1

// Every cluster that was found in a cache or a stripe, in the order of their slots.
pub data Snapshot { clusters: List<ClusterView> }

// A broken rule, which only a bug in the manager can cause.
pub type Fault =
  | two_owners(Slot)
  | wrong_holder(Slot)
  | freed_twice(Slot)
  | lost(Slot)
  | beyond_device(Slot)
  | miscounted(first: Slot)

pub Fault is Shown {
  fn text(self) -> LogLine {
    match self {
      :two_owners(slot) => "slot {slot} has two owners"
      :wrong_holder(slot) => "the device and the workers disagree on who holds slot {slot}"
      :freed_twice(slot) => "slot {slot} was freed twice"
      :lost(slot) => "slot {slot} is neither allocated, cached nor free"
      :beyond_device(slot) => "slot {slot} is beyond the end of the device"
      :miscounted(first) => "the cluster at slot {first} is counted under the wrong usage"
    }
  }
}

pub fn ClusterView.unallocated(self) -> Size { @holders.count(holder => holder is none) }

fn ClusterView.is_miscounted(self) -> Bool {
  match @place {
    :cached(_) => false
    :pooled(:wholly_free) => @unallocated() != @holders.size
    :pooled(:partly_used) => not (0 < @unallocated() < @holders.size)
    :pooled(:full) => @unallocated() != 0
  }
}

// What a cluster with these holders ought to be counted as.
pub spec fn usage_of(holders: [Caller?]) -> Usage {
  if every holder in holders { holder is none } {
    :wholly_free
  } else if every holder in holders { holder is not none } {
    :full
  } else {
    :partly_used
  }
}

spec fn ClusterView.has(self, slot: Int) -> Bool { @first <= slot < @first + @holders.size }

pub spec fn ClusterView.is_counted_rightly(self) -> Bool {
  match @place {
    :cached(_) => true
    :pooled(:wholly_free) => every holder in @holders { holder is none }
    :pooled(:full) => every holder in @holders { holder is not none }
    :pooled(:partly_used) => usage_of(@holders) is :partly_used
  }
}

spec fn slots_in(clusters: [ClusterView]) -> Int { clusters.sum(cluster => cluster.holders.size) }

// Whether the first cluster starts at slot 0, and each of the others where the one before it ends.
spec fn are_end_to_end(clusters: [ClusterView]) -> Bool {
  every at, cluster in clusters { cluster.first == slots_in(clusters[..at]) }
}

// Checks that each of the device's slots is in exactly one place, and that the pool counts each
// cluster as what it is.
pub fn Snapshot.find_fault(self, slots: Size) -> Fault? {
  claim (result is none)
    == (are_end_to_end(@clusters)
      and slots_in(@clusters) == slots
      and every cluster in @clusters { cluster.is_counted_rightly() })

  // A snapshot that passes has each of the device's slots once, and has no others.
  claim if result is none {
    every slot: Int {
      @clusters.count(cluster => cluster.has(slot)) == if 0 <= slot < slots { 1 } else { 0 }
    }
  }

  claim if result is none {
    every a in 0..@clusters.size {
      every b in 0..a {
        @clusters[b].first + @clusters[b].holders.size <= @clusters[a].first
      }
    }
  }

  var next = 0
  for at, cluster in @clusters {
    invariant next == slots_in(@clusters[..at])
    invariant every slot: Int {
      @clusters[..at].count(seen => seen.has(slot)) == if 0 <= slot < next { 1 } else { 0 }
    }

    if cluster.first < next { return :two_owners(cluster.first) }
    if cluster.first > next { return :lost(next) }
    if cluster.is_miscounted() { return :miscounted(cluster.first) }
    next += cluster.holders.size
  }

  if next < slots { :lost(next) } else if next > slots { :beyond_device(slots) } else { none }
}

// Returns who holds each slot, if the snapshot has no fault.
pub fn Snapshot.holders(self) -> List<Caller?> {
  claim result.size == slots_in(@clusters)
  claim if are_end_to_end(@clusters) {
    every cluster in @clusters {
      every offset, holder in cluster.holders { result.get(cluster.first + offset) == some(holder) }
    }
  }

  @clusters.flat_map(cluster => cluster.holders)
}

// Checks the device, and compares it with what the callers believe that they hold. `list_held` has
// to call its argument once for each of those slots.
pub fn Snapshot.audit(self, slots: Size, list_held: fn(fn(Caller, Slot) fails Fault) fails Fault) {
  if @find_fault(slots) is some(fault) { fail fault }

  var believed = List<Caller?>.filled(slots, none)
  list_held((caller, slot) => {
    if slot >= slots { fail Fault.beyond_device(slot) }
    if believed[slot] is not none { fail Fault.two_owners(slot) }
    believed[slot] = caller
  })

  for slot, holder in @holders() {
    if holder != believed[slot] { fail Fault.wrong_holder(slot) }
  }
}

// A slot is cached if it's unallocated and its cluster is in a cache, and free if that's pooled.
pub data Totals { allocated: Int = 0, cached: Int = 0, free: Int = 0 }

pub fn Snapshot.totals(self) -> Totals {
  claim result.allocated + result.cached + result.free == slots_in(@clusters)
  claim result.allocated
    == @clusters.sum(cluster => cluster.holders.count(holder => holder is not none))
  claim result.cached == @clusters.sum(cluster => {
    if cluster.place is :cached(_) { cluster.holders.count(holder => holder is none) } else { 0 }
  })

  var totals = Totals {}
  for cluster in @clusters {
    unallocated = cluster.unallocated()
    totals.allocated += cluster.holders.size - unallocated
    match cluster.place {
      :cached(_) => totals.cached += unallocated
      :pooled(_) => totals.free += unallocated
    }
  }

  totals
}
