// A copy of the whole device at one moment, and the audit of it.
import ./cluster { Caller, Usage }
import ./layout { Slot }

// A pooled cluster has the usage that its stripe counts it under, which the audit checks.
pub type Place = cached(worker: Size) | pooled(Usage)

pub data ClusterView { first: Slot, holders: List<Caller?>, place: Place }

// Every cluster that was found in a cache or a stripe, in the order of their slots.
pub data Snapshot { clusters: List<ClusterView> }

// A broken rule, which only a bug in the manager can cause.
pub type Fault =
  | two_owners(Slot)
  | wrong_holder(Slot)
  | freed_twice(Slot)
  | lost(Slot)
  | beyond_device(Slot)
  | miscounted(first: Slot)

pub Fault is Shown {
  fn text(self) -> LogLine {
    match self {
      :two_owners(slot) => "slot {slot} has two owners"
      :wrong_holder(slot) => "the device and the workers disagree on who holds slot {slot}"
      :freed_twice(slot) => "slot {slot} was freed twice"
      :lost(slot) => "slot {slot} is neither allocated, cached nor free"
      :beyond_device(slot) => "slot {slot} is beyond the end of the device"
      :miscounted(first) => "the cluster at slot {first} is counted under the wrong usage"
    }
  }
}

pub fn ClusterView.unallocated(self) -> Size { @holders.count(holder => holder is none) }

fn ClusterView.is_miscounted(self) -> Bool {
  match @place {
    :cached(_) => false
    :pooled(:wholly_free) => @unallocated() != @holders.size
    :pooled(:partly_used) => not (0 < @unallocated() < @holders.size)
    :pooled(:full) => @unallocated() != 0
  }
}

// Checks that each of the device's slots is in exactly one place, and that the pool counts each
// cluster as what it is.
pub fn Snapshot.find_fault(self, slots: Size) -> Fault? {
  claim if result is none { @clusters.sum(cluster => cluster.holders.size) == slots }
  claim if result is none {
    every a in 0..@clusters.size {
      every b in 0..a {
        @clusters[b].first + @clusters[b].holders.size <= @clusters[a].first
      }
    }
  }

  var next = 0
  for cluster in @clusters {
    if cluster.first < next { return :two_owners(cluster.first) }
    if cluster.first > next { return :lost(next) }
    if cluster.is_miscounted() { return :miscounted(cluster.first) }
    next += cluster.holders.size
  }

  if next < slots { :lost(next) } else if next > slots { :beyond_device(slots) } else { none }
}

// Returns who holds each slot, if the snapshot has no fault.
pub fn Snapshot.holders(self) -> List<Caller?> { @clusters.flat_map(cluster => cluster.holders) }

// A slot is cached if it's unallocated and its cluster is in a cache, and free if that's pooled.
pub data Totals { allocated: Int = 0, cached: Int = 0, free: Int = 0 }

pub fn Snapshot.totals(self) -> Totals {
  claim result.allocated + result.cached + result.free
    == @clusters.sum(cluster => cluster.holders.size)

  var totals = Totals {}
  for cluster in @clusters {
    unallocated = cluster.unallocated()
    totals.allocated += cluster.holders.size - unallocated
    match cluster.place {
      :cached(_) => totals.cached += unallocated
      :pooled(_) => totals.free += unallocated
    }
  }

  totals
}
