// In `picture`, an x is an allocated slot and a dot is an unallocated one.
pub fn view(first: Slot, picture: Str, place: Place) -> ClusterView {
  holders = picture.bytes.map(mark => if mark == 'x' { some(Caller(1)) } else { none })
  ClusterView { first, holders, place }
}

fn fault_in(take clusters: List<ClusterView>) -> Fault? { Snapshot { clusters }.find_fault(4) }

test "slots are allocated, cached or free" {
  snapshot = Snapshot {
    clusters: [
      view(0, "x..", :cached(0)),
      view(3, "xx.", :pooled(:partly_used)),
      view(6, "xxx", :pooled(:full)),
      view(9, "...", :pooled(:wholly_free)),
    ],
  }

  expect snapshot.find_fault(12) is none
  expect snapshot.totals() == Totals { allocated: 6, cached: 2, free: 4 }
}

test "the audit finds a cluster that's in two places, or in none" {
  (low, high) = (view(0, "x.", :cached(0)), view(2, "..", :cached(1)))
  expect fault_in([low, high]) is none
  expect fault_in([low, view(0, "x.", :pooled(:partly_used)), high]) == :two_owners(0)
  expect fault_in([high]) == :lost(0)
  expect fault_in([low]) == :lost(2)
  expect fault_in([]) == :lost(0)
  expect fault_in([low, high, view(4, ".", :cached(2))]) == :beyond_device(4)
}

test "the audit finds a cluster that's counted as what it isn't" {
  (picture, usage) =
    each(("....", Usage.wholly_free), ("..x.", Usage.partly_used), ("xxxx", Usage.full))
  counted = each(Usage.all)
  fault = fault_in([view(0, picture, :pooled(counted))])
  if counted == usage { expect fault is none } else { expect fault == :miscounted(0) }
}

test "a fault names its slot" { expect "{Fault.two_owners(7)}" == "slot 7 has two owners" }
