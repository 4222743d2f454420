import ./snapshot { view }

test "clusters are counted by their place, and runs cross between them" {
  snapshot = Snapshot {
    clusters: [
      view(0, ".x..", :pooled(:partly_used)),
      view(4, "....", :pooled(:wholly_free)),
      view(8, ".xx.", :cached(0)),
      view(12, "xxxx", :pooled(:full)),
      view(16, "x.", :pooled(:partly_used)),
    ],
  }

  expect measure(snapshot) == Fragmentation {
    wholly_free: 1,
    partly_used: 2,
    full: 1,
    cached: 1,
    scattered: 4,
    runs: 4,
    longest_run: 7,
  }
}

test "a cached cluster isn't wholly free, even if nobody holds any of it" {
  expect measure(Snapshot { clusters: [view(0, "...", :cached(0))] })
    == Fragmentation { cached: 1, runs: 1, longest_run: 3 }
}

test "a full device has no runs" {
  expect measure(Snapshot { clusters: [view(0, "xx", :pooled(:full))] })
    == Fragmentation { full: 1 }
}
