// How scattered a device's unallocated slots are.
import ./snapshot { Snapshot }

pub data Fragmentation {
  // The clusters in the pool, and those in caches.
  wholly_free: Int = 0,
  partly_used: Int = 0,
  full: Int = 0,
  cached: Int = 0,
  // The free slots of the pool's partly used clusters, which can't be had as a whole cluster.
  stranded: Int = 0,
  // Runs of adjacent unallocated slots, which may cross from one cluster to the next.
  runs: Int = 0,
  longest_run: Int = 0,
}

pub fn measure(snapshot: Snapshot) -> Fragmentation {
  var measured = Fragmentation {}, run = 0
  for cluster in snapshot.clusters {
    match cluster.place {
      :cached(_) => measured.cached += 1
      :pooled(:wholly_free) => measured.wholly_free += 1
      :pooled(:full) => measured.full += 1
      :pooled(:partly_used) => {
        measured.partly_used += 1
        measured.stranded += cluster.unallocated()
      }
    }

    for holder in cluster.holders {
      run = if holder is none { run + 1 } else { 0 }
      if run == 1 { measured.runs += 1 }
      measured.longest_run = max(measured.longest_run, run)
    }
  }

  measured
}
