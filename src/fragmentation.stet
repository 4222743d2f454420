// How scattered a device's unallocated slots are.
import ./snapshot { ClusterView, Snapshot }

pub data Fragmentation {
  // The clusters in the pool, and those in caches.
  wholly_free: Int = 0,
  partly_used: Int = 0,
  full: Int = 0,
  cached: Int = 0,
  // The free slots of the pool's partly used clusters, which can't be had as a whole cluster.
  scattered: Int = 0,
  // Runs of adjacent unallocated slots, which may cross from one cluster to the next.
  runs: Int = 0,
  longest_run: Int = 0,
}

spec fn is_free_in_pool(cluster: ClusterView) -> Bool {
  cluster.place is :pooled(_) and every holder in cluster.holders { holder is none }
}

pub fn measure(snapshot: Snapshot) -> Fragmentation {
  // After an audit, the wholly free clusters are just the pool's that nobody holds any of, and the
  // scattered slots are all the free ones of its other clusters.
  claim if every cluster in snapshot.clusters { cluster.is_counted_rightly() } {
    result.wholly_free == snapshot.clusters.count(cluster => is_free_in_pool(cluster))
  }

  claim if every cluster in snapshot.clusters { cluster.is_counted_rightly() } {
    result.scattered == snapshot.clusters.sum(cluster => {
      if cluster.place is :cached(_) or is_free_in_pool(cluster) {
        0
      } else {
        cluster.holders.count(holder => holder is none)
      }
    })
  }

  var measured = Fragmentation {}, run = 0
  for cluster in snapshot.clusters {
    match cluster.place {
      :cached(_) => measured.cached += 1
      :pooled(:wholly_free) => measured.wholly_free += 1
      :pooled(:full) => measured.full += 1
      :pooled(:partly_used) => {
        measured.partly_used += 1
        measured.scattered += cluster.unallocated()
      }
    }

    for holder in cluster.holders {
      run = if holder is none { run + 1 } else { 0 }
      if run == 1 { measured.runs += 1 }
      measured.longest_run = max(measured.longest_run, run)
    }
  }

  measured
}
