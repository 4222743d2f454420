// Looking at the whole device.
part of swap

// Copies the whole device, and holds every worker up meanwhile.
pub fn Swap.snapshot(self) -> Snapshot {
  var clusters = List<ClusterView>()
  atomic Shards {
    for stripe in 0..@layout.stripes { clusters.append(Shards.view_pooled(stripe)) }
    for worker in 0..@workers {
      if Shards.view_cached(@cache_key(worker), worker) is some(view) { clusters.push(view) }
    }
  }

  clusters.sort_by(cluster => cluster.first)
  Snapshot { clusters }
}
