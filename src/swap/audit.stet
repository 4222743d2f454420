// Looking at the whole device, and checking it at the end of a run.
part of swap

// Copies the whole device, and holds every worker up meanwhile.
pub fn Swap.snapshot(self) -> Snapshot {
  var clusters = List<ClusterView>()
  atomic Shards {
    for stripe in 0..@layout.stripes { clusters.append(Shards.view_pooled(stripe)) }
    for worker in 0..@workers {
      if Shards.view_cached(@cache_key(worker), worker) is some(view) { clusters.push(view) }
    }
  }

  clusters.sort_by(cluster => cluster.first)
  Snapshot { clusters }
}

// How a run left the device, and the traffic of all its workers.
pub data Ending { snapshot: Snapshot, traffic: Traffic }

// Ends a random load or a replay, and fails if the device doesn't pass its audit. `list_held` has
// to call its argument once for each slot that a caller believes that it holds.
pub fn Swap.finish(
  self,
  workers: [Worker],
  list_held: fn(fn(Caller, Slot) fails Fault) fails Fault,
) -> Ending {
  claim if succeeds { result.snapshot.find_fault(@layout.slots) is none }

  snapshot = @snapshot()
  snapshot.audit(@layout.slots, list_held)

  var traffic = Traffic {}
  for worker in workers { traffic.add(worker.traffic) }
  Ending { snapshot, traffic }
}
