import ./cluster { Freeing }
import ./fixtures { device }
import ./snapshot { Snapshot, view }

test "each worker makes its operations, and holds what it hasn't freed" (seed: u8) {
  (fill, batch) = each((1, 1), (60, 2), (300, 5))
  load = Load { operations: 25, fill, batch, seed }
  swap = device(14, cluster_size: 4, stripes: 2, workers: 3)
  outcome = simulate(only: [], () => run(swap, load))
  tally = outcome.tally
  expect tally.allocated + tally.device_full + tally.freed == 75
  expect outcome.ending.snapshot.totals().allocated == tally.allocated - tally.freed

  traffic = outcome.ending.traffic
  expect traffic.local_allocations + traffic.whole_draws + traffic.partial_draws == tally.allocated
}

test "the workers settle near the fill that was asked for" {
  swap = device(1000, cluster_size: 4, stripes: 2, workers: 2)
  outcome = run(swap, Load { operations: 4000, fill: 50, batch: 2, seed: 1 })
  expect 430 <= outcome.ending.snapshot.totals().allocated <= 570
  expect outcome.tally.device_full == 0 and outcome.tally.second_frees > 0
}

test "a fill of over 100% runs into the end of the device" {
  swap = device(20, cluster_size: 4, stripes: 2, workers: 2)
  outcome = run(swap, Load { operations: 200, fill: 300, batch: 2, seed: 1 })
  expect outcome.tally.device_full > 0
}

// With one cluster and one worker, each free is one call of `Shards.free_cached`. There's a slot
// for every operation, so a run takes the same course even if its frees are faked.
const one_cluster = device(400, cluster_size: 400, stripes: 1, workers: 1)

const light_load = Load { operations: 400, fill: 3, batch: 2, seed: 1 }

test "the frees and second frees that are counted were really made" {
  tally = run(one_cluster, light_load).tally
  expect tally.second_frees > 0
  expect Shards.free_cached.calls.count(call => call.result == some(:freed)) == tally.freed
  expect Shards.free_cached.calls.count(call => call.result == some(:not_allocated))
    == tally.second_frees
}

test "a run fails if the manager accepts a second free" {
  _ = run(one_cluster, light_load)
  frees = Shards.free_cached.calls
  at = frees.find_where(call => call.result != some(:freed)) else panic("there's a second free")

  // The fault names the slot that had just been freed.
  for _ in 0..=at { Shards.free_cached.answer_next(:freed) }
  expect run(one_cluster, light_load) fails :freed_twice(slot)
    and slot == Shards.free_cached.calls[frees.size + at - 1].args.slot
}

test "a run fails if the manager refuses a worker's own slot" {
  Shards.free_cached.answer_next(each(Freeing.not_allocated, Freeing.held_by_another))
  expect run(one_cluster, light_load) fails :wrong_holder(_)
}

const four_slots = device(4, cluster_size: 4, stripes: 2, workers: 1)

test "a run ends with an audit of the device" {
  Shards.view_pooled.answer_next([view(0, "x...", :pooled(:wholly_free))])
  expect run(four_slots, Load { ..light_load, operations: 0, batch: 1 }) fails :miscounted(0)
}

test "a run ends by comparing the device with what the workers hold" {
  Shards.view_cached.answer_next(view(0, "....", :cached(0)))
  expect run(four_slots, Load { ..light_load, operations: 1, batch: 1 }) fails :wrong_holder(0)
}

test "each worker's choices depend on the seed and on its own number" {
  // With so much room, nothing but a worker's own choices decides how many slots it has each time.
  swap = device(400, cluster_size: 4, stripes: 2, workers: 3)
  var histories = Set<List<Int>>()
  for seed in [-1, 0, 1, 2] {
    runs = [10, 20, 30, 40].map(operations => {
      run(swap, Load { operations, fill: 30, batch: 5, seed }).ending.snapshot.holders()
    })

    for number in 0..3 {
      histories.add(runs.map(holders => holders.count(holder => holder == Caller(u32(number)))))
    }
  }

  expect histories.size == 12
}

fn holding(number: Size, take slots: List<Slot>) -> Driver {
  swap = device(4, cluster_size: 4, stripes: 2, workers: 2)
  Driver { ..Driver(swap, number, 0), batches: [slots] }
}

fn audit(snapshot: Snapshot, slots: Size, drivers: [Driver]) {
  snapshot.audit(slots, holds => list_held(drivers, holds))
}

test "the audit finds workers that disagree with the device, or with each other" {
  snapshot = Snapshot { clusters: [view(0, "xx..", :cached(0))] }  // Worker 1 holds these two.
  expect audit(snapshot, 4, [holding(1, [0, 1])]) succeeds
  expect audit(snapshot, 5, [holding(1, [0, 1])]) fails :lost(4)
  expect audit(snapshot, 4, [holding(1, [0, 1]), holding(0, [1])]) fails :two_owners(1)
  expect audit(snapshot, 4, [holding(1, [0]), holding(0, [1])]) fails :wrong_holder(1)
  expect audit(snapshot, 4, [holding(1, [0])]) fails :wrong_holder(1)
  expect audit(snapshot, 4, [holding(1, [0, 1, 2])]) fails :wrong_holder(2)
  expect audit(snapshot, 4, [holding(1, [0, 1, 4])]) fails :beyond_device(4)
}
