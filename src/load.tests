import ./layout { Count, Layout }
import ./snapshot { view }

fn device(slots: Count, workers: Count) -> Swap {
  Swap { layout: Layout { slots, cluster_size: 4, stripes: 2 }, workers }
}

test "each worker makes its operations, and holds what it hasn't freed" (seed: u8) {
  load = Load { operations: 25, fill: each(1, 60, 300), batch: 5, seed }
  outcome = simulate(only: [], () => run(device(14, 3), load))
  tally = outcome.tally
  expect tally.allocated + tally.device_full + tally.freed == 75
  expect outcome.snapshot.totals().allocated == tally.allocated - tally.freed

  traffic = outcome.traffic
  expect traffic.local_allocations + traffic.whole_draws + traffic.partial_draws == tally.allocated
}

test "the workers settle near the fill that was asked for" {
  outcome = run(device(1000, 2), Load { operations: 4000, fill: 50, batch: 2, seed: 1 })
  expect 430 <= outcome.snapshot.totals().allocated <= 570
  expect outcome.tally.device_full == 0 and outcome.tally.refused > 0
}

test "a fill of over 100% runs into the end of the device" {
  outcome = run(device(20, 2), Load { operations: 200, fill: 300, batch: 2, seed: 1 })
  expect outcome.tally.device_full > 0
}

fn holding(number: Size, take slots: List<Slot>) -> Driver {
  Driver { ..Driver(device(4, 2), number, 0), batches: [slots] }
}

test "the audit finds workers that disagree with the device, or with each other" {
  snapshot = Snapshot { clusters: [view(0, "xx..", :cached(0))] }  // Worker 1 holds these two.
  expect audit(snapshot, 4, [holding(1, [0, 1])]) succeeds
  expect audit(snapshot, 5, [holding(1, [0, 1])]) fails :lost(4)
  expect audit(snapshot, 4, [holding(1, [0, 1]), holding(0, [1])]) fails :two_owners(1)
  expect audit(snapshot, 4, [holding(1, [0]), holding(0, [1])]) fails :wrong_holder(1)
  expect audit(snapshot, 4, [holding(1, [0])]) fails :wrong_holder(1)
  expect audit(snapshot, 4, [holding(1, [0, 1, 2])]) fails :wrong_holder(2)
  expect audit(snapshot, 4, [holding(1, [0, 1, 4])]) fails :beyond_device(4)
}
