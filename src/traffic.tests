import sim

test "every lock is counted, and one in 17 is timed" {
  var locks = Locks<17> {}
  for wait in [0ms, 1ms, 5ms] {
    for _ in 0..17 {
      asked = locks.ask_for_lock()
      sim.sleep(wait)
      locks.got_lock(asked)
    }
  }

  expect locks == Locks { taken: 51, timed: 3, long_waits: 2, waited: 6ms }
}

// A simulated sleep is rounded up to a millisecond, so these waits are given directly.
test "one tick of the clock isn't a long wait" {
  var locks = Locks<17> {}
  for wait in [0us, 1us, 2us] { locks.count_wait(wait) }
  expect locks == Locks { timed: 3, long_waits: 1, waited: 3us }
}

test "adding to no traffic keeps every count" (traffic: Traffic) {
  var total = Traffic {}
  total.add(traffic)
  expect total == traffic
}
