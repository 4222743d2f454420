import sim

test "every lock is counted, and one in 17 is timed" {
  var traffic = Traffic {}
  for wait in [0ms, 1ms, 5ms] {
    for _ in 0..17 {
      asked = traffic.ask_for_lock()
      sim.sleep(wait)
      traffic.got_lock(asked)
    }
  }

  expect traffic == Traffic { shared_locks: 51, timed_locks: 3, long_waits: 2, waited: 6ms }
}

// A simulated sleep is rounded up to a millisecond, so these waits are given directly.
test "one tick of the clock isn't a long wait" {
  var traffic = Traffic {}
  for wait in [0us, 1us, 2us] { traffic.count_wait(wait) }
  expect traffic == Traffic { timed_locks: 3, long_waits: 1, waited: 3us }
}

test "adding to no traffic keeps every count" (traffic: Traffic) {
  var total = Traffic {}
  total.add(traffic)
  expect total == traffic
}
