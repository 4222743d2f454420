// Counts of how often a worker went beyond its own cache, and how long it waited for locks.

// Reading the clock costs more than a free lock does, so only some locks are timed, and fewest on
// the path that every operation takes. The numbers are prime so that they don't fall in step with a
// search of the stripes, or with a cluster's size.
pub const shared_one_in = 17
pub const own_one_in = 101

// The clock counts microseconds, so it may tick once even while a free lock is taken.
pub const long_wait = 2us

pub data Traffic {
  local_allocations: Int = 0,  // served by the worker's own cache
  whole_draws: Int = 0,
  partial_draws: Int = 0,
  recalls: Int = 0,
  recalled_clusters: Int = 0,
  shared_locks: Locks<shared_one_in> = Locks {},
  own_locks: Locks<own_one_in> = Locks {},  // of just the worker's own cache
}

pub fn Traffic.add(edit self, other: Traffic) {
  @local_allocations += other.local_allocations
  @whole_draws += other.whole_draws
  @partial_draws += other.partial_draws
  @recalls += other.recalls
  @recalled_clusters += other.recalled_clusters
  @shared_locks.add(other.shared_locks)
  @own_locks.add(other.own_locks)
}

// How often one kind of lock was taken, and the waits for a sample of those times.
pub data Locks<timed_one_in> {
  taken: Int = 0,  // An `atomic` block's locks count as one.
  timed: Int = 0,
  long_waits: Int = 0,    // among the timed locks
  waited: Duration = 0s,  // for the timed locks
}

// Call this just before taking a lock, and pass the result to `got_lock` once it's held.
pub fn Locks.ask_for_lock(edit self) -> MonotonicTime? {
  @taken += 1
  if @taken % timed_one_in == 0 { Clock.monotonic() } else { none }
}

pub fn Locks.got_lock(edit self, asked: MonotonicTime?) {
  if asked is some(start) { @count_wait(Clock.monotonic() - start) }
}

fn Locks.count_wait(edit self, wait: Duration) {
  @timed += 1
  @waited += wait
  if wait >= long_wait { @long_waits += 1 }
}

fn Locks.add(edit self, other: Locks<timed_one_in>) {
  @taken += other.taken
  @timed += other.timed
  @long_waits += other.long_waits
  @waited += other.waited
}
