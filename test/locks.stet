// Tries the locks on real threads, since neither a proof nor a simulation can see which of them a
// call waits for. It exits with 1 if a worker is held up by a lock that it shouldn't need, or if a
// timed wait leaves out some of the time that it was held up.
import cores
import /src/cluster { Caller }
import /src/layout { Count, Layout }
import /src/shards { Shards }
import /src/swap { Swap, Worker, most_shards }
import /src/traffic { own_one_in, shared_one_in }

const ann = Caller(1)
const bo = Caller(2)

// When a thread began something, and when it had finished.
data Period { start: MonotonicTime, end: MonotonicTime }

type Periods { by_thread: Map<Int, Period> = Map() }

fn Periods.put(edit self, thread: Int, period: Period) { @by_thread[thread] = period }
fn Periods.of(self, thread: Int) -> Period { @by_thread.get(thread) else panic("both threads ran") }

locked port Seen = Periods { put, of }

fn spin_until(time: MonotonicTime) {
  while Clock.monotonic() < time {}
}

// Whether `action` can run from start to end while another thread holds these locks. A busy machine
// can spoil a try, so each one holds them for twice as long as the last.
fn runs_beside(keys: [Int], action: concurrent fn()) -> Bool {
  with Seen = Periods {} {
    for doublings in 0..11 {
      pause = 1ms * (1 << doublings)
      start = Clock.monotonic()
      cores.each(2, thread => {
        period = if thread == 0 {
          atomic Shards[..keys] { timed(() => spin_until(start + pause * 2)) }
        } else {
          spin_until(start + pause)
          timed(action)
        }

        Seen.put(thread, period)
      })

      held = Seen.of(0)
      acted = Seen.of(1)
      if held.start < acted.start and acted.end < held.end { return true }
    }
  }

  false
}

fn timed(action: fn()) -> Period {
  start = Clock.monotonic()
  action()
  Period { start, end: Clock.monotonic() }
}

// Half of the workers use their caches while the other half of the locks are held. Any two keys
// differ in some bit, so that tries each cache against every other shard.
fn are_caches_private(stripes: Count) -> Bool {
  workers = most_shards - stripes
  swap = Swap { layout: Layout { slots: 4 * workers, cluster_size: 4, stripes }, workers }
  keys = List.filled_by(most_shards, key => key)
  with Shards = swap.new_shards() {
    for number in 0..workers { allocate_and_free(swap, number) }

    bits = List.filled_by(16, n => 1 << n).filter(bit => bit < most_shards)
    bits.all(bit => [0, bit].all(side => {
      runs_beside(keys.filter(key => key & bit == side), () => {
        for number in 0..workers {
          if (stripes + number) & bit != side { allocate_and_free(swap, number) }
        }
      })
    }))
  }
}

// A worker draws a cluster, uses it up and draws another, while the locks of the other worker's
// cache and stripe are held.
fn are_draws_private() -> Bool {
  swap = Swap { layout: Layout { slots: 100, cluster_size: 1, stripes: 2 }, workers: 2 }
  with Shards = swap.new_shards() {
    runs_beside([1, 3], () => {
      var worker = swap.worker(0)
      for _ in 0..2 { _ = worker.allocate(ann) }
    })
  }
}

// A huge page that its worker's stripe can serve needs no other lock, to go out or to come back in.
fn are_huge_pages_private(reserved: Size) -> Bool {
  swap = Swap {
    layout: Layout { slots: 100, cluster_size: 1, stripes: 2, reserved_clusters: reserved },
    workers: 2,
  }

  with Shards = swap.new_shards() {
    runs_beside([1, 2, 3], () => {
      var worker = swap.worker(0)
      span = worker.allocate_huge(ann) else panic("the stripe has a free cluster")
      _ = worker.free_huge(ann, span.first)
    })
  }
}

// The first call draws a cluster, and later ones find it in the cache. A lock that's timed is taken
// in another way, so this goes on until an allocation's and a free's have been.
fn allocate_and_free(swap: Swap, number: Size) {
  var worker = swap.worker(number)
  for _ in 0..own_one_in {
    slot = worker.allocate(ann) else panic("there's a cluster for each worker")
    _ = worker.free(ann, slot)
  }
}

const two_slots = Swap { layout: Layout { slots: 2, cluster_size: 1, stripes: 1 }, workers: 2 }

// Puts slot 0 in worker 1's cache, and returns worker 0.
fn start_tour() -> Worker {
  var other = two_slots.worker(1)
  _ = other.allocate(bo)
  two_slots.worker(0)
}

// Takes a lock at every place where the code in src/swap/ times one. A new place has to be added
// here.
fn tour(edit worker: Worker) {
  _ = worker.free(ann, 0)  // This follows the cluster to the other cache.
  _ = worker.allocate(ann)  // This draws slot 1's cluster.
  _ = worker.allocate(ann)  // This gives it back, asks if the device is full, and makes a recall.
  _ = worker.allocate_huge(ann)  // This tries the stripe, and then takes every lock.
  _ = worker.free_huge(bo, 0)
}

type Kind = own | shared

// Returns a worker that's going to time the tour's `nth` lock of this kind, and no other. It gets
// there by calls that change nothing, and that each take one lock of that kind.
fn ready_to_time(kind: Kind, nth: Int) -> Worker {
  var worker = start_tour()
  match kind {
    :own => for _ in nth..own_one_in { worker.give_back() }
    :shared => for _ in nth..shared_one_in { _ = worker.free(ann, 1) }
  }

  worker
}

fn locks_in_tour(kind: Kind) -> Int {
  with Shards = two_slots.new_shards() {
    var worker = start_tour()
    tour(edit worker)
    match kind {
      :own => worker.traffic.own_locks.taken
      :shared => worker.traffic.shared_locks.taken
    }
  }
}

// A worker first reads the clock as it asks for the lock that it times. This keeps it there until
// `resume`, so that another thread can take that lock after the worker has had the earlier ones.
type PausingClock { resume: MonotonicTime, asked: MonotonicTime? = none }

PausingClock is Clock {
  forward now, monotonic_micros

  fn monotonic(edit self) -> MonotonicTime {
    spin_until(@resume)
    time = Clock.monotonic()
    if @asked is none { @asked = time }
    time
  }
}

// Returns the wait that the worker recorded for the tour's `nth` lock of this kind.
fn timed_wait(kind: Kind, nth: Int, resume: MonotonicTime) -> Period {
  var worker = ready_to_time(kind, nth), clock = PausingClock { resume }
  with Clock = edit clock { tour(edit worker) }

  asked = clock.asked else panic("a lock was timed")
  waited = match kind {
    :own => worker.traffic.own_locks.waited
    :shared => worker.traffic.shared_locks.waited
  }

  Period { start: asked, end: asked + waited }
}

// Whether a wait that begins while another thread holds every lock lasts until that thread lets go.
// A try only counts if the wait did begin then, so a busy machine can't make one look too short.
fn is_wait_whole(kind: Kind, nth: Int) -> Bool {
  for doublings in 0..11 {
    pause = 1ms * (1 << doublings)
    with Shards = two_slots.new_shards(), Seen = Periods {} {
      start = Clock.monotonic()
      cores.each(2, thread => {
        period = if thread == 0 {
          spin_until(start + pause)
          atomic Shards { timed(() => spin_until(start + pause * 4)) }
        } else {
          timed_wait(kind, nth, resume: start + pause * 2)
        }

        Seen.put(thread, period)
      })

      held = Seen.of(0)
      wait = Seen.of(1)
      if held.start < wait.start < held.end { return wait.end >= held.end }
    }
  }

  false
}

fn main() -> u8 {
  for stripes in [1, 16, most_shards / 2, most_shards - 1] {
    if not are_caches_private(stripes) {
      Log.line("with {stripes} stripes, a worker needed another lock to use its own cache")
      return 1
    }
  }

  if not are_draws_private() {
    Log.line("a worker needed more than its cache and its stripe to change clusters")
    return 1
  }

  if not are_huge_pages_private(reserved: 0) or not are_huge_pages_private(reserved: 50) {
    Log.line("a worker needed more than its stripe for a huge page")
    return 1
  }

  for kind in Kind.all {
    for nth in 1..=locks_in_tour(kind) {
      if not is_wait_whole(kind, nth) {
        Log.line("the timing of the tour's {kind} lock {nth} missed some of the wait")
        return 1
      }
    }
  }

  0
}
