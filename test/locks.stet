// Tries the locks on real threads, since neither a proof nor a simulation can see which of them a
// call waits for. It exits with 1 if a worker is held up by a lock that it shouldn't need.
import cores
import /src/cluster { Caller }
import /src/layout { Count, Layout }
import /src/shards { Shards }
import /src/swap { Swap, most_shards }
import /src/traffic { own_one_in }

const ann = Caller(1)

// When a thread began something, and when it had finished.
data Period { start: MonotonicTime, end: MonotonicTime }

type Periods { by_thread: Map<Int, Period> = Map() }

fn Periods.put(edit self, thread: Int, period: Period) { @by_thread[thread] = period }
fn Periods.of(self, thread: Int) -> Period { @by_thread.get(thread) else panic("both threads ran") }

locked port Seen = Periods { put, of }

fn spin_until(time: MonotonicTime) {
  while Clock.monotonic() < time {}
}

// Whether `action` can run from start to end while another thread holds these locks. A busy machine
// can spoil a try, so each one holds them for twice as long as the last.
fn runs_beside(keys: [Int], action: concurrent fn()) -> Bool {
  with Seen = Periods {} {
    for doublings in 0..11 {
      pause = 1ms * (1 << doublings)
      start = Clock.monotonic()
      cores.each(2, thread => {
        period = if thread == 0 {
          atomic Shards[..keys] { timed(() => spin_until(start + pause * 2)) }
        } else {
          spin_until(start + pause)
          timed(action)
        }

        Seen.put(thread, period)
      })

      held = Seen.of(0)
      acted = Seen.of(1)
      if held.start < acted.start and acted.end < held.end { return true }
    }
  }

  false
}

fn timed(action: fn()) -> Period {
  start = Clock.monotonic()
  action()
  Period { start, end: Clock.monotonic() }
}

// Half of the workers use their caches while the other half of the locks are held. Any two keys
// differ in some bit, so that tries each cache against every other shard.
fn are_caches_private(stripes: Count) -> Bool {
  workers = most_shards - stripes
  swap = Swap { layout: Layout { slots: 4 * workers, cluster_size: 4, stripes }, workers }
  keys = List.filled_by(most_shards, key => key)
  with Shards = swap.new_shards() {
    for number in 0..workers { allocate_and_free(swap, number) }

    bits = List.filled_by(16, n => 1 << n).filter(bit => bit < most_shards)
    bits.all(bit => [0, bit].all(side => {
      runs_beside(keys.filter(key => key & bit == side), () => {
        for number in 0..workers {
          if (stripes + number) & bit != side { allocate_and_free(swap, number) }
        }
      })
    }))
  }
}

// A worker draws a cluster, uses it up and draws another, while the locks of the other worker's
// cache and stripe are held.
fn are_draws_private() -> Bool {
  swap = Swap { layout: Layout { slots: 100, cluster_size: 1, stripes: 2 }, workers: 2 }
  with Shards = swap.new_shards() {
    runs_beside([1, 3], () => {
      var worker = swap.worker(0)
      for _ in 0..2 { _ = worker.allocate(ann) }
    })
  }
}

// The first call draws a cluster, and later ones find it in the cache. A lock that's timed is taken
// in another way, so this goes on until an allocation's and a free's have been.
fn allocate_and_free(swap: Swap, number: Size) {
  var worker = swap.worker(number)
  for _ in 0..own_one_in {
    slot = worker.allocate(ann) else panic("there's a cluster for each worker")
    _ = worker.free(ann, slot)
  }
}

fn main() -> u8 {
  for stripes in [1, 16, most_shards / 2, most_shards - 1] {
    if not are_caches_private(stripes) {
      Log.line("with {stripes} stripes, a worker needed another lock to use its own cache")
      return 1
    }
  }

  if not are_draws_private() {
    Log.line("a worker needed more than its cache and its stripe to change clusters")
    return 1
  }

  0
}
