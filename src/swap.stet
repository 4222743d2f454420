// The swap-space manager. A cluster is always in exactly one shard, either its home stripe or a
// worker's cache, and only moves in an `atomic` block that holds both.
//
// This file sets up a device and its workers, and each other job has a part in swap/.
part swap/allocating, swap/freeing, swap/huge, swap/moves, swap/recalls, swap/audit

// Only proofs use these two.
part swap/searched, swap/steps

import ./cluster { Caller, Freeing }
import ./layout { Count, Layout, Slot, Span, Zone }
import ./shards { Loan, Shard, Shards }
import ./snapshot { ClusterView, Fault, Snapshot }
import ./stripe { Lookup, Stripe, Want }
import ./traffic { Traffic }

// In a longer list of shards, the runtime gives two of them the same lock. Its manual only promises
// 128, so test/locks.stet tries this many on real threads.
pub const most_shards = 256

// Each stripe and each cache has a lock of its own.
pub data Swap { layout: Layout, workers: Count } where layout.stripes + workers <= most_shards

// Returns the state of an unused device, to provide `Shards` with.
pub fn Swap.new_shards(self) -> List<Shard> {
  var shards = List<Shard>()
  for stripe in 0..@layout.stripes {
    shards.push(:stripe(Stripe.new(@layout.spans_in(stripe), @layout.reserved_slots())))
  }

  for _ in 0..@workers { shards.push(:cache(none)) }
  shards
}

// A stripe's key is its number, and the caches come after the stripes.
fn Swap.cache_key(self, worker: Size) -> Int {
  require worker < @workers  // A larger key would wrap around to a stripe.

  @layout.stripes + worker
}

// A thread's way in to the manager. Only one thread at a time may allocate under each number.
//
// A worker counts each lock in its `traffic`, by calling `ask_for_lock` just before it and
// `got_lock` once it's held. That's `own_locks` for its own cache's alone, and else `shared_locks`.
// A new lock needs one of these three shapes, and a place in test/locks.stet's `tour`.
// - Always in a block, as in `free_huge`. This is the usual shape, and the only one for a step of
//   several calls or locks. `got_lock` comes first in the `atomic` block, so that the wait leaves
//   out the work.
// - With no block, as in `can_draw`, for one short call that only reads. Such calls share a lock,
//   and a block would make them take turns. `got_lock` follows the call.
// - In a block only when it's timed, as in `allocate_own`, for one call that edits and that most
//   operations make. A block doubles the cost of such a call, so an untimed one goes without.
pub type Worker { swap: Swap, number: Size, cache: Int, pub readonly traffic: Traffic = Traffic {} }
  claim @number < @swap.workers and @cache == @swap.layout.stripes + @number

// Workers are numbered from 0.
pub fn Swap.worker(self, number: Size) -> Worker {
  Worker { swap: self, number, cache: @cache_key(number) }
}

// Each worker begins at a stripe of its own, so most of its slots come from there, and its frees
// seldom meet another worker's.
fn Worker.stripe_to_try(self, step: Size) -> Size { (@number + step) % @swap.layout.stripes }
