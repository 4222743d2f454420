import ./layout { Layout }
import ./model { Request, Reserving, perform, with_reserve }

type Few = Int where 1 <= it <= 3
type WorkerNumber = Int where 0 <= it < 3

// The proofs about a Device only apply to the program if this holds.
test "a Device behaves as the locked shards do" (
  cluster_size: Few,
  stripes: Few,
  reserving: Reserving,
  steps: List<(WorkerNumber, Request)>,
) {
  layout = Layout { slots: 5, cluster_size, stripes }
  swap = with_reserve(Swap { layout, workers: 3 }, reserving)
  locked_trail = with Shards = swap.new_shards() {
    steps.map(((worker, request)) => (perform(swap, worker, request), swap.snapshot()))
  }

  unlocked_trail = with Shards = Device { swap, shards: swap.new_shards() } {
    steps.map(((worker, request)) => (perform(swap, worker, request), swap.snapshot()))
  }

  expect unlocked_trail == locked_trail
}
