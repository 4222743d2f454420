import ./fixtures { SmallDevice, WorkerNumber }
import ./model { Request, perform }

// The proofs about a Device only apply to the program if this holds.
test "a Device behaves as the locked shards do" (
  generated: SmallDevice,
  steps: List<(WorkerNumber, Request)>,
) {
  swap = generated.swap()
  locked_trail = with Shards = swap.new_shards() {
    steps.map(((worker, request)) => (perform(swap, worker, request), swap.snapshot()))
  }

  unlocked_trail = with Shards = Device { swap, shards: swap.new_shards() } {
    steps.map(((worker, request)) => (perform(swap, worker, request), swap.snapshot()))
  }

  expect unlocked_trail == locked_trail
}
