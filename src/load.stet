// The load generator. Each worker's thread pages batches of slots out and in, at random.
import cores
import random
import ./cluster { Caller }
import ./layout { Count, Slot }
import ./shards { Shards }
import ./snapshot { Fault, Snapshot }
import ./swap { Swap }

// After one batch in this many, a worker frees the batch's last slot a second time.
const second_free_one_in = 16

pub data Load {
  operations: Size,  // allocations and frees for each worker, apart from second frees
  fill: Count,       // the percentage of the device that the workers try to hold between them
  batch: Count,      // the most slots in a batch
  seed: Int,
}

pub data Tally { allocated: Int = 0, device_full: Int = 0, freed: Int = 0, refused: Int = 0 }

pub data Outcome { tally: Tally, elapsed: Duration, snapshot: Snapshot }

type Worker {
  number: Size,
  rng: random.Rng,
  batches: List<List<Slot>> = [],
  tally: Tally = Tally {},
}

fn Worker.caller(self) -> Caller { Caller(u32(@number)) }

// A worker is as likely to page out as in when it holds its share, and drifts back toward that.
fn Worker.work(edit self, swap: Swap, load: Load) {
  share = F64(swap.layout.slots) * F64(load.fill) / 100.0 / F64(swap.workers)
  var left = load.operations
  while left > 0 {
    held = @tally.allocated - @tally.freed
    left -= if @rng.float() >= F64(held) / (2.0 * share) {
      count = 1 + @rng.below(load.batch)
      @page_out(swap, min(count, left))
    } else {
      @page_in(swap, left)
    }
  }
}

// Allocates a batch, which ends early if the device is full. Returns the number of operations.
fn Worker.page_out(edit self, swap: Swap, count: Size) -> Size {
  var batch = List<Slot>(), operations = 0
  while operations < count {
    operations += 1
    slot = swap.allocate(@number, @caller()) else {
      @tally.device_full += 1
      break
    }

    batch.push(slot)
  }

  @tally.allocated += batch.size
  if not batch.is_empty() { @batches.push(batch) }
  operations
}

// Frees a random batch, or `limit` slots of it. Returns the number of operations.
fn Worker.page_in(edit self, swap: Swap, limit: Size) -> Size {
  var batch = @batches.swap_remove(@rng.below(@batches.size))
  if batch.size > limit { @batches.push(batch.split_off(limit)) }

  for slot in batch {
    if swap.free(@number, @caller(), slot) is not :freed { fail Fault.wrong_holder(slot) }
  }

  @tally.freed += batch.size
  if @rng.below(second_free_one_in) == 0 {
    slot = batch[batch.size - 1]
    if swap.free(@number, @caller(), slot) is :freed { fail Fault.freed_twice(slot) }
    @tally.refused += 1
  }

  batch.size
}

// The workers whose threads have finished.
type Roll { workers: List<Worker> = [] }

fn Roll.add(edit self, take worker: Worker) { @workers.push(worker) }
fn Roll.take_all(edit self) -> List<Worker> { replace(edit @workers, []) }

locked port Finished = Roll { add, take_all }

// Runs the load on a new device, and fails if the manager is seen to break a rule.
pub fn run(swap: Swap, load: Load) -> Outcome {
  with Shards = swap.new_shards(), Finished = Roll {} {
    start = Clock.monotonic()
    cores.each(swap.workers, number => {
      var worker = Worker { number, rng: random.stream(load.seed, number) }
      worker.work(swap, load)
      Finished.add(worker)
    })

    elapsed = Clock.monotonic() - start
    workers = Finished.take_all()
    snapshot = swap.snapshot()
    audit(snapshot, swap.layout.slots, workers)
    Outcome { tally: total_tally(workers), elapsed, snapshot }
  }
}

// Checks the device, and compares it with what the workers believe that they hold.
fn audit(snapshot: Snapshot, slots: Size, workers: [Worker]) {
  if snapshot.find_fault(slots) is some(fault) { fail fault }

  var believed = List<Caller?>.filled(slots, none)
  for worker in workers {
    for batch in worker.batches {
      for slot in batch {
        if slot >= slots { fail Fault.beyond_device(slot) }
        if believed[slot] is not none { fail Fault.two_owners(slot) }
        believed[slot] = worker.caller()
      }
    }
  }

  for slot, holder in snapshot.holders() {
    if holder != believed[slot] { fail Fault.wrong_holder(slot) }
  }
}

fn total_tally(workers: [Worker]) -> Tally {
  Tally {
    allocated: workers.sum(worker => worker.tally.allocated),
    device_full: workers.sum(worker => worker.tally.device_full),
    freed: workers.sum(worker => worker.tally.freed),
    refused: workers.sum(worker => worker.tally.refused),
  }
}
