// The load generator. Each worker's thread pages batches of slots out and in, at random.
import cores
import random
import ./cluster { Caller }
import ./layout { Slot }
import ./shards { Shards }
import ./snapshot { Fault }
import ./swap { Ending, Swap, Worker }

// After one batch in this many, a worker frees the batch's last slot a second time.
const second_free_one_in = 16

pub type Positive = Int where it >= 1

pub data Load {
  operations: Size,  // allocations and frees for each worker, apart from second frees
  fill: Positive,    // the percentage of the device that the workers try to hold between them
  batch: Positive,   // the most slots in a batch
  seed: Int,
}

// How many slots each worker tries to hold, rounded down but at least 1. A fill has no upper limit,
// so this may not fit in an Int.
pub fn share(swap: Swap, fill: Positive) -> i128 {
  max(i128(swap.layout.slots) * fill / 100 / swap.workers, 1)
}

// Whether every worker could hold a batch of this size without going over the fill. A batch of one
// slot always fits, since there's none smaller.
pub spec fn fits_share(swap: Swap, fill: Int, batch: Int) -> Bool {
  batch <= 1 or 100 * batch * swap.workers <= swap.layout.slots * fill
}

pub data Tally { allocated: Int = 0, device_full: Int = 0, freed: Int = 0, second_frees: Int = 0 }

pub data Outcome { tally: Tally, elapsed: Duration, ending: Ending }

// One thread's part of the load. Each thread is a caller of its own.
type Driver {
  worker: Worker,
  caller: Caller,
  rng: random.Rng,
  batches: List<List<Slot>> = [],
  tally: Tally = Tally {},
}

fn Driver.new(swap: Swap, number: Size, seed: Int) -> Driver {
  Driver {
    worker: swap.worker(number),
    caller: Caller(u32(number)),
    rng: random.stream(seed, number),
  }
}

// A worker is as likely to page out as in when it holds its share, and drifts back toward that.
fn Driver.work(edit self, swap: Swap, load: Load) {
  exact_share = F64(swap.layout.slots) * F64(load.fill) / 100.0 / F64(swap.workers)
  var left = load.operations
  while left > 0 {
    held = @tally.allocated - @tally.freed
    left -= if @rng.float() >= F64(held) / (2.0 * exact_share) {
      count = 1 + @rng.below(load.batch)
      @page_out(min(count, left))
    } else {
      @page_in(left)
    }
  }
}

// Allocates a batch, which ends early if the device is full. Returns the number of operations.
fn Driver.page_out(edit self, count: Size) -> Size {
  claim Worker.allocate.calls.size <= count

  var batch = List<Slot>(), operations = 0
  while operations < count {
    operations += 1
    slot = @worker.allocate(@caller) else {
      @tally.device_full += 1
      break
    }

    batch.push(slot)
  }

  @tally.allocated += batch.size
  if not batch.is_empty() { @batches.push(batch) }
  operations
}

// Frees a random batch, or `limit` slots of it. Returns the number of operations.
fn Driver.page_in(edit self, limit: Size) -> Size {
  var batch = @batches.swap_remove(@rng.below(@batches.size))
  if batch.size > limit { @batches.push(batch.split_off(limit)) }

  for slot in batch {
    if @worker.free(@caller, slot) is not :freed { fail Fault.wrong_holder(slot) }
  }

  @tally.freed += batch.size
  if @rng.below(second_free_one_in) == 0 {
    slot = batch[batch.size - 1]
    if @worker.free(@caller, slot) is :freed { fail Fault.freed_twice(slot) }
    @tally.second_frees += 1
  }

  batch.size
}

// The drivers whose threads have finished.
type Roll { drivers: List<Driver> = [] }

fn Roll.add(edit self, take driver: Driver) { @drivers.push(driver) }
fn Roll.take_all(edit self) -> List<Driver> { replace(edit @drivers, []) }

locked port Finished = Roll { add, take_all }

// Runs the load on a new device, and fails if the manager is seen to break a rule.
pub fn run(swap: Swap, load: Load) -> Outcome {
  proved require fits_share(swap, load.fill, load.batch)

  // Slots are only allocated in batches, and none is larger than a worker's share.
  claim never uses Worker.allocate except [Driver.page_out]
  claim before Driver.page_out(_, count) {
    count <= load.batch and fits_share(swap, load.fill, count)
  }

  claim if succeeds { result.ending.snapshot.find_fault(swap.layout.slots) is none }

  with Shards = swap.new_shards(), Finished = Roll {} {
    start = Clock.monotonic()
    cores.each(swap.workers, number => {
      var driver = Driver(swap, number, load.seed)
      driver.work(swap, load)
      Finished.add(driver)
    })

    elapsed = Clock.monotonic() - start
    drivers = Finished.take_all()
    ending = swap.finish(drivers.map(driver => driver.worker), holds => list_held(drivers, holds))
    Outcome { tally: total_tally(drivers), elapsed, ending }
  }
}

fn list_held(drivers: [Driver], holds: fn(Caller, Slot) fails Fault) {
  for driver in drivers {
    for batch in driver.batches {
      for slot in batch { holds(driver.caller, slot) }
    }
  }
}

fn total_tally(drivers: [Driver]) -> Tally {
  Tally {
    allocated: drivers.sum(driver => driver.tally.allocated),
    device_full: drivers.sum(driver => driver.tally.device_full),
    freed: drivers.sum(driver => driver.tally.freed),
    second_frees: drivers.sum(driver => driver.tally.second_frees),
  }
}
