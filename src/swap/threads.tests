// Simulated threads call the manager at the same time, in many orders.
import concurrency_check { Timing }
import cores
import ../cluster { Caller }
import ../fixtures { SmallDevice, device }
import ../layout { Slot }
import ../model { Answer, Model, Request, perform }
import ../shards { Shards }
import ../swap { Swap }

// These are so small that the workers keep running out, and taking each other's clusters.
const cramped_devices: List<Swap> = [
  device(5, cluster_size: 2, stripes: 2, workers: 3),  // a short last cluster
  device(1, cluster_size: 1, stripes: 1, workers: 3),  // one slot
  device(4, cluster_size: 1, stripes: 3, workers: 4),  // nothing to cache
  device(3, cluster_size: 4, stripes: 3, workers: 3),  // one cluster, and stripes with none
  device(6, cluster_size: 2, stripes: 1, workers: 3),  // one lock over the pool
  device(9, cluster_size: 3, stripes: 3, workers: 4),  // more workers than clusters
  device(5, cluster_size: 2, stripes: 2, workers: 3, reserved: 1),
  device(4, cluster_size: 2, stripes: 2, workers: 3, reserved: 2),  // nothing unreserved
]

// The answers match some sequential order

// Runs each worker's requests on a thread of its own, and expects that some order of all the calls
// explains their answers and what the device holds afterward.
fn expect_sequential(swap: Swap, scripts: [List<Request>]) {
  with Shards = swap.new_shards() {
    workers = List.filled_by(scripts.size, worker => worker)
    record = simulate(only: [], () => cores.map(workers, worker => {
      scripts[worker].map(request => recorded_call(swap, worker, request))
    }))

    calls = concurrency_check.merge(record + [[recorded_call(swap, 0, :inspect)]])
    expect calls.all(call => call.result is not none)
    start = Model.new(swap.layout)
    violation = concurrency_check.find_violation(start, calls, (edit model, call) => {
      call.result is some(answer) and model.accepts(call.request, answer)
    })

    expect violation is none
    expect swap.snapshot().find_fault(swap.layout.slots) is none
  }
}

fn recorded_call(
  swap: Swap,
  worker: Size,
  request: Request,
) -> concurrency_check.Call<Request, Answer> {
  concurrency_check.call(request, Timing {}, step => perform(swap, worker, step))
}

type Script = List<Request> where it.size <= 6
type Scripts = List<Script> where 2 <= it.size <= 4

test "concurrent calls match some sequential order" (a: Script, b: Script, c: Script) {
  expect_sequential(cramped_devices[0], [a, b, c])
}

test "concurrent calls match some sequential order on any small device" (
  generated: SmallDevice,
  scripts: Scripts,
) {
  expect_sequential(generated.swap(workers: scripts.size), scripts)
}

test "frees that chase a moving cluster match some sequential order" {
  expect_sequential(cramped_devices[each(0..cramped_devices.size)], [
    [:allocate(:ann), :give_back, :allocate(:ann), :give_back, :allocate(:ann)],
    [:allocate(:ann), :allocate(:ann), :free(:ann, 0), :allocate(:bo), :allocate(:bo)],
    [:free(:ann, 0), :free(:ann, 2), :allocate(:bo), :free(:ann, 0), :free(:ann, 4)],
  ])
}

test "workers that race for the last slots match some sequential order" {
  swap = cramped_devices[each(0..cramped_devices.size)]
  script: List<Request> = [:allocate(:ann), :give_back, :allocate(:ann), :inspect]
  expect_sequential(swap, List.filled(swap.workers, script))
}

test "huge pages that race with draws, frees and give-backs match some sequential order" {
  expect_sequential(cramped_devices[each(0..cramped_devices.size)], [
    [:allocate(:ann), :free(:ann, 0), :give_back, :allocate(:ann), :inspect],
    [:allocate(:ann), :free(:ann, 2), :huge(:bo), :free(:bo, 0), :free(:bo, 1)],
    [:huge(:bo), :inspect, :huge(:ann), :huge(:ann)],
  ])
}

test "a huge page's free that races with other frees and draws matches some sequential order" {
  expect_sequential(cramped_devices[each(0..cramped_devices.size)], [
    [:huge(:ann), :free_huge(:ann, 0), :huge(:ann), :free_huge(:ann, 2)],
    [:free_huge(:ann, 0), :free(:ann, 1), :inspect, :huge(:bo), :free_huge(:bo, 0)],
    [:allocate(:bo), :allocate(:bo), :inspect, :allocate(:bo), :allocate(:bo)],
  ])
}

test "pages that race with a reserved cluster's coming free match some sequential order" {
  swap = device(3, cluster_size: 1, stripes: 2, workers: 3, reserved: each(1, 2))
  expect_sequential(swap, [
    [:huge(:ann), :free(:ann, 2), :inspect, :huge(:ann), :free(:ann, 1)],
    [:huge(:bo), :huge(:bo), :free(:bo, 2)],
    [:allocate(:ann), :allocate(:ann), :free(:ann, 0), :allocate(:ann)],
  ])
}

// The rules hold at every step

// What the callers believe that they hold, which the manager never sees.
type Receipts { held: List<(Slot, Caller)> = [] }

fn Receipts.add(edit self, slot: Slot, caller: Caller) { @held.push((slot, caller)) }

fn Receipts.remove(edit self, slot: Slot, caller: Caller) {
  @held.retain(entry => entry != (slot, caller))
}

fn Receipts.list(self) -> List<(Slot, Caller)> uses nothing { @held }

locked port Held = Receipts { add, remove, list }

// Every slot has one place, and a caller's slot isn't also another's, or waiting in a cache.
fn has_single_owners(swap: Swap) -> Bool {
  snapshot = swap.snapshot()
  snapshot.find_fault(swap.layout.slots) is none
    and Held.list().all(((slot, caller)) => snapshot.holders()[slot] == caller)
}

fn adds_up(swap: Swap) -> Bool {
  totals = swap.snapshot().totals()
  totals.allocated + totals.cached + totals.free == swap.layout.slots
}

// Allocates three slots if it can, and frees them, with a give-back and a second free thrown in.
fn churn(swap: Swap, number: Size) {
  caller = Caller(u32(number))
  var worker = swap.worker(number), mine = List<Slot>()
  for round in 0..3 {
    if worker.allocate(caller) is some(slot) {
      Held.add(slot, caller)
      mine.push(slot)
    }

    if round == number { _ = perform(swap, (number + 1) % swap.workers, :give_back) }
  }

  for slot in mine {
    Held.remove(slot, caller)
    expect worker.free(caller, slot) == :freed
    expect worker.free(caller, slot) != :freed
  }
}

// Allocates a huge page if it can, and frees it.
fn churn_huge(swap: Swap, number: Size) {
  caller = Caller(u32(number))
  var worker = swap.worker(number)
  span = worker.allocate_huge(caller) else return
  for offset in 0..span.size { Held.add(span.first + offset, caller) }
  for offset in 0..span.size { Held.remove(span.first + offset, caller) }
  expect worker.free_huge(caller, span.first)
}

test "at every step, each slot has one owner and the slots add up" {
  swap = cramped_devices[each(0..cramped_devices.size)]
  with Shards = swap.new_shards(), Held = Receipts {} {
    always(
      () => has_single_owners(swap) and adds_up(swap),
      () => {
        simulate(only: [], () => cores.each(swap.workers, worker => {
          churn(swap, worker)
          churn_huge(swap, worker)
        }))
      },
    )

    for worker in 0..swap.workers { _ = perform(swap, worker, :give_back) }
    expect swap.snapshot().clusters.all(cluster => cluster.place == :pooled(:wholly_free))
  }
}
