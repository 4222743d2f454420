import concurrency_check { Timing }
import cores
import ./model { Answer, Model, Request, perform }
import ./snapshot { Totals, view }

const ann = Caller(1)
const bo = Caller(2)

// Three clusters, which start at slots 0, 4 and 8.
const small = Swap { layout: Layout { slots: 12, cluster_size: 4, stripes: 2 }, workers: 3 }

fn allocate_many(number: Size, count: Size) -> List<Slot?> {
  var worker = small.worker(number)
  List.filled_by(count, _ => worker.allocate(ann))
}

fn Swap.free(self, number: Size, caller: Caller, slot: Int) -> Freeing {
  var worker = @worker(number)
  worker.free(caller, slot)
}

fn Swap.give_back(self, number: Size) -> ignorable Loan? {
  var worker = @worker(number)
  worker.give_back()
}

test "each worker takes a whole cluster of its own" with Shards = small.new_shards() {
  expect allocate_many(0, 2) == [0, 1]
  expect allocate_many(1, 2) == [4, 5]
  expect allocate_many(0, 3) == [2, 3, 8]
}

test "a worker uses only its own cache until its cluster is used up"
    with Shards = small.new_shards() {
  expect allocate_many(0, 4) == [0, 1, 2, 3]
  expect small.free(0, ann, 2) == :freed
  expect allocate_many(0, 1) == [2]
  expect Shards.lend.calls.size == 1
  expect Shards.take_back never called
  expect Shards.free_pooled never called
}

test "a freed slot goes back to its cluster in another worker's cache"
    with Shards = small.new_shards() {
  expect allocate_many(0, 4) == [0, 1, 2, 3]
  expect small.free(1, ann, 1) == :freed
  expect allocate_many(1, 1) == [4]
  expect allocate_many(0, 1) == [1]
}

test "a partly used cluster is drawn only when no cluster is wholly free"
    with Shards = small.new_shards() {
  expect allocate_many(0, 1) == [0]
  expect small.give_back(0) == Loan { first: 0, drawn_as: :wholly_free }
  expect small.give_back(0) is none
  expect allocate_many(1, 9) == [4, 5, 6, 7, 8, 9, 10, 11, 1]
}

test "a slot that isn't the caller's can't be freed" with Shards = small.new_shards() {
  expect allocate_many(0, 5) == [0, 1, 2, 3, 8]
  worker = each(0, 1)
  for slot in [4, 9, 12, -1, Int.max_value(), Int.min_value()] {
    expect small.free(worker, ann, slot) == :not_allocated
  }

  for slot in [0, 8] {
    expect small.free(worker, bo, slot) == :held_by_another
    expect small.free(worker, ann, slot) == :freed
    expect small.free(worker, ann, slot) == :not_allocated
  }
}

test "a snapshot shows where each cluster is, and who holds its slots"
    with Shards = small.new_shards() {
  expect allocate_many(0, 5) == [0, 1, 2, 3, 8]
  expect small.free(1, ann, 1) == :freed
  expect small.snapshot().clusters == [
    view(0, "x.xx", :pooled(:partly_used)),
    view(4, "....", :pooled(:wholly_free)),
    view(8, "x...", :cached(0)),
  ]
  expect small.snapshot().totals() == Totals { allocated: 4, cached: 3, free: 5 }
}

test "when free clusters run out, workers give back their partly used clusters"
    with Shards = small.new_shards() {
  expect allocate_many(0, 1) == [0]
  expect allocate_many(1, 1) == [4]
  expect allocate_many(2, 5) == [8, 9, 10, 11, 1]
  expect small.snapshot().clusters == [
    view(0, "xx..", :cached(2)),
    view(4, "x...", :pooled(:partly_used)),
    view(8, "xxxx", :pooled(:full)),
  ]
}

test "clusters are recalled once as free ones run out, and again when the pool is empty"
    with Shards = small.new_shards() {
  expect allocate_many(0, 1) == [0]
  expect allocate_many(1, 8) == [4, 5, 6, 7, 8, 9, 10, 11]
  expect small.free(1, ann, 4) == :freed

  // Worker 0 gives its cluster back, although the pool has a partly used one.
  expect allocate_many(1, 1) == [1]
  expect Shards.loan(small.cache_key(0)) is none

  // Drawing the other partly used cluster leaves worker 1's alone.
  expect allocate_many(2, 1) == [4]
  expect Shards.loan(small.cache_key(1)) == Loan { first: 0, drawn_as: :partly_used }

  expect allocate_many(2, 1) == [2]
  expect Shards.loan(small.cache_key(1)) is none
}

test "one worker can fill the device, whatever the others have cached"
    with Shards = small.new_shards() {
  expect allocate_many(0, 1) == [0] and allocate_many(1, 1) == [4]
  expect allocate_many(2, 10).all(slot => slot is not none)
  expect allocate_many(each(0..3), 1) == [none]

  expect small.free(0, ann, 7) == :freed
  expect allocate_many(1, 2) == [7, none]
}

test "a full device refuses without a recall, and without asking for a cluster"
    with Shards = small.new_shards() {
  expect allocate_many(0, 12).all(slot => slot is not none)
  for number in 0..3 {
    var worker = small.worker(number)
    expect worker.allocate(ann) is none and worker.allocate(ann) is none
    expect worker.traffic.recalls == 0
  }

  expect Shards.lend.calls.size == 3
}

test "stripes that were full at different times don't make a full device"
    with Shards = small.new_shards() {
  var worker = small.worker(0)
  second_look = each([some(3), some(6)], [some(4), some(5)], [some(3), none], [none])
  for stamp in [some(3), some(5)] + second_look { Shards.full_stamp.answer_next(stamp) }
  expect not worker.is_device_full()
}

test "a worker counts its draws, its recalls and its shared locks"
    with Shards = small.new_shards() {
  expect allocate_many(1, 1) == [4]
  var worker = small.worker(0)
  for _ in 0..4 { _ = worker.allocate(ann) }
  expect worker.free(ann, 3) == :freed and worker.allocate(ann) == 3
  expect worker.traffic == Traffic { local_allocations: 4, whole_draws: 1, shared_locks: 2 }

  // This takes the stripe's lock, and then that of worker 1's cache.
  expect worker.free(bo, 4) == :held_by_another
  expect worker.traffic.shared_locks == 4

  // One give-back, a look and a draw, and then a give-back, a search of two stripes, a look at
  // whether each is full, and a recall.
  for _ in 0..5 { _ = worker.allocate(ann) }
  expect worker.traffic == Traffic {
    local_allocations: 7,
    whole_draws: 2,
    partial_draws: 1,
    recalls: 1,
    recalled_clusters: 1,
    shared_locks: 13,
  }
}

type Few = Int where 1 <= it <= 3
type SlotCount = Int where 1 <= it <= 6
type WorkerNumber = Int where 0 <= it < 3

test "the manager agrees with a plain list of holders" (
  slots: SlotCount,
  cluster_size: Few,
  stripes: Few,
  steps: List<(WorkerNumber, Request)>,
) {
  swap = Swap { layout: Layout { slots, cluster_size, stripes }, workers: 3 }
  var model = Model.new(slots)
  with Shards = swap.new_shards() {
    for (worker, request) in steps {
      before = swap.snapshot()
      answer = perform(swap, worker, request)
      after = swap.snapshot()

      expect model.accepts(request, answer)
      expect after.holders() == model.holders
      expect after.find_fault(slots) is none
      if answer is :freeing(freeing) and freeing is not :freed { expect after == before }
    }
  }
}

// This is so small that the workers keep running out, and taking each other's clusters.
const cramped = Swap { layout: Layout { slots: 5, cluster_size: 2, stripes: 2 }, workers: 3 }

// Runs each worker's requests on a thread of its own, and expects that some order of all the calls
// explains their answers and what the device holds afterward.
fn expect_sequential(scripts: [List<Request>]) {
  with Shards = cramped.new_shards() {
    record = simulate(only: [], () => cores.map([0, 1, 2], worker => {
      scripts[worker].map(request => recorded_call(worker, request))
    }))

    calls = concurrency_check.merge(record + [[recorded_call(0, :inspect)]])
    expect calls.all(call => call.result is not none)
    violation = concurrency_check.find_violation(Model.new(5), calls, (edit model, call) => {
      call.result is some(answer) and model.accepts(call.request, answer)
    })

    expect violation is none
    expect cramped.snapshot().find_fault(5) is none
  }
}

fn recorded_call(worker: Size, request: Request) -> concurrency_check.Call<Request, Answer> {
  concurrency_check.call(request, Timing {}, step => perform(cramped, worker, step))
}

type Script = List<Request> where it.size <= 6

test "concurrent calls match some sequential order" (a: Script, b: Script, c: Script) {
  expect_sequential([a, b, c])
}

test "frees that chase a moving cluster match some sequential order" {
  expect_sequential([
    [:allocate(:ann), :give_back, :allocate(:ann), :give_back, :allocate(:ann)],
    [:allocate(:ann), :allocate(:ann), :free(:ann, 0), :allocate(:bo), :allocate(:bo)],
    [:free(:ann, 0), :free(:ann, 2), :allocate(:bo), :free(:ann, 0), :free(:ann, 4)],
  ])
}

test "workers that race for the last slots match some sequential order" {
  expect_sequential(List.filled(3, [:allocate(:ann), :give_back, :allocate(:ann), :inspect]))
}

// What the callers believe that they hold, which the manager never sees.
type Receipts { held: List<(Slot, Caller)> = [] }

fn Receipts.add(edit self, slot: Slot, caller: Caller) { @held.push((slot, caller)) }

fn Receipts.remove(edit self, slot: Slot, caller: Caller) {
  @held.retain(entry => entry != (slot, caller))
}

fn Receipts.list(self) -> List<(Slot, Caller)> uses nothing { @held }

locked port Held = Receipts { add, remove, list }

// Every slot has one place, and a caller's slot isn't also another's, or waiting in a cache.
fn has_single_owners() -> Bool {
  snapshot = cramped.snapshot()
  snapshot.find_fault(5) is none
    and Held.list().all(((slot, caller)) => snapshot.holders()[slot] == caller)
}

fn adds_up() -> Bool {
  totals = cramped.snapshot().totals()
  totals.allocated + totals.cached + totals.free == 5
}

// Allocates three slots if it can, and frees them, with a give-back and a second free thrown in.
fn churn(number: Size) {
  caller = Caller(u32(number))
  var worker = cramped.worker(number), mine = List<Slot>()
  for round in 0..3 {
    if worker.allocate(caller) is some(slot) {
      Held.add(slot, caller)
      mine.push(slot)
    }

    if round == number { cramped.give_back((number + 1) % 3) }
  }

  for slot in mine {
    Held.remove(slot, caller)
    expect worker.free(caller, slot) == :freed
    expect worker.free(caller, slot) != :freed
  }
}

test "at every step, each slot has one owner and the slots add up"
    with Shards = cramped.new_shards(), Held = Receipts {} {
  always(
    () => has_single_owners() and adds_up(),
    () => {
      simulate(only: [], () => cores.each(3, worker => churn(worker)))
    },
  )

  for worker in 0..3 { cramped.give_back(worker) }
  expect cramped.snapshot().clusters.all(cluster => cluster.place == :pooled(:wholly_free))
}
