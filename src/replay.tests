import cores
import ./cluster { Freeing }
import ./fixtures { Few, FewOrNone, SmallDevice, WorkerNumber, device }
import ./model { Model, Process, caller_of }
import ./shards { Shards }
import ./snapshot { view }
import ./trace { Action }

// Returns the answers to these lines, and then the outcome.
fn play(swap: Swap, lines: [Str]) -> (List<Text>, Outcome) {
  with Shards = swap.new_shards() {
    var replay = Replay(swap)
    answers = lines.map(line => {
      event = trace.parse(line, swap.workers) else panic("each line is an event")
      replay.apply(event).text()
    })

    (answers, replay.finish())
  }
}

const one_cluster = device(4, cluster_size: 4, stripes: 1, workers: 1)

test "each answer is counted as its own kind" {
  (answers, outcome) = play(device(3, cluster_size: 2, stripes: 1, workers: 1), [
    "0 huge 1 H", "0 huge 1 I", "0 out 1 a", "0 out 1 b", "0 out 1 b", "0 out 1 H", "0 huge 1 a",
    "0 in 1 b", "0 in 1 H", "0 exit 1", "0 exit 1",
  ])

  expect answers == [
    "slots 0-1",
    "refused: no whole cluster",
    "slot 2",
    "refused: device full",
    "refused: device full",
    "refused: already out",
    "refused: already out",
    "refused: not out",
    "freed 2",
    "freed 1",
    "freed 0",
  ]

  expect outcome.tally == Tally {
    events: 11,
    ordinary_out: 1,
    device_full: 2,
    huge_out: 1,
    no_whole_cluster: 1,
    slots_freed: 3,
    other_refusals: 3,
  }
}

test "an exit frees the lowest slot first, whatever order its pages went out in" {
  _ = play(device(6, cluster_size: 2, stripes: 3, workers: 3), [
    "2 out 1 a", "1 huge 1 H", "0 out 2 a", "0 out 1 b", "2 out 1 c", "1 exit 1",
  ])

  // An ordinary page's free begins with a look in the worker's own cache, whose key is 4.
  looks = Shards.free_cached.calls.filter(call => call.args._key == 4)
  expect looks.map(call => call.args.slot) == [1, 4, 5]
  expect Shards.free_huge.calls.map(call => call.args._key) == [1]
}

test "an exit frees a huge page in its turn among the ordinary ones" {
  // The cluster that came free last is the next to be taken.
  (answers, _) = play(device(8, cluster_size: 2, stripes: 1, workers: 1), [
    "0 out 1 a", "0 out 1 b", "0 huge 1 H", "0 out 1 c", "0 out 1 d", "0 out 2 a", "0 exit 1",
    "0 huge 1 H", "0 huge 1 I", "0 huge 1 J",
  ])

  expect answers[6..] == ["freed 6", "slots 4-5", "slots 2-3", "slots 0-1"]
}

test "a replay fails if the manager refuses to free a page's slot" {
  Shards.free_cached.answer_next(each(Freeing.not_allocated, Freeing.held_by_another))
  expect play(one_cluster, ["0 out 1 a", each("0 in 1 a", "0 exit 1")]) fails Fault.wrong_holder(0)
}

test "a replay fails if the manager refuses to free a huge page" {
  Shards.free_huge.answer_next(false)
  expect play(one_cluster, ["0 huge 1 H", each("0 in 1 H", "0 exit 1")]) fails Fault.wrong_holder(0)
}

test "a replay ends by comparing the device with the pages that are out" {
  Shards.view_pooled.answer_next([view(0, "xxx.", :pooled(:partly_used))])
  expect play(one_cluster, ["0 huge 1 H"]) fails Fault.wrong_holder(3)

  Shards.allocate_cached.answer_next(none)
  Shards.allocate_cached.answer_next(some(0))
  expect play(one_cluster, ["0 out 1 a", "0 out 1 b"]) fails Fault.two_owners(0)
}

type Name = a | b | c
type Deed = out(Name) | huge(Name) | page_in(Name) | exit

fn Deed.action(self) -> Action {
  match self {
    :out(page) => :out(page.name)
    :huge(page) => :huge(page.name)
    :page_in(page) => :page_in(page.name)
    :exit => :exit
  }
}

// The rules of README.md's "Replaying a trace", as a plain list with an entry for each slot that's
// out.
type PlainPages { device: Model, out: List<(Process, Name, Slot)> = [] }

fn PlainPages.accepts(edit self, process: Process, deed: Deed, answer: Answer) -> Bool {
  mine = @out.filter(
    ((whose, name, _)) => whose == process and match deed {
      :out(page) | :huge(page) | :page_in(page) => page == name
      :exit => true
    }
  )

  match (deed, answer) {
    (:out(_) | :huge(_), _) if not mine.is_empty() => answer == :already_out
    (:out(name), :slot(slot)) => {
      @out.push((process, name, slot))
      @device.accepts(:allocate(process), :allocated(slot))
    }
    (:huge(name), :cluster(span)) => {
      for offset in 0..span.size { @out.push((process, name, span.first + offset)) }
      @device.accepts(:huge(process), :allocated_huge(span))
    }
    (:out(_), :device_full) => @device.accepts(:allocate(process), :device_full)
    (:huge(_), :no_whole_cluster) => @device.accepts(:huge(process), :no_whole_cluster)
    (:page_in(_), _) if mine.is_empty() => answer == :not_out
    (:page_in(_) | :exit, :freed(count)) => {
      for (_, _, slot) in mine { @device.holders[slot] = none }
      @out.retain(entry => not mine.has(entry))
      count == mine.size
    }
    else => false
  }
}

test "a replay agrees with a plain list of pages" (
  generated: SmallDevice,
  steps: List<(WorkerNumber, Process, Deed)>,
) {
  swap = generated.swap()
  var replay = Replay(swap)
  var plain = PlainPages { device: Model.new(swap.layout) }
  with Shards = swap.new_shards() {
    for (worker, process, deed) in steps {
      before = replay.finish().ending
      answer = replay.apply(Event { worker, process: caller_of(process), action: deed.action() })
      after = replay.finish().ending

      expect plain.accepts(process, deed, answer)
      expect after.snapshot.holders() == plain.device.holders
      if answer is :already_out | :not_out { expect after == before }
    }
  }
}

type ClusterSize = Int where 1 <= it <= 40

test "bringing huge pages back takes one shared lock each, whatever their size" (
  cluster_size: ClusterSize,
  stripes: Few,
  reserved: FewOrNone,
  steps: List<(WorkerNumber, Process, Deed)>,
) {
  swap = device(4 * cluster_size, cluster_size, stripes, workers: 3, reserved: reserved)
  var replay = Replay(swap)
  with Shards = swap.new_shards() {
    for (worker, process, deed) in steps {
      if deed is :out(_) { continue }

      before = replay.workers[worker].traffic.shared_locks.taken
      answer = replay.apply(Event { worker, process: caller_of(process), action: deed.action() })
      if answer is :freed(count) {
        expect replay.workers[worker].traffic.shared_locks.taken - before == count / cluster_size
      }
    }
  }
}

test "no thread ever sees part of a huge page" {
  swap = device(6, cluster_size: 3, stripes: each(1, 2), workers: 3)
  with Shards = swap.new_shards() {
    always(
      () => swap.snapshot().clusters.all(cluster => cluster.unallocated() is 0 | 3),
      () => simulate(only: [], () => cores.each(3, number => {
        var worker = swap.worker(number), pages = Pages()
        for action in [Action.huge("h"), :page_in("h"), :huge("h"), :huge("i"), :exit] {
          event = Event { worker: number, process: Caller(u32(number)), action }
          _ = perform(edit worker, edit pages, event)
        }
      })),
    )

    expect swap.snapshot().totals().free == 6
  }
}
