// Runs a trace's events on the manager, one at a time.
import io
import ./cluster { Caller }
import ./layout { Layout, Slot, Span }
import ./pages { Pages }
import ./shards { Shards }
import ./snapshot { Fault }
import ./swap { Ending, Swap, Worker }
import ./trace { Event, Lines }

pub type Answer =
  | slot(Slot)
  | cluster(Span)
  | freed(count: Int)
  | device_full
  | no_whole_cluster
  | already_out
  | not_out

pub Answer is Shown {
  fn text(self) -> Text {
    match self {
      :slot(slot) => "slot {slot}"
      :cluster(span) => "slots {span.first}-{span.first + span.size - 1}"
      :freed(count) => "freed {count}"
      :device_full => "refused: device full"
      :no_whole_cluster => "refused: no whole cluster"
      :already_out => "refused: already out"
      :not_out => "refused: not out"
    }
  }
}

pub data Tally {
  events: Int = 0,
  ordinary_out: Int = 0,
  ordinary_in_reserve: Int = 0,  // those of `ordinary_out` that were given a reserved slot
  device_full: Int = 0,
  huge_out: Int = 0,
  no_whole_cluster: Int = 0,
  slots_freed: Int = 0,
  other_refusals: Int = 0,
}

fn Tally.count(edit self, answer: Answer, layout: Layout) {
  @events += 1
  match answer {
    :slot(slot) => {
      @ordinary_out += 1
      if layout.reserved_slots().zone_of(slot) is :reserved { @ordinary_in_reserve += 1 }
    }
    :cluster(_) => @huge_out += 1
    :freed(count) => @slots_freed += count
    :device_full => @device_full += 1
    :no_whole_cluster => @no_whole_cluster += 1
    :already_out | :not_out => @other_refusals += 1
  }
}

pub data Outcome { tally: Tally, ending: Ending }

// Runs the trace on a new device, and fails if the manager is seen to break a rule.
pub fn run(swap: Swap, take input: io.Reader, prints_answers: Bool) -> Outcome {
  claim if succeeds { result.ending.snapshot.find_fault(swap.layout.slots) is none }
  claim if not prints_answers { io.write_stdout never called }

  // However the replay stops, it writes the answers that it has gathered.
  claim after Answers.add returned _ { Answers.write called }

  with Shards = swap.new_shards() {
    var replay = Replay(swap), lines = Lines(input)
    var answers = Answers { are_wanted: prints_answers }
    while not lines.has_ended {
      replay.play_until_wait(edit lines, edit answers) catch stop {
        answers.write()
        fail stop
      }

      answers.write()
    }

    replay.finish()
  }
}

pub data LostAnswers { cause: io.Error }

// The answers that haven't been written yet. Writing each by itself would be slow.
type Answers { are_wanted: Bool, unwritten: Text = "" }

fn Answers.add(edit self, line_number: Int, answer: Answer) {
  if @are_wanted { @unwritten.add("{line_number}: {answer}\n") }
}

fn Answers.write(edit self) {
  if not @are_wanted or @unwritten.is_empty() { return }
  io.write_stdout(@unwritten) catch cause { fail LostAnswers { cause } }
  @unwritten.clear()
}

type Replay { swap: Swap, workers: List<Worker>, pages: Pages, tally: Tally = Tally {} }

fn Replay.new(swap: Swap) -> Replay {
  Replay {
    swap,
    workers: List.filled_by(swap.workers, number => swap.worker(number)),
    pages: Pages(),
  }
}

// Runs the next line, and as many more as can be read without waiting.
fn Replay.play_until_wait(edit self, edit lines: Lines, edit answers: Answers) {
  while lines.next() is some(line) {
    if line.event(@swap.workers) is some(event) { answers.add(line.number, @apply(event)) }
    if not lines.is_next_ready() { return }
  }
}

// Fails if the manager is seen to break a rule.
fn Replay.apply(edit self, event: Event) -> Answer {
  answer = perform(edit @workers[event.worker], edit @pages, event)
  @tally.count(answer, @swap.layout)
  answer
}

fn perform(edit worker: Worker, edit pages: Pages, event: Event) -> Answer {
  // An event is refused for its page's name exactly when it should be, and then changes nothing.
  claim if succeeds {
    (result is :already_out)
        == (event.action is :out(page) | :huge(page) and (old pages).has(event.process, page))
      and (result is :not_out)
        == (event.action is :page_in(page) and not (old pages).has(event.process, page))
  }

  claim if succeeds and result is :already_out | :not_out {
    identical(pages, old pages)
      and not Worker.allocate called
      and not Worker.allocate_huge called
      and not Worker.free called
      and not Worker.free_huge called
  }

  process = event.process
  match event.action {
    :out(page) | :huge(page) if pages.has(process, page) => :already_out
    :out(page) => {
      slot = worker.allocate(process) else return :device_full
      pages.add(process, page, Span { first: slot, size: 1 })
      :slot(slot)
    }
    :huge(page) => {
      span = worker.allocate_huge(process) else return :no_whole_cluster
      pages.add(process, page, span)
      :cluster(span)
    }
    :page_in(page) => {
      span = pages.remove(process, page) else return :not_out
      free_each_page(edit worker, process, [span])
    }
    :exit => free_each_page(edit worker, process, pages.remove_all(process))
  }
}

// Each page is freed in a step of its own, so a fault leaves the earlier ones freed.
fn free_each_page(edit worker: Worker, process: Caller, spans: [Span]) -> Answer {
  for span in spans {
    // A huge page of one slot is freed like an ordinary one, which also takes it one shared lock.
    is_freed = if span.size == 1 {
      worker.free(process, span.first) is :freed
    } else {
      worker.free_huge(process, span.first)
    }

    if not is_freed { fail Fault.wrong_holder(span.first) }
  }

  :freed(spans.sum(span => Int(span.size)))
}

// Checks the device, and compares it with the pages that are out.
fn Replay.finish(self) -> Outcome {
  ending = @swap.finish(@workers, holds => {
    @pages.for_each((process, span) => {
      for slot in span.first..span.first + span.size { holds(process, slot) }
    })
  })

  Outcome { tally: @tally, ending }
}
