// The pages that are out, and the slots that each one has. Memory follows how many there are now,
// and each process has a table of its own, so its exit doesn't look at the others' pages.
import ./cluster { Caller }
import ./layout { Span }

// A process is only listed while it has a page out.
pub type Pages { by_process: Map<Caller, Table> = Map() }

type Table {
  by_name: Map<List<u8>, Slots> = Map(),
  most: Size = 0,  // the most pages that it has had since it last shrank
}

// A Span in half the bytes, since there's one for each page.
data Slots { first: u32, last: u32 }

fn Slots.of(span: Span) -> Slots {
  claim result.span() == span

  Slots { first: u32(span.first), last: u32(span.first + span.size - 1) }
}

fn Slots.span(self) -> Span { Span { first: @first, size: Int(@last) - @first + 1 } }

pub fn Pages.new() -> Pages { Pages {} }

pub fn Pages.has(self, process: Caller, name: [u8]) -> Bool {
  @by_process.get(process) is some(table) and table.by_name.has(name)
}

pub fn Pages.add(edit self, process: Caller, name: [u8], span: Span) {
  edit table = @by_process.get_or_insert_by(process, () => Table {})
  table.by_name[name] = Slots.of(span)
  table.most = max(table.most, table.by_name.size)
}

// Returns none if the page isn't out.
pub fn Pages.remove(edit self, process: Caller, name: [u8]) -> Span? {
  edit table = @by_process.get(process) else return none
  slots = try table.by_name.swap_remove(name)
  if table.by_name.is_empty() { @by_process.swap_remove(process) } else { table.trim() }
  slots.span()
}

// A Map keeps its largest size, so without this, processes that took turns to fill the device would
// each keep a table as large as that. Waiting until a third has gone spreads the cost of shrinking.
fn Table.trim(edit self) {
  if @by_name.size > @most * 2 / 3 { return }
  @by_name.shrink_to_fit()
  @most = @by_name.size
}

// Returns the slots of all the process's pages, lowest first.
pub fn Pages.remove_all(edit self, process: Caller) -> List<Span> {
  table = @by_process.swap_remove(process) else return []
  var spans = table.by_name.map((_, slots) => slots.span())
  spans.sort_by_int(span => span.first)
  spans
}

pub fn Pages.for_each<E>(self, visit: fn(Caller, Span) fails E) {
  for process, table in @by_process {
    for _, slots in table.by_name { visit(process, slots.span()) }
  }
}
