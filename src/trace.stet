// The lines of a paging trace.
import io
import ./cluster { Caller }
import ./layout { Count }

// A page's name is any word, and needn't be UTF-8.
pub type Action = out(page: [u8]) | huge(page: [u8]) | page_in(page: [u8]) | exit

pub data Event { worker: Size, process: Caller, action: Action }

pub type Problem = stray_cr | unknown_event | bad_worker(workers: Count) | bad_process

pub Problem is Shown {
  fn text(self) -> LogLine {
    match self {
      :stray_cr => "a CR can only come just before an LF, or as the trace's last byte"
      :unknown_event => "expected WORKER out|huge|in PROCESS PAGE, or WORKER exit PROCESS"
      :bad_worker(workers) => "the worker has to be a number from 0 to {workers - 1}"
      :bad_process => "the process has to be a number from 0 to {u32.max_value()}"
    }
  }
}

pub data BadLine { number: Int, problem: Problem }

// Reads a trace's lines, and numbers them from 1.
pub type Lines { input: io.Reader, count: Int = 0, pub readonly has_ended: Bool = false }

pub type Line { pub readonly number: Int, bytes: List<u8> }

pub fn Lines.new(take input: io.Reader) -> Lines { Lines { input } }

pub fn Lines.next(edit self) -> Line? {
  bytes = @input.read_until('\n') else {
    @has_ended = true
    return none
  }

  @count += 1
  Line { number: @count, bytes }
}

// Whether all of the next line has arrived. If it hasn't, `next` may wait, fail or find the end.
pub fn Lines.is_next_ready(self) -> Bool { @input.buffered().has('\n') }

// Returns none for a blank line or a comment.
pub fn Line.event(self, workers: Count) -> Event? {
  parse(line_in(@bytes, is_first: @number == 1), workers) catch problem {
    fail BadLine { number: @number, problem }
  }
}

const blanks = ascii_set(" \t")

// Takes what comes before an LF or the trace's end, and drops the one CR that may end it, and the
// first line's byte-order mark. `io.Reader.read_line` won't do: it leaves a CR on the last line,
// which then looks just like a line that ended in CR CR LF.
fn line_in(bytes: [u8], is_first: Bool) -> [u8] {
  line = bytes.strip_suffix("\r") else bytes
  if is_first { line.strip_prefix("\u{feff}") else line } else { line }
}

// Returns none for a blank line or a comment.
pub fn parse(line: [u8], workers: Count) -> Event? {
  // A CR never becomes part of a page's name, and never hides an event in a line that's skipped.
  claim if succeeds
      and result is some(event)
      and event.action is :out(page) | :huge(page) | :page_in(page) {
    not page.has('\r')
  }

  claim if succeeds and result is none { not line.has('\r') }

  if line.has('\r') { fail Problem.stray_cr }

  var at = 0
  first = next_field(line, edit at)
  if first.is_empty() or first.starts_with("#") { return none }

  verb = next_field(line, edit at)
  process = next_field(line, edit at)
  page = line[at..].trim_chars(blanks)
  if page.find_in(blanks) is not none { fail Problem.unknown_event }

  action = action_of(verb, page) else fail Problem.unknown_event
  worker = number_below(first, workers) else fail Problem.bad_worker(workers)
  caller = number_below(process, 1 << 32) else fail Problem.bad_process
  Event { worker, process: Caller(u32(caller)), action }
}

// Returns an empty field at the line's end. For so few bytes, a loop is quicker than `find_in`.
fn next_field(line: [u8], edit at: Int) -> [u8] {
  start = line.skip(at, blanks)
  at = start
  while at < line.size and not blanks.has(line[at]) { at += 1 }
  line[start..at]
}

fn action_of(verb: [u8], page: [u8]) -> Action? {
  if page.is_empty() {
    return if verb == "exit" { :exit } else { none }
  }

  match verb {
    "out" => :out(page)
    "huge" => :huge(page)
    "in" => :page_in(page)
    else => none
  }
}

fn number_below(field: [u8], end: Count) -> Size? {
  number = try field.parse_digits(10)
  if number < end { number } else { none }
}
