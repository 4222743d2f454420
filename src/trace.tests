fn event(worker: Size, process: u32, action: Action) -> Event {
  Event { worker, process: Caller(process), action }
}

test "each kind of event is read" {
  expect parse("0 out 7 a", 2) == event(0, 7, :out("a"))
  expect parse("1 huge 0 H", 2) == event(1, 0, :huge("H"))
  expect parse("1 in 4294967295 exit", 2) == event(1, 4294967295, :page_in("exit"))
  expect parse("01 exit 000000000000000000000007", 2) == event(1, 7, :exit)
}

test "any spaces and tabs separate fields, and nothing else does" {
  expect parse(" \t0\tout  7 \t a\t ", 1) == event(0, 7, :out("a"))

  page: List<u8> = ['#', 0, 0x0b, 0x0c, 0xa0, 0xff]
  expect parse(concat(["0 out 7 ", page]), 1) == event(0, 7, :out(page))
}

test "blank lines and comments are skipped" {
  expect parse(each("", " \t ", "#", "#0 out 1 a", "\t # any number of words at all"), 1) is none
}

test "a line loses one CR from its end, and only the first loses a byte-order mark" {
  expect line_in("\ra\r\r", is_first: each(true, false)) == "\ra\r"
  expect line_in("\u{feff}\u{feff}a\r", is_first: true) == "\u{feff}a"
  expect line_in("\u{feff}a", is_first: false) == "\u{feff}a"
}

test "a line with the wrong fields is malformed" {
  line = each(
    "0",
    "0 out",
    "0 out 1",
    "0 huge 1",
    "0 in 1",
    "0 exit 1 a",
    "0 out 1 a b",
    "0 out 1 a # note",
    "0 OUT 1 a",
    "0 swap 1 a",
    "out 1 a",
  )
  expect parse(line, 2) fails :unknown_event
}

test "a worker or a process has to be a number in range" {
  bad = each("-1", "+1", "-0", "1.0", "0x1", "1_0", "a", "4294967296", "18446744073709551617")
  expect parse("{bad} out 1 a", 2) fails :bad_worker(2)
  expect parse("0 out {bad} a", 2) fails :bad_process
  expect parse("2 exit 1", 2) fails :bad_worker(2)
  expect parse("0 exit", 2) fails :bad_process
}

test "any word without a CR is a page's name" (worker: u8, process: u32, bytes: List<u8>) {
  page = bytes.filter(byte => byte != ' ' and byte != '\t')
  line = concat(["{worker} out {process} ", page])
  if page.is_empty() {
    expect parse(line, 256) fails :unknown_event
  } else if page.has('\r') {
    expect parse(line, 256) fails :stray_cr
  } else {
    expect parse(line, 256) == event(worker, process, :out(page))
  }
}
