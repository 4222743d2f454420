// A replay's report. A test names the figures that it's about. Where it also names a file in
// reports/, the whole report has to match that, byte for byte.
import server/scenarios { CommandResult, run_command, write_file }
import ../fixtures { Few, FewOrNone }
import ../main { figure, huge_trace, with_tool }

const whole_reports = embed "reports/"

fn whole_report(name: Str) -> Text {
  (_, bytes) = whole_reports.first_where(((file, _)) => file == name) else panic("it's in reports/")
  bytes.utf8_lossy()
}

// Replays a trace that has to succeed, and returns its report.
fn report_of(options: Str, trace: Str) -> Text {
  result = run_command("--replay - {options}", input: trace)
  expect result.exit_code == 0 and result.stderr == ""
  result.stdout
}

fn expect_figures(report: Str, rows: [(Str, Str)]) {
  for (label, count) in rows {
    expect (label, figure(report, label)) == (label, some(count))
  }
}

// Ordinary pages

test "a trace with no events leaves the device free" with scenarios {
  with_tool(() => {
    report = report_of("--slots 8 --stripes 3", each("", "\n# nothing\n \t\n"))
    expect_figures(report, [("stripes", "3"), ("events", "0"), ("free", "8")])
  })
}

test "a large device's figures have commas, and its short cluster counts" with scenarios {
  with_tool(() => {
    report = report_of("--workers 20 --slots 1000000 --cluster-size 256", "# nothing happened\n\n")
    expect_figures(report, [("clusters", "3,907"), ("longest run", "1,000,000")])
    expect report == whole_report("no_events.txt")
  })
}

test "a trace in a file gives a report with no timings" with scenarios {
  trace = """
    0 out 1 a
    0 out 1 b
    1 out 2 a
    0 out 1 c
    0 out 2 b
    0 out 1 d
    1 in 1 b
    0 in 2 a
    1 out 1 d
    1 exit 2

    """

  with_tool(() => {
    write_file("day.trace", trace)
    result = run_command("--replay day.trace --workers 2 --slots 14 --cluster-size 4")
    expect figure(result.stdout, "events") == "10"
    for timing in ["milliseconds", "mean wait in ns"] {
      expect figure(result.stdout, timing) is none
    }

    expect result == CommandResult { stdout: whole_report("ordinary_pages.txt") }
  })
}

test "a worker that finds no other free cluster recalls those of the rest" with scenarios {
  with_tool(() => {
    trace = "0 out 1 a\n1 out 2 a\n2 out 3 a\n2 out 3 b\n2 out 3 c\n2 out 3 d\n2 out 3 e\n"
    report = report_of("--workers 3 --slots 12 --cluster-size 4 --stripes 2", trace)
    expect_figures(report, [
      ("recalls under pressure", "1"),
      ("given back in recalls", "2"),
      ("drawn partly used", "1"),
    ])

    expect report == whole_report("recall.txt")
  })
}

// Huge pages

test "huge pages are counted apart from ordinary ones, and are neither draws nor recalls"
    with scenarios {
  with_tool(() => {
    expect_figures(report_of("--workers 3 --slots 12 --cluster-size 4", huge_trace), [
      ("events", "15"),
      ("ordinary pages out", "4"),
      ("refused, as the device was full", "0"),
      ("huge pages out", "3"),
      ("refused, with no whole cluster", "2"),
      ("slots freed", "8"),
      ("other events refused", "1"),
      ("drawn wholly free", "3"),
      ("drawn partly used", "0"),
      ("recalls under pressure", "0"),
      ("given back in recalls", "0"),
      ("allocated", "8"),
      ("cached", "0"),
      ("free", "4"),
      ("wholly free clusters", "1"),
      ("full clusters", "2"),
    ])
  })
}

test "a huge page comes back in under one shared lock" with scenarios {
  with_tool(() => {
    report = report_of("--workers 1 --slots 8 --cluster-size 4", "0 huge 1 h\n0 in 1 h\n")

    // It takes one lock to go out, and one to free its four slots.
    expect_figures(report, [("slots freed", "4"), ("shared locks taken", "2")])
    expect report == whole_report("huge_page_in.txt")
  })
}

test "an exit takes one shared lock for each huge page" with scenarios {
  with_tool(() => {
    trace = "0 out 1 a\n1 huge 1 h\n0 huge 1 i\n1 exit 1\n"
    report = report_of("--workers 2 --slots 16 --cluster-size 4", trace)

    // Each huge page takes one lock each way. The ordinary page takes two for its draw, and two to
    // follow its cluster to the other worker's cache.
    expect_figures(report, [("slots freed", "9"), ("shared locks taken", "8")])
    expect report == whole_report("exit_with_huge_pages.txt")
  })
}

// The reserve

test "the report shows the reserve, whose clusters count like any others" with scenarios {
  with_tool(() => {
    trace = "0 out 1 a\n0 out 1 b\n"
    report = report_of("--workers 1 --slots 16 --cluster-size 4 --reserve 2", trace)
    expect_figures(report, [
      ("reserved clusters", "2"),
      ("of those, in reserved clusters", "0"),
      ("wholly free clusters", "3"),
      ("free", "12"),
    ])

    expect report == whole_report("reserve_unused.txt")
  })
}

test "with every cluster reserved, each ordinary page is a recall and a draw" with scenarios {
  with_tool(() => {
    expect_figures(report_of("--slots 8 --cluster-size 4 --reserve 2", "0 out 1 a\n1 out 1 b\n"), [
      ("ordinary pages out", "2"),
      ("recalls under pressure", "2"),
      ("drawn wholly free", "1"),
      ("drawn partly used", "1"),
      ("cached", "0"),
      ("wholly free clusters", "1"),
    ])
  })
}

test "the report counts the ordinary pages that got reserved slots, even if they came back in"
    with scenarios {
  // Pages c, d and e get reserved slots, and d comes back in.
  trace = """
    0 out 1 a
    0 out 1 b
    0 out 1 c
    0 out 1 d
    0 out 1 e
    0 in 1 a
    0 in 1 b
    0 in 1 d
    0 out 1 f
    0 huge 2 h

    """

  with_tool(() => {
    report = report_of("--workers 1 --slots 6 --cluster-size 2 --reserve 2", trace)
    expect_figures(report, [("ordinary pages out", "6"), ("of those, in reserved clusters", "3")])
    expect report == whole_report("reserve_used.txt")
  })
}

type Verb = out | huge | page_in

test "the report's count of pages in reserved clusters agrees with the answers" (
  cluster_size: Few,
  reserved: FewOrNone,
  events: List<(Few, Verb, Few, Bool)>,
) with scenarios {
  set_time_limit(120s)

  // There are three full-sized clusters, and a short one unless each has a single slot.
  slots = 4 * cluster_size - 1
  arguments = "--replay - --slots {slots} --cluster-size {cluster_size} --reserve {reserved}"
  input = events
    .map(((worker, verb, process, page)) => {
      "{worker} {verb.name.trim_prefix("page_")} {process} {page}\n"
    })
    .join("")

  with_tool(() => {
    answers = run_command("{arguments} --answers", input: input).stdout.lines()
    count = answers.count(answer => {
      answer.cut_text(": slot ").1?.to_int() is some(slot)
        and 3 - reserved <= slot / cluster_size < 3
    })

    shown = figure(run_command(arguments, input: input).stdout, "of those, in reserved clusters")
    expect if reserved == 0 { shown is none } else { shown == "{count}" }
  })
}

test "a reserve of 0 changes nothing" with scenarios {
  arguments = "--replay - --workers 3 --slots 12 --cluster-size 4" + each("", " --answers")
  with_tool(() => {
    expect run_command("{arguments} --reserve 0", input: huge_trace)
      == run_command(arguments, input: huge_trace)
  })
}
