// The tests in command/ run the real main on a simulated machine, with a file for each subject.
// This has the helpers that they share, and the one test that needs main's private names.
import server/scenarios { CommandResult, run_command }

pub fn with_tool(scene: fn()) { scenarios.run(main, autostart: false, scene) }

// Returns the first figure in the report's row that has this label.
pub fn figure(report: Str, label: Str) -> Str? {
  row = try report.lines().first_where(line => line.starts_with("  {label}  "))
  row[2 + label.size..].words().first()
}

pub fn expect_printed(options: Str, input: Str, answers: Str) {
  with_tool(() => {
    result = run_command("--replay - --answers {options}", input: input)
    expect result == CommandResult { stdout: answers }
  })
}

// Huge pages come from the pool and from caches, and are refused while each cluster has a page.
pub const huge_trace = """
  0 out 1 a
  1 out 1 b
  2 out 1 c
  0 huge 2 H
  0 in 2 H
  0 in 1 c
  0 in 1 b
  0 huge 2 H
  2 out 1 d
  0 huge 2 I
  2 in 1 d
  1 in 1 a
  2 huge 2 I
  1 huge 2 J
  1 in 2 H

  """

test "the random load has its defaults" {
  options = Options {
    stripes: none,
    operations: none,
    fill: none,
    batch: none,
    seed: none,
    replay: none,
    answers: false,
    reserve: none,
  }

  expect options.load() == Load { operations: 1_000_000, fill: 90, batch: 32, seed: 1 }

  large = Options { ..options, slots: 16_777_216, workers: 3 }
  expect large.load().operations == 44_739_242
  expect Options { ..large, operations: 5 }.load().operations == 5
}
