// These tests run the real main on a simulated machine.
import server/scenarios { CommandResult, run_command }
import ./fixtures { device }

pub fn with_tool(scene: fn()) { scenarios.run(main, autostart: false, scene) }

// Returns the first figure in the report's row that has this label.
pub fn figure(report: Str, label: Str) -> Str? {
  row = try report.lines().first_where(line => line.starts_with("  {label}  "))
  row[2 + label.size..].words().first()
}

test "each worker takes a cluster, and the rest of it counts as lost" with scenarios {
  with_tool(() => {
    result = run_command("--slots 12 --cluster-size 4 --workers 2 --operations 1")
    expect result.exit_code == 0 and result.stderr == ""
    expect figure(result.stdout, "stripes") == "2"
    expect figure(result.stdout, "allocated") == "2"
    expect figure(result.stdout, "cached") == "6"
    expect figure(result.stdout, "free") == "4"
    expect figure(result.stdout, "in all") == "6"
  })
}

test "with no operations, the device stays wholly free" with scenarios {
  with_tool(() => {
    result = run_command("--slots 10 --cluster-size 4 --stripes 5 --operations 0")
    expect result.exit_code == 0
    expect figure(result.stdout, "stripes") == "5"
    expect figure(result.stdout, "wholly free clusters") == "3"
    expect figure(result.stdout, "mean wait in ns") == "-"
    expect figure(result.stdout, "own cache locks timed") == "0"
    expect figure(result.stdout, "mean own wait in ns") == "-"
  })
}

test "a worker's own cache locks are timed in rows of their own" with scenarios {
  with_tool(() => {
    // After drawing the only cluster, the worker never leaves its cache.
    report = run_command("--workers 1 --slots 999 --cluster-size 999 --operations 350").stdout
    expect figure(report, "own cache locks timed") == "3"
    expect figure(report, "shared locks taken") == "2"
    expect figure(report, "shared locks timed") == "0"
  })
}

test "a broken rule is named, with no report, and the exit code is 1" with scenarios {
  with_tool(() => {
    Shards.view_pooled.answer_next([])  // The stripe loses its clusters.
    expect run_command("--slots 12 --cluster-size 4 --workers 1 --operations 1") == CommandResult {
      exit_code: 1,
      stderr: "swapsim: a rule was broken: slot 4 is neither allocated, cached nor free\n",
    }
  })
}

test "the run is the one that the options ask for" with scenarios {
  seed = each(-7, 0, 1, 2, Int.max_value())
  swap = device(200, cluster_size: 8, stripes: 3, workers: 1)
  demand = Load { operations: 300, fill: 70, batch: 5, seed }
  expected = report.text(swap, demand, load.run(swap, demand))

  with_tool(() => {
    options = "--slots 200 --cluster-size 8 --stripes 3 --workers 1"
    result = run_command("{options} --operations 300 --fill 70 --batch 5 --seed {seed}")
    expect result == CommandResult { stdout: expected }
  })
}

test "the random load has its defaults" {
  options = Options {
    stripes: none,
    operations: none,
    fill: none,
    batch: none,
    seed: none,
    replay: none,
    answers: false,
    reserve: none,
  }

  expect options.load() == Load { operations: 1_000_000, fill: 90, batch: 32, seed: 1 }

  large = Options { ..options, slots: 16_777_216, workers: 3 }
  expect large.load().operations == 44_739_242
  expect Options { ..large, operations: 5 }.load().operations == 5
}

test "a number that's out of range is refused" with scenarios {
  // The first option is the bad one. The others keep the run short if it's damaged into a good one.
  arguments = each(
    "--workers 0 --slots 8 --operations 1",
    "--workers 257 --slots 8 --operations 1",
    "--slots 0 --operations 1",
    "--slots 922337203685477580 --operations 1",
    "--cluster-size 0 --slots 8 --operations 1",
    "--stripes 0 --slots 8 --operations 1",
    "--stripes 257 --slots 8 --operations 1",
    "--operations -1 --slots 8",
    "--fill 0 --slots 8 --operations 1",
    "--batch 0 --slots 8 --operations 1",
  )

  with_tool(() => {
    result = run_command(arguments)
    expect result.exit_code == 2 and result.stdout == ""
    expect result.stderr.contains(arguments.cut(' ').0)
  })
}

test "workers and stripes that can't each have a lock of their own are refused" with scenarios {
  crowd = each("--workers 256", "--workers 241", "--stripes 253", "--workers 129 --stripes 128")
  with_tool(() => {
    result = run_command("{crowd} --slots 8 --operations 0")
    expect result.exit_code == 2 and result.stdout == ""
    expect result.stderr.contains("--workers")
  })
}

test "any workers and stripes that have a lock each are accepted" with scenarios {
  (crowd, stripes) = each(
    ("--workers 3", "3"),
    ("--workers 17", "16"),
    ("--workers 240", "16"),
    ("--workers 255 --stripes 1", "1"),
    ("--workers 128 --stripes 128", "128"),
    ("--workers 1 --stripes 255", "255"),
  )

  with_tool(() => {
    result = run_command("{crowd} --slots 8 --operations 0")
    expect result.exit_code == 0 and figure(result.stdout, "stripes") == stripes
  })
}

test "a batch that's larger than a worker's share is refused" with scenarios {
  (arguments, largest) = each(
    ("--workers 8 --slots 4096 --fill 20 --batch 512", "102"),
    ("--workers 8 --slots 4096 --fill 20 --batch 103", "102"),
    ("--workers 240 --slots 10000 --fill 10 --batch 32", "4"),
    ("--workers 2 --slots 250 --fill 150 --batch 188", "187"),
    ("--workers 240 --slots 10 --batch 2", "1"),
    ("--batch 58983", "58982"),
  )

  with_tool(() => {
    result = run_command("{arguments} --operations 0")
    expect result.exit_code == 2 and result.stdout == ""
    expect result.stderr.contains("--batch can't be more than {largest},")
  })
}

test "the report shows the batch that was given, or else the share up to 32" with scenarios {
  (arguments, batch) = each(
    ("", "32"),
    ("--workers 240 --slots 10000 --fill 10", "4"),
    ("--workers 240 --slots 10", "1"),
    ("--workers 1 --slots 31 --fill 100", "31"),
    ("--workers 1 --slots 33 --fill 100", "32"),
    ("--workers 8 --slots 4096 --fill 20 --batch 102", "102"),
    ("--workers 2 --slots 250 --fill 150 --batch 187", "187"),
    ("--workers 240 --slots 10 --batch 1", "1"),
    ("--slots 999 --fill {Int.max_value()}", "32"),
    ("--slots 999 --fill {Int.max_value()} --batch {Int.max_value()}", "9,223,372,036,854,775,807"),
  )

  with_tool(() => {
    result = run_command("{arguments} --operations 0")
    expect result.exit_code == 0 and figure(result.stdout, "most slots in a batch") == batch
  })
}

// People compare runs across versions. Each share here is 4.67 slots, so rounding it would show.
test "a seed keeps giving the same choices" with scenarios {
  batch = each("", "--batch 4")
  with_tool(() => {
    report = run_command("--workers 3 --slots 140 --fill 10 --operations 300 {batch}").stdout
    expect figure(report, "allocations") == "459"
    expect figure(report, "second frees, all refused") == "11"
  })
}

// Huge pages come from the pool and from caches, and are refused while each cluster has a page.
pub const huge_trace = """
  0 out 1 a
  1 out 1 b
  2 out 1 c
  0 huge 2 H
  0 in 2 H
  0 in 1 c
  0 in 1 b
  0 huge 2 H
  2 out 1 d
  0 huge 2 I
  2 in 1 d
  1 in 1 a
  2 huge 2 I
  1 huge 2 J
  1 in 2 H

  """

test "the random load's options can't be given with a trace, even at their defaults"
    with scenarios {
  option = each("--seed 1", "--operations 1000000", "--operations 0", "--fill 90", "--batch 32")
  with_tool(() => {
    result = run_command("--replay - {option}", input: "0 out 1 a\n")
    expect result.exit_code == 2 and result.stdout == ""
    expect result.stderr.contains("{option.cut(' ').0} can't be given with --replay")
  })
}

test "a replay that fails its audit has no report, and the exit code is 1" with scenarios {
  with_tool(() => {
    Shards.allocate_cached.answer_next(some(0))  // The device has no record of this.
    expect run_command("--replay - --slots 8", input: "0 out 1 a\n") == CommandResult {
      exit_code: 1,
      stderr: "swapsim: a rule was broken: the device and the workers disagree on who holds slot 0\n",
    }
  })
}

pub fn expect_printed(options: Str, input: Str, answers: Str) {
  with_tool(() => {
    result = run_command("--replay - --answers {options}", input: input)
    expect result == CommandResult { stdout: answers }
  })
}

test "a broken rule exits with 1 after the answers, in an event or in the audit" with scenarios {
  with_tool(() => {
    Shards.allocate_cached.answer_next(some(0))  // The device has no record of this.
    input = "0 out 1 a\n" + each("", "0 in 1 a\n")
    result = run_command("--replay - --slots 8 --answers", input: input)
    expect result.exit_code == 1 and result.stdout == "1: slot 0\n"
    expect result.stderr.contains("who holds slot 0")
  })
}

test "answers can't be asked for without a trace" with scenarios {
  with_tool(() => {
    result = run_command("--answers --slots 8 --operations 1")
    expect result.exit_code == 2 and result.stdout == ""
    expect result.stderr.contains("--answers needs --replay")
  })
}

test "a reserve has to be from 0 to the number of full-sized clusters" with scenarios {
  arguments = each(
    "--slots 10 --reserve 3",
    "--slots 3 --reserve 1",
    "--slots 10 --reserve -1",
    "--slots 10 --reserve {Int.max_value()}",
    "--slots 10 --reserve 99999999999999999999",
    "--slots 10 --reserve some",
  )

  with_tool(() => {
    result = run_command("--replay - --cluster-size 4 {arguments}")
    expect result.exit_code == 2 and result.stdout == "" and result.stderr.contains("--reserve")
  })
}

test "a reserve can't be given without a trace, whatever its size" with scenarios {
  with_tool(() => {
    result = run_command("--reserve {each(1, 0, -1, 9999)}")
    expect result.exit_code == 2 and result.stdout == ""
    expect result.stderr.contains("--reserve needs --replay")
  })
}
