// Which command lines are accepted, and which are refused with exit code 2.
import server/scenarios { run_command }
import ../main { figure, with_tool }

test "a number that's out of range is refused" with scenarios {
  // The first option is the bad one. The others keep the run short if it's damaged into a good one.
  arguments = each(
    "--workers 0 --slots 8 --operations 1",
    "--workers 257 --slots 8 --operations 1",
    "--slots 0 --operations 1",
    "--slots 922337203685477580 --operations 1",
    "--cluster-size 0 --slots 8 --operations 1",
    "--stripes 0 --slots 8 --operations 1",
    "--stripes 257 --slots 8 --operations 1",
    "--operations -1 --slots 8",
    "--fill 0 --slots 8 --operations 1",
    "--batch 0 --slots 8 --operations 1",
  )

  with_tool(() => {
    result = run_command(arguments)
    expect result.exit_code == 2 and result.stdout == ""
    expect result.stderr.contains(arguments.cut(' ').0)
  })
}

// Workers and stripes

test "workers and stripes that can't each have a lock of their own are refused" with scenarios {
  crowd = each("--workers 256", "--workers 241", "--stripes 253", "--workers 129 --stripes 128")
  with_tool(() => {
    result = run_command("{crowd} --slots 8 --operations 0")
    expect result.exit_code == 2 and result.stdout == ""
    expect result.stderr.contains("--workers")
  })
}

test "any workers and stripes that have a lock each are accepted" with scenarios {
  (crowd, stripes) = each(
    ("--workers 3", "3"),
    ("--workers 17", "16"),
    ("--workers 240", "16"),
    ("--workers 255 --stripes 1", "1"),
    ("--workers 128 --stripes 128", "128"),
    ("--workers 1 --stripes 255", "255"),
  )

  with_tool(() => {
    result = run_command("{crowd} --slots 8 --operations 0")
    expect result.exit_code == 0 and figure(result.stdout, "stripes") == stripes
  })
}

// Batches

test "a batch that's larger than a worker's share is refused" with scenarios {
  (arguments, largest) = each(
    ("--workers 8 --slots 4096 --fill 20 --batch 512", "102"),
    ("--workers 8 --slots 4096 --fill 20 --batch 103", "102"),
    ("--workers 240 --slots 10000 --fill 10 --batch 32", "4"),
    ("--workers 2 --slots 250 --fill 150 --batch 188", "187"),
    ("--workers 240 --slots 10 --batch 2", "1"),
    ("--batch 58983", "58982"),
  )

  with_tool(() => {
    result = run_command("{arguments} --operations 0")
    expect result.exit_code == 2 and result.stdout == ""
    expect result.stderr.contains("--batch can't be more than {largest},")
  })
}

test "the report shows the batch that was given, or else the share up to 32" with scenarios {
  (arguments, batch) = each(
    ("", "32"),
    ("--workers 240 --slots 10000 --fill 10", "4"),
    ("--workers 240 --slots 10", "1"),
    ("--workers 1 --slots 31 --fill 100", "31"),
    ("--workers 1 --slots 33 --fill 100", "32"),
    ("--workers 8 --slots 4096 --fill 20 --batch 102", "102"),
    ("--workers 2 --slots 250 --fill 150 --batch 187", "187"),
    ("--workers 240 --slots 10 --batch 1", "1"),
    ("--slots 999 --fill {Int.max_value()}", "32"),
    ("--slots 999 --fill {Int.max_value()} --batch {Int.max_value()}", "9,223,372,036,854,775,807"),
  )

  with_tool(() => {
    result = run_command("{arguments} --operations 0")
    expect result.exit_code == 0 and figure(result.stdout, "most slots in a batch") == batch
  })
}

// Replays

test "the random load's options can't be given with a trace, even at their defaults"
    with scenarios {
  option = each("--seed 1", "--operations 1000000", "--operations 0", "--fill 90", "--batch 32")
  with_tool(() => {
    result = run_command("--replay - {option}", input: "0 out 1 a\n")
    expect result.exit_code == 2 and result.stdout == ""
    expect result.stderr.contains("{option.cut(' ').0} can't be given with --replay")
  })
}

test "answers can't be asked for without a trace" with scenarios {
  with_tool(() => {
    result = run_command("--answers --slots 8 --operations 1")
    expect result.exit_code == 2 and result.stdout == ""
    expect result.stderr.contains("--answers needs --replay")
  })
}

test "a reserve can't be given without a trace, whatever its size" with scenarios {
  with_tool(() => {
    result = run_command("--reserve {each(1, 0, -1, 9999)}")
    expect result.exit_code == 2 and result.stdout == ""
    expect result.stderr.contains("--reserve needs --replay")
  })
}

test "a reserve has to be from 0 to the number of full-sized clusters" with scenarios {
  arguments = each(
    "--slots 10 --reserve 3",
    "--slots 3 --reserve 1",
    "--slots 10 --reserve -1",
    "--slots 10 --reserve {Int.max_value()}",
    "--slots 10 --reserve 99999999999999999999",
    "--slots 10 --reserve some",
  )

  with_tool(() => {
    result = run_command("--replay - --cluster-size 4 {arguments}")
    expect result.exit_code == 2 and result.stdout == "" and result.stderr.contains("--reserve")
  })
}
