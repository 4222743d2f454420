// The random load, and its report.
import server/scenarios { CommandResult, run_command }
import ../fixtures { device }
import ../load { Load }
import ../main { figure, with_tool }
import ../report

test "the run is the one that the options ask for" with scenarios {
  seed = each(-7, 0, 1, 2, Int.max_value())
  swap = device(200, cluster_size: 8, stripes: 3, workers: 1)
  demand = Load { operations: 300, fill: 70, batch: 5, seed }
  expected = report.load_text(swap, demand, load.run(swap, demand))

  with_tool(() => {
    options = "--slots 200 --cluster-size 8 --stripes 3 --workers 1"
    result = run_command("{options} --operations 300 --fill 70 --batch 5 --seed {seed}")
    expect result == CommandResult { stdout: expected }
  })
}

// People compare runs across versions. Each share here is 4.67 slots, so rounding it would show.
test "a seed keeps giving the same choices" with scenarios {
  batch = each("", "--batch 4")
  with_tool(() => {
    printed = run_command("--workers 3 --slots 140 --fill 10 --operations 300 {batch}").stdout
    expect figure(printed, "allocations") == "459"
    expect figure(printed, "second frees, all refused") == "11"
  })
}

test "with no operations, the device stays wholly free" with scenarios {
  with_tool(() => {
    result = run_command("--slots 10 --cluster-size 4 --stripes 5 --operations 0")
    expect result.exit_code == 0
    expect figure(result.stdout, "stripes") == "5"
    expect figure(result.stdout, "wholly free clusters") == "3"
    expect figure(result.stdout, "mean wait in ns") == "-"
    expect figure(result.stdout, "own cache locks timed") == "0"
    expect figure(result.stdout, "mean own wait in ns") == "-"
  })
}

test "each worker takes a cluster, and the rest of it counts as lost" with scenarios {
  with_tool(() => {
    result = run_command("--slots 12 --cluster-size 4 --workers 2 --operations 1")
    expect result.exit_code == 0 and result.stderr == ""
    expect figure(result.stdout, "stripes") == "2"
    expect figure(result.stdout, "allocated") == "2"
    expect figure(result.stdout, "cached") == "6"
    expect figure(result.stdout, "free") == "4"
    expect figure(result.stdout, "in all") == "6"
  })
}

test "a worker's own cache locks are timed in rows of their own" with scenarios {
  with_tool(() => {
    // After drawing the only cluster, the worker never leaves its cache.
    printed = run_command("--workers 1 --slots 999 --cluster-size 999 --operations 350").stdout
    expect figure(printed, "own cache locks timed") == "3"
    expect figure(printed, "shared locks taken") == "2"
    expect figure(printed, "shared locks timed") == "0"
  })
}
