// A run that sees a rule broken exits with 1. Each test plants a fault in the manager's answers.
import server/scenarios { CommandResult, run_command }
import ../main { with_tool }
import ../shards { Shards }

test "a broken rule is named, with no report, and the exit code is 1" with scenarios {
  with_tool(() => {
    Shards.view_pooled.answer_next([])  // The stripe loses its clusters.
    expect run_command("--slots 12 --cluster-size 4 --workers 1 --operations 1") == CommandResult {
      exit_code: 1,
      stderr: "swapsim: a rule was broken: slot 4 is neither allocated, cached nor free\n",
    }
  })
}

test "a replay that fails its audit has no report, and the exit code is 1" with scenarios {
  with_tool(() => {
    Shards.allocate_cached.answer_next(some(0))  // The device has no record of this.
    expect run_command("--replay - --slots 8", input: "0 out 1 a\n") == CommandResult {
      exit_code: 1,
      stderr: "swapsim: a rule was broken: the device and the workers disagree on who holds slot 0\n",
    }
  })
}

test "a broken rule exits with 1 after the answers, in an event or in the audit" with scenarios {
  with_tool(() => {
    Shards.allocate_cached.answer_next(some(0))  // The device has no record of this.
    input = "0 out 1 a\n" + each("", "0 in 1 a\n")
    result = run_command("--replay - --slots 8 --answers", input: input)
    expect result.exit_code == 1 and result.stdout == "1: slot 0\n"
    expect result.stderr.contains("who holds slot 0")
  })
}
