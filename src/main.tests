// These tests run the real main on a simulated machine.
import server/scenarios { run_command }

fn with_tool(scene: fn()) { scenarios.run(main, autostart: false, scene) }

test "it runs a load" with scenarios {
  with_tool(() => {
    result = run_command("--slots 10 --cluster-size 4 --workers 2 --operations 1 --batch 1")
    expect result.exit_code == 0 and result.stdout.contains("allocated: 2")
  })
}

test "a number that's out of range is refused" with scenarios {
  option = each(
    "--workers 0",
    "--workers 257",
    "--slots 0",
    "--slots 922337203685477580",
    "--cluster-size 0",
    "--stripes 0",
    "--operations -1",
    "--fill 0",
    "--batch 0",
  )
  with_tool(() => {
    result = run_command(option)
    expect result.exit_code == 2 and result.stdout == ""
    expect result.stderr.contains(option.cut(' ').0)
  })
}
