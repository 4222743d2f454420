// These tests run the real main on a simulated machine.
import server/scenarios { CommandResult, run_command }

fn with_tool(scene: fn()) { scenarios.run(main, autostart: false, scene) }

test "it describes the device" with scenarios {
  with_tool(() => {
    expect run_command("--slots 10 --cluster-size 4")
      == CommandResult { stdout: "10 slots in 3 clusters\n" }
    expect run_command("--slots 0").exit_code == 2
  })
}
