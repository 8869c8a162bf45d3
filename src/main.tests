// These tests run the real main on a simulated machine.
import server/scenarios { CommandResult, run_command }

fn with_tool(scene: fn()) { scenarios.run(main, autostart: false, scene) }

test "with no steps, it prints the starting pattern" with scenarios {
  with_tool(() => {
    expect run_command("3 1 spots --steps 0") == CommandResult { stdout: "###\n" }
  })
}
