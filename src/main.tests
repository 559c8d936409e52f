// These tests run the real main on a simulated machine.
import server/scenarios { run_command }

fn with_tool(scene: fn()) { scenarios.run(main, autostart: false, scene) }

test "the tool explains itself" with scenarios {
  with_tool(() => { expect run_command("--help").stdout.contains("ice trumpet") })
}
