// These tests run the real main on a simulated machine.
import server/scenarios { CommandResult, run_command }

fn with_tool(scene: fn()) { scenarios.run(main, autostart: false, scene) }

test "hash prints each name's hash" with scenarios {
  with_tool(() => {
    expect run_command("hash foobar a")
      == CommandResult { stdout: "bf9cf968  foobar\ne40c292c  a\n" }
    expect run_command("hash --hash fnv1 a") == CommandResult { stdout: "050c5d7e  a\n" }
    expect run_command("hash --hash md5 a").exit_code == 2
  })
}
