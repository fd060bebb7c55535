// These tests run the real main, and the real Go code, on a simulated machine.
import server/scenarios { CommandResult, run_command }

test "the command prints an address's subnet" with scenarios {
  scenarios.run(main, autostart: false, () => {
    expect run_command("10.0.0.6/30") == CommandResult { stdout: "10.0.0.4/30\n" }
  })
}
