// These tests run the real main, and the real Go code, on a simulated machine.
import server/scenarios { CommandResult, run_command, write_file }

fn with_tool(scene: fn()) { scenarios.run(main, autostart: false, scene) }

fn refusal(message: Str) -> CommandResult {
  CommandResult { exit_code: 2, stderr: "cablelinks: {message}\n" }
}

test "the command lists the interfaces" with scenarios {
  with_tool(() => {
    write_file("in", "island,device,interface,address\nNevis,nev,e0,10.0.0.1/30\n")
    expect run_command("in") == CommandResult { stdout: "nev e0\n" }
  })
}

test "a file that can't be understood is refused, with its name" with scenarios {
  with_tool(() => {
    expect run_command("in") == refusal("in: no such file or folder")
    write_file("in", "island,device,interface\n")
    expect run_command("in") == refusal("in: line 1: there's no column named address")
  })
}
