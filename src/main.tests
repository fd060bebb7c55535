// These tests run the real main, and the real Go code, on a simulated machine.
import server/scenarios { CommandResult, run_command, write_file }

fn with_tool(scene: fn()) { scenarios.run(main, autostart: false, scene) }

fn refusal(message: Str) -> CommandResult {
  CommandResult { exit_code: 2, stderr: "cablelinks: {message}\n" }
}

fn write_interfaces(rows: [Str]) {
  write_file("in", "island,device,interface,address\n{rows.join("\n")}")
}

test "a network with nothing to mend exits with 0" with scenarios {
  with_tool(() => {
    write_interfaces(["Nevis,nev,e0,10.0.0.0/31", "Saba,sab,e0,10.0.0.1/31"])
    expected = """
      Links: 1
        nev e0 (Nevis) - sab e0 (Saba) on 10.0.0.0/31

      Faults: none

      """
    expect run_command("in") == CommandResult { stdout: expected }
  })
}

test "a fault lists its problems and its interfaces" with scenarios {
  with_tool(() => {
    write_interfaces([
      "Nevis,nev,e0,10.0.0.1/30",
      "Nevis,nev,e0,fd00::1",
      "Saba,sab,e0,10.0.0.2/24",
      "Saba,sab,e1,",
      "Saba,sab,\"lo\n0\",10.9.9.9/32",
    ])
    expected = """
      Faults: 3
        "fd00::1" isn't an address and a mask length; mismatched masks on 10.0.0.0/30
          nev e0 (Nevis) 10.0.0.1/30
          sab e0 (Saba) 10.0.0.2/24
        no address
          sab e1 (Saba)
        not on a point-to-point subnet
          sab lo\u{fffd}0 (Saba) 10.9.9.9/32

      """
    result = run_command("in")
    expect result.exit_code == 1 and result.stdout.contains(expected)
  })
}

test "a file that can't be understood is refused, with its name" with scenarios {
  with_tool(() => {
    expect run_command("in") == refusal("in: no such file or folder")
    write_file("in", "island,device,interface\n")
    expect run_command("in") == refusal("in: line 1: there's no column named address")
  })
}
