// These tests run the real main on a simulated machine.
import server/scenarios { CommandResult, run_command, start_command }

const layouts = """
  layout feeder v1
    field voltage 0 u16le volts
    field total   4 u32le kWh
  layout feeder v2
    field voltage 8  f32le volts
    field total   16 u64le Wh
  layout feeder v3
    field voltage 0 u16le kilovolts
  """

// Runs a test's commands on a machine where the file `site` has these programs.
fn with_site(programs: Str, scene: fn()) {
  scenarios.run(main, autostart: false, files: [("site", "{layouts}\n{programs}")], scene)
}

test "--pairs gives a reason for each pair" with scenarios {
  programs = """
    program meter
      release 1
        writes feeder v1 voltage
      release 2
        writes feeder v2 voltage
    program display
      release 1
        reads feeder v1 voltage
    program scaler
      release 1
        writes feeder v3 voltage
    """
  expected = """
    3 pairs of releases can't run together.

    meter 1 writes feeder.voltage (bytes 0-1, u16le, "volts")
      but scaler 1 writes feeder.voltage (bytes 0-1, u16le, "kilovolts")

    display 1 reads feeder.voltage (bytes 0-1, u16le, "volts")
      but meter 2 doesn't write it

    display 1 reads feeder.voltage (bytes 0-1, u16le, "volts")
      but scaler 1 writes feeder.voltage (bytes 0-1, u16le, "kilovolts")

    """
  with_site(programs, () => {
    expect run_command("--pairs site") == CommandResult { stdout: expected }
  })
}

test "bad input exits with 2" with scenarios {
  with_site("program meter", () => {
    expect run_command("site") == CommandResult {
      exit_code: 2,
      stderr: "upgrade-order: line 9: program meter has no release\n",
    }

    expect run_command("x")
      == CommandResult { exit_code: 2, stderr: "upgrade-order: \"x\": no such file or folder\n" }
    expect run_command("--fast site").exit_code == 2
  })
}

test "it reads standard input if no file is named" with scenarios {
  with_site("", () => {
    expect run_command(each("--pairs", "--pairs -"), input: "program a\nrelease 1")
      == CommandResult { stdout: "0 pairs of releases can't run together.\n" }
  })
}

test "lost output exits with 4" with scenarios {
  with_site("program a\nrelease 1", () => {
    process = start_command("--pairs site")
    process.close_output()
    expect process.wait_for_exit(1m) == 4
  })
}
