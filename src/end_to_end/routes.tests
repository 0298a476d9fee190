// The steps of a route, and what's printed of a stop.
import server/scenarios { CommandResult }
import ../main { audited_plan, expect_phrases, run_on_file }
import ../samples

test "there may be nothing to do" with scenarios {
  expect run_on_file("site", "program meter\nrelease 1")
    == CommandResult { stdout: "Nothing to do: what's wanted is installed, and it's safe.\n" }
}

test "a bridge is skipped if it isn't needed, and an empty release adds a program" with scenarios {
  text = """
    layout feeder v1
      field voltage 0 u16le volts
    layout feeder v2
      field voltage 8 f32le volts
    program display
      release absent
      release 1
        reads feeder v2 voltage
    program meter
      release 1
        writes feeder v1 voltage
      release 2
        writes feeder v1 voltage
        writes feeder v2 voltage
      release 3
        writes feeder v2 voltage
    """
  expected = """
    The upgrade takes 2 steps, one program at a time.

    1. [reversible] Replace meter 1 with 3.
    2. [reversible] Replace display absent with 1.

    """
  expect run_on_file("site", text) == CommandResult { stdout: expected }
}

test "programs that need each other's new fields start at once" with scenarios {
  text = """
    layout feeder v1
      field voltage 0 u16le volts
      field total 4 u32le kWh
    layout feeder v2
      field voltage 8 f32le volts
      field total 16 u64le Wh
    program meter
      release 1
        reads  feeder v1 total
        writes feeder v1 voltage
      release 2
        reads  feeder v2 total
        writes feeder v2 voltage
    program counter
      release 1
        reads  feeder v1 total
        writes feeder v1 total
      release 2
        reads  feeder v2 voltage
        writes feeder v2 total
    """
  expected = """
    The upgrade takes 1 step, and some programs must stop together.

    1. [one-way] Stop together: meter, counter.
         Replace meter 1 with 2.
         Replace counter 1 with 2.
         Start meter, counter at once.
           meter 2 mustn't read feeder.total (bytes 16-23, u64le, "Wh") until counter 2 has written it.
           counter 2 mustn't read feeder.voltage (bytes 8-11, f32le, "volts") until meter 2 has written it.
         Why not meter alone: meter 2 reads feeder.total (bytes 16-23, u64le, "Wh"), with no writer that agrees.
         Why not counter alone: counter 2 reads feeder.voltage (bytes 8-11, f32le, "volts"), with no writer that agrees.
         No way back: counter 1 carries over feeder.total (bytes 4-7, u32le, "kWh"), which is no longer written.

    """
  expect run_on_file("site", text) == CommandResult { exit_code: 1, stdout: expected }
}

test "programs that started at once may have to do so again to be undone" with scenarios {
  text = """
    layout tap v1
      field position 0 u8 tap position, from 0
    layout tap v2
      field position 0 u8 tap position, from 1
    layout order v1
      field move 0 u8 1 up, 2 down
    layout order v2
      field move 0 i8 steps to move
    program changer
      release 1
        reads order v1 move
        writes tap v1 position
      release 2
        reads order v2 move
        writes tap v2 position
    program regulator
      release 3
        reads tap v1 position
        writes order v1 move
      release 4
        reads tap v2 position
        writes order v2 move
    """
  expected = """
    The upgrade takes 1 step, and some programs must stop together.

    1. [reversible] Stop together: changer, regulator.
         Replace changer 1 with 2.
         Replace regulator 3 with 4.
         Start changer, regulator at once.
           changer 2 mustn't read order.move (byte 0, i8, "steps to move") until regulator 4 has written it.
           regulator 4 mustn't read tap.position (byte 0, u8, "tap position, from 1") until changer 2 has written it.
         Why not changer alone: changer 2 reads order.move (byte 0, i8, "steps to move"), with no writer that agrees.
         Why not regulator alone: regulator 4 reads tap.position (byte 0, u8, "tap position, from 1"), with no writer that agrees.
         To undo: stop them all, put the old releases back, and start changer, regulator at once.
           changer 1 mustn't read order.move (byte 0, u8, "1 up, 2 down") until regulator 3 has written it.
           regulator 3 mustn't read tap.position (byte 0, u8, "tap position, from 0") until changer 1 has written it.

    """
  expect run_on_file("site", text) == CommandResult { exit_code: 1, stdout: expected }
}

test "a program that starts at once may still read what it carries over" with scenarios {
  text = """
    layout feeder v1
      field voltage 0 u16le volts
      field total 4 u32le kWh
    layout feeder v3
      field voltage 0 u16le kilovolts
    layout status v1
      field state 0 u8 closed
    layout status v2
      field state 0 u8 open
    program meter
      release 1
        reads  status v1 state
        reads  feeder v1 total
        writes feeder v1 voltage total
      release 2
        reads  status v2 state
        reads  feeder v1 total
        writes feeder v1 total
        writes feeder v3 voltage
    program guard
      release 1
        reads  feeder v1 voltage
        writes status v1 state
      release 2
        reads  feeder v3 voltage
        writes status v2 state
    """
  printed = run_on_file("site", text).stdout
  expect printed.lines().filter(line => line.contains("at once") or line.contains("until")) == [
    "     Start meter, guard at once.",
    `       meter 2 mustn't read status.state (byte 0, u8, "open") until guard 2 has written it.`,
    `       guard 2 mustn't read feeder.voltage (bytes 0-1, u16le, "kilovolts") until meter 2 has written it.`,
    "     To undo: stop them all, put the old releases back, and start meter, guard at once.",
    `       meter 1 mustn't read status.state (byte 0, u8, "closed") until guard 1 has written it.`,
    `       guard 1 mustn't read feeder.voltage (bytes 0-1, u16le, "volts") until meter 1 has written it.`,
  ]
}

test "a stop names the programs whose readings it pauses" with scenarios {
  text = """
    layout feeder v1
      field voltage 0 u16le volts
      field total 4 u32le kWh
    layout feeder v3
      field voltage 0 u16le kilovolts
    program meter
      release 1
        writes feeder v1 voltage total
      release 2
        writes feeder v3 voltage
        writes feeder v1 total
    program display
      release 1
        reads feeder v1 voltage
      release 2
        reads feeder v3 voltage
    program billing
      release 1
        reads feeder v1 total
    program clock
      release 1
    """
  printed = run_on_file("site", text).stdout
  expect printed.contains("1. [reversible] Stop together: meter, display.\n")
  expect printed.contains("Left running on the last values written: billing.\n")
}

test "a printed route can be followed and is the best, and a refusal is true" {
  set_time_limit(120s)
  outputs = List.filled_by(3000, draw => {
    seed = 5000 + draw
    audited_plan(samples.careless_site(seed), seed)
  })

  expect_phrases(outputs, [
    "Nothing to do",
    "a bridging release",
    "[one-way] Replace",
    "[one-way] Stop",
    "at once",
    "Left running",
    "Why not",
    "To undo",
    "already unsafe",
    "can't run together",
    "which nothing installed writes",
  ])
}
