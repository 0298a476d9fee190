// The refusals for an unsafe end, a field that nothing prepares, and a release that overwrites
// its own field.
import server/scenarios { CommandResult }
import ../main { expect_no_route, run_on_file }

test "there's no route from a mixture that's already unsafe" with scenarios {
  text = """
    layout feeder v1
      field voltage 0 u16le volts
    program display
      release 1
        reads feeder v1 voltage
      release 2
    """
  expect_no_route(text, "what's installed is already unsafe", [
    `display 1 reads feeder.voltage (bytes 0-1, u16le, "volts"), with no writer that agrees`,
  ])
}

test "what's installed is refused with one reason for each program at fault" with scenarios {
  text = """
    layout bay v1
      field volts 0 u16le bus voltage, V
      field state 1 u8 0 open, 1 closed
    layout bay v2
      field volts 0 u16be bus voltage, V
    program meter
      release 1
        writes bay v1 volts
    program switchgear
      release 1
        writes bay v1 state
      release absent
    program display
      release 1
        reads bay v2 volts
      release 2
        reads bay v1 volts
    """
  expected = """
    There's no safe route: what's installed is already unsafe.

    - meter 1 writes bay.volts (bytes 0-1, u16le, "bus voltage, V"), and switchgear 1 writes bay.state (byte 1, u8, "0 open, 1 closed").
    - switchgear 1 writes bay.state (byte 1, u8, "0 open, 1 closed"), and meter 1 writes bay.volts (bytes 0-1, u16le, "bus voltage, V").
    - display 1 reads bay.volts (bytes 0-1, u16be, "bus voltage, V"), with no writer that agrees.

    """
  expect run_on_file("site", text) == CommandResult { exit_code: 3, stdout: expected }
}

test "there's no route to an unsafe mixture" with scenarios {
  text = """
    layout feeder v1
      field voltage 0 u16le volts
    layout feeder v3
      field voltage 0 u16le kilovolts
    program a
      release 1
        writes feeder v1 voltage
    program b
      release 1
      release 2
        writes feeder v3 voltage
    """
  a = `a 1 writes feeder.voltage (bytes 0-1, u16le, "volts")`
  b = `b 2 writes feeder.voltage (bytes 0-1, u16le, "kilovolts")`
  expect_no_route(text, "the wanted releases can't run together", ["{a}, and {b}", "{b}, and {a}"])
}

test "there's no route if nothing prepares a field that's carried over" with scenarios {
  text = """
    layout feeder v2
      field total 16 u64le Wh
    program meter
      release 1
      release 2
        reads feeder v2 total
        writes feeder v2 total
    """
  expect_no_route(
    text,
    "no order, even with stops, prepares all that the wanted releases carry over",
    [
      `meter 2 carries over feeder.total (bytes 16-23, u64le, "Wh"), which nothing installed writes`,
    ],
  )
}

test "a program whose bridge prepares its field isn't blamed for another's" with scenarios {
  text = """
    layout feeder v1
      field total 4 u32le kWh
    layout feeder v2
      field total 16 u64le Wh
    program counter
      release 1
      release 2
        writes feeder v1 total
      release 3
        reads  feeder v1 total
        writes feeder v1 total
    program meter
      release 1
      release 2
        reads  feeder v2 total
        writes feeder v2 total
    """
  expect_no_route(
    text,
    "no order, even with stops, prepares all that the wanted releases carry over",
    [
      `meter 2 carries over feeder.total (bytes 16-23, u64le, "Wh"), which nothing installed writes`,
    ],
  )
}

test "a field that a bridge prepares isn't blamed with one that it doesn't" with scenarios {
  text = """
    layout feeder v1
      field energy 0 u32le energy, kWh
      field hours 4 u16le hours run
    layout feeder v2
      field energy 8 u64le energy, Wh
      field hours 16 u32le minutes run
    layout breaker v1
      field trips 0 u16le trips
    layout breaker v2
      field trips 4 u32le trips
    program meter
      release 1.0
        reads feeder v1 energy hours
        writes feeder v1 energy hours
      release 1.5
        reads feeder v1 energy hours
        writes feeder v1 energy hours
        writes feeder v2 energy
      release 2.0
        reads feeder v2 energy hours
        writes feeder v2 energy hours
    program counter
      release 1
        reads breaker v1 trips
        writes breaker v1 trips
      release 2
        reads breaker v2 trips
        writes breaker v2 trips
    """
  expected = """
    There's no safe route: no order, even with stops, prepares all that the wanted releases carry over.

    - meter 2.0 carries over feeder.hours (bytes 16-19, u32le, "minutes run"), which nothing installed writes.
    - counter 2 carries over breaker.trips (bytes 4-7, u32le, "trips"), which nothing installed writes.

    """
  expect run_on_file("site", text) == CommandResult { exit_code: 3, stdout: expected }
}

test "every program that's stuck on a field is named" with scenarios {
  text = """
    layout feeder v2
      field energy 8 u64le energy, Wh
      field hours 16 u32le hours run
    layout breaker v2
      field trips 4 u32le trips
    program counter
      release 1
      release 2
        reads breaker v2 trips
        writes breaker v2 trips
    program logger
      release 1
      release 1.5
        reads breaker v2 trips
        writes breaker v2 trips
      release 2
    program meter
      release 1.0
      release 2.0
        reads feeder v2 hours energy
        writes feeder v2 energy hours
    """
  expected = """
    There's no safe route: no order, even with stops, prepares all that the wanted releases carry over.

    - counter 2 carries over breaker.trips (bytes 4-7, u32le, "trips"), which nothing installed writes.
    - meter 2.0 carries over feeder.hours (bytes 16-19, u32le, "hours run"), which nothing installed writes.
    - meter 2.0 carries over feeder.energy (bytes 8-15, u64le, "energy, Wh"), which nothing installed writes.

    """
  expect run_on_file("site", text) == CommandResult { exit_code: 3, stdout: expected }
}

test "if each field could be prepared by some release, a refusal shows where to look"
    with scenarios {
  text = """
    layout feeder v2
      field energy 8 u64le energy, Wh
    layout clock v1
      field time 0 u64le seconds since 1970
    program meter
      release 1.0
      release 1.5
        reads clock v1 time
        writes feeder v2 energy
      release 2.0
        reads feeder v2 energy
        writes feeder v2 energy
    """
  expected = """
    There's no safe route: no order, even with stops, prepares all that the wanted releases carry over.

    - meter 2.0 carries over feeder.energy (bytes 8-15, u64le, "energy, Wh"), which nothing installed writes.

    """
  expect run_on_file("site", text) == CommandResult { exit_code: 3, stdout: expected }
}

test "a release that writes one of its fields over another is bad input" with scenarios {
  text = """
    layout bay v1
      field word 0 u16le status word
      field high 1 u8 high byte of the status word
    program display
      release 1
        reads bay v1 word high
    program meter
      release 1
        writes bay v1 word high
    """
  expect run_on_file("site", text) == CommandResult {
    exit_code: 2,
    stderr: `upgrade-order: line 9: meter 1 writes bay.high (byte 1, u8, "high byte of the status word") over bay.word (bytes 0-1, u16le, "status word")`
      + "\n",
  }
}
