// Routes that keep their covers, and the refusal if none can.
import server/scenarios { CommandResult }
import ../main { audited_plan, expect_no_route, expect_phrases, run_on_file }
import ../samples

test "a cover with an unknown name is bad input" with scenarios {
  text = """
    layout feeder v1
      field current 0 u16le current, A
    program main
      release 5
        writes feeder v1 current
    program backup
      release 1
        reads feeder v1 current
    cover main bakup
    """
  expect run_on_file(each("site", "--pairs site"), text) == CommandResult {
    exit_code: 2,
    stderr: "upgrade-order: line 9: there's no program bakup above this line\n",
  }
}

test "a bridge is taken to keep a cover" with scenarios {
  text = """
    layout feeder v1
      field current 0 u16le current, A
    layout spare v1
      field current 0 u16le current, A
    program meter
      release 1.0
        writes feeder v1 current
      release 2.0
        writes feeder v1 current
    program standby
      release 1
        writes spare v1 current
    program main
      release 5
        watches feeder v1 current
    program backup
      release 1
        watches feeder v1 current
      release 1.5
        watches spare v1 current
      release 2
        watches feeder v1 current
    cover main backup
    """
  expected = """
    The upgrade takes 3 steps, one program at a time.

    1. [reversible] Replace backup 1 with 1.5, a bridging release.
    2. [reversible] Replace meter 1.0 with 2.0.
         Also pause main: it watches feeder.current (bytes 0-1, u16le, "current, A"), which meter writes.
         Start meter, then main.
         To undo: stop them all, put the old releases back, and start meter, then main.
    3. [reversible] Replace backup 1.5 with 2.

    """
  expect run_on_file("site", text) == CommandResult { stdout: expected }
}

test "a new relay is installed before the old one goes" with scenarios {
  text = """
    layout feeder v1
      field current 0 u16le current, A
    program meter
      release 1.0
        writes feeder v1 current
    program oldrelay
      release 9
        watches feeder v1 current
      release gone
    program newrelay
      release absent
      release 1
        watches feeder v1 current
    cover oldrelay newrelay
    """
  expected = """
    The upgrade takes 2 steps, one program at a time.

    1. [reversible] Replace newrelay absent with 1.
    2. [reversible] Replace oldrelay 9 with gone.

    """
  expect run_on_file("site", text) == CommandResult { stdout: expected }
}

test "a refusal names the first cover that can't be kept" with scenarios {
  text = """
    layout feeder v1
      field current 0 u16le current, A
    program meter
      release 1.0
        writes feeder v1 current
      release 2.0
        writes feeder v1 current
    program main
      release 5
        watches feeder v1 current
    program backup
      release 1
        watches feeder v1 current
    program display
      release 3
        reads feeder v1 current

    cover display
    cover main backup
    cover meter
    """
  expected = """
    There's no safe route: no order keeps every cover.

    - cover main backup (line 19) is lost on replacing meter.

    """
  expect run_on_file("site", text) == CommandResult { exit_code: 3, stdout: expected }
}

test "a cover with nothing in service is lost from the start, even with nothing to do"
    with scenarios {
  (later, line_number) = each(("", 6), ("release 1\nwrites feeder v1 voltage", 7))
  text = """
    layout feeder v1
      field voltage 0 u16le volts
    program relay
      release absent
    {later}
    cover relay
    """
  expect_no_route(text, "no order keeps every cover", [
    "cover relay (line {line_number}) is lost from the start",
  ])
}

test "a later cover that's lost from the start is named, though one above it is kept"
    with scenarios {
  text = """
    layout bay v1
      field amps 0 u16le current, A
    program meter
      release 1
        writes bay v1 amps
    program main
      release absent
    program backup
      release absent
    cover meter main
    cover backup main
    """
  expected = """
    There's no safe route: no order keeps every cover.

    - cover backup main (line 11) is lost from the start.

    """
  expect run_on_file("site", text) == CommandResult { exit_code: 3, stdout: expected }
}

test "what's printed about covers is the whole truth" {
  set_time_limit(120s)
  outputs = List.filled_by(1500, seed => audited_plan(samples.covered_site(seed), seed))
  phrases = ["Also pause", "Why not", "on replacing", "from the start", "nothing installed"]
  expect_phrases(outputs, phrases)
}
