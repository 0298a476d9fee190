// The lines that --early adds: first for ties, and then for covers.
import server/scenarios { CommandResult }
import ../audit
import ../main {
  expect_phrases, quick_answer, run_on_file, run_on_stdin, substation, substation_route,
}
import ../samples
import ../site_writer
import ../sites { Site }

const three_readers = """
  layout feeder v1
    field voltage 0 u16le bus voltage, tenths of a kV
  layout feeder v2
    field voltage 8 f32le bus voltage, V
  program meter
    release 1.0
      writes feeder v1 voltage
    release 1.5
      writes feeder v1 voltage
      writes feeder v2 voltage
    release 2.0
      writes feeder v2 voltage
  program display
    release 3
      reads feeder v1 voltage
    release 4
      reads feeder v2 voltage
  program logger
    release 1
      reads feeder v1 voltage
    release 2
      reads feeder v2 voltage
  program gateway
    release 7
      reads feeder v1 voltage
    release 8
      reads feeder v2 voltage
  """

test "steps that only read the same bytes aren't tied" with scenarios {
  expected = """
    The upgrade takes 5 steps, one program at a time.

    1. [reversible] Replace meter 1.0 with 1.5, a bridging release.
    2. [reversible] Replace display 3 with 4.
    3. [reversible] Replace logger 1 with 2.
         Can be done earlier, at any point after step 1.
    4. [reversible] Replace gateway 7 with 8.
         Can be done earlier, at any point after step 1.
    5. [reversible] Replace meter 1.5 with 2.0.

    """
  expect run_on_file("--early site", three_readers) == CommandResult { stdout: expected }
}

test "a stop can be brought forward, and its line comes last" with scenarios {
  line = "     Can be done earlier, at any point from the start.\n"
  expected = CommandResult { exit_code: 1, stdout: substation_route.utf8_lossy() + line }
  expect run_on_file("--early site", substation.utf8_lossy()) == expected
}

test "ties go by a record's bytes, whatever the layout" with scenarios {
  text = """
    # fans takes over the last byte that tap gives up. pumps only comes next to them.
    layout plant v1
      field position 0 u32le tap position
    layout plant v2
      field position 0 u16le tap position
      field speed    3 u8    fan speed, percent
      field running  4 u8    pumps running
    program tap
      release 1
        writes plant v1 position
      release 2
        writes plant v2 position
    program fans
      release absent
      release 1
        writes plant v2 speed
    program pumps
      release absent
      release 1
        writes plant v2 running
    """
  expected = """
    The upgrade takes 3 steps, one program at a time.

    1. [reversible] Replace tap 1 with 2.
    2. [reversible] Replace fans absent with 1.
    3. [reversible] Replace pumps absent with 1.
         Can be done earlier, at any point from the start.

    """
  expect run_on_file("--early site", text) == CommandResult { stdout: expected }
}

test "a paused program ties steps, and so does what it writes" with scenarios {
  text = """
    layout bay v1
      field current 0 u16le current, A
      field voltage 2 u16le voltage, V
    layout trip v1
      field state 0 u8 0 healthy, 1 tripped
    layout clock v1
      field time 0 u32le seconds
    program ammeter
      release 1
        writes bay v1 current
      release 2
        writes bay v1 current
    program voltmeter
      release 1
        writes bay v1 voltage
      release 2
        writes bay v1 voltage
    program clock
      release 1
        writes clock v1 time
      release 2
        writes clock v1 time
    program relay
      release 5
        watches bay v1 current voltage
        writes trip v1 state
    program alarms
      release 7
        reads trip v1 state
      release 8
        reads trip v1 state
    """
  expected = """
    The upgrade takes 4 steps, one program at a time.

    1. [reversible] Replace ammeter 1 with 2.
         Also pause relay: it watches bay.current (bytes 0-1, u16le, "current, A"), which ammeter writes.
         Start ammeter, then relay.
         Left running on the last values written: alarms.
         To undo: stop them all, put the old releases back, and start ammeter, then relay.
    2. [reversible] Replace voltmeter 1 with 2.
         Also pause relay: it watches bay.voltage (bytes 2-3, u16le, "voltage, V"), which voltmeter writes.
         Start voltmeter, then relay.
         Left running on the last values written: alarms.
         To undo: stop them all, put the old releases back, and start voltmeter, then relay.
    3. [reversible] Replace clock 1 with 2.
         Can be done earlier, at any point from the start.
    4. [reversible] Replace alarms 7 with 8.
         Can be done earlier, at any point after step 2.

    """
  expect run_on_file("--early site", text) == CommandResult { stdout: expected }
}

test "a one-way step can be brought forward" with scenarios {
  text = """
    layout energy v1
      field total 0 u32le energy delivered, kWh
    layout energy v2
      field total 8 u64le energy delivered, Wh
    layout clock v1
      field time 0 u32le seconds
    program clock
      release 1
        writes clock v1 time
      release 2
        writes clock v1 time
    program logger
      release 1
        reads clock v1 time
      release 2
        reads clock v1 time
    program meter
      release 1
        reads energy v1 total
        writes energy v1 total
      release 2
        writes energy v2 total
    """
  expected = """
    The upgrade takes 3 steps, one program at a time.

    1. [reversible] Replace clock 1 with 2.
    2. [reversible] Replace logger 1 with 2.
    3. [one-way] Replace meter 1 with 2.
         No way back: meter 1 carries over energy.total (bytes 0-3, u32le, "energy delivered, kWh"), which is no longer written.
         Can be done earlier, at any point from the start.

    """
  expect run_on_stdin("--early", text) == CommandResult { stdout: expected }
}

test "the line comes after those for pauses, for undoing and for a lost total" with scenarios {
  text = """
    layout clock v1
      field time 0 u32le seconds
    layout energy v1
      field total 0 u32le kWh
    layout feeder v1
      field volts 0 u16le volts
    layout feeder v2
      field volts 8 u16le volts
    program clock
      release 1
        writes clock v1 time
      release 2
        writes clock v1 time
    program meter
      release 1
        reads energy v1 total
        writes energy v1 total
        writes feeder v1 volts
      release 1.5
        writes energy v1 total
        writes feeder v1 volts
        writes feeder v2 volts
      release 2
        reads energy v1 total
        writes energy v1 total
        writes feeder v2 volts
    program relay
      release 4
        watches feeder v1 volts
      release 5
        watches feeder v2 volts
    program billing
      release 1
        reads energy v1 total
    """
  expected = """
    The upgrade takes 4 steps, one program at a time.

    1. [reversible] Replace clock 1 with 2.
    2. [reversible] Replace meter 1 with 1.5, a bridging release.
         Also pause relay: it watches feeder.volts (bytes 0-1, u16le, "volts"), which meter writes.
         Start meter, then relay.
         Left running on the last values written: billing.
         To undo: stop them all, put the old releases back, and start meter, then relay.
         Total lost: meter 1 carries over energy.total (bytes 0-3, u32le, "kWh"), but nothing does after this step.
         Can be done earlier, at any point from the start.
    3. [reversible] Replace relay 4 with 5.
    4. [reversible] Replace meter 1.5 with 2.
         Also pause relay: it watches feeder.volts (bytes 8-9, u16le, "volts"), which meter writes.
         Start meter, then relay.
         Left running on the last values written: billing.
         To undo: stop them all, put the old releases back, and start meter, then relay.

    """
  expect run_on_file("--early site", text) == CommandResult { stdout: expected }
}

test "each line names the latest step that its own is tied to" with scenarios {
  text = """
    layout muA v1
      field i 0 i16le[3] phase currents, A
    layout muA v2
      field i 8 f32le[3] phase currents, A
    layout muB v1
      field i 0 i16le[3] phase currents, A
    layout muB v2
      field i 8 f32le[3] phase currents, A
    layout trip v1
      field a 0 u8 main trip
      field b 1 u8 backup trip
    layout energy v1
      field e 0 u32le kWh
    layout energy v2
      field e 8 u64le Wh
    program muA
      release 1
        writes muA v1 i
      release 1.5
        writes muA v1 i
        writes muA v2 i
      release 2
        writes muA v2 i
    program muB
      release 1
        writes muB v1 i
      release 1.5
        writes muB v1 i
        writes muB v2 i
      release 2
        writes muB v2 i
    program main
      release 5
        watches muA v1 i
        writes trip v1 a
      release 6
        watches muA v2 i
        writes trip v1 a
    program backup
      release 2
        watches muB v1 i
        writes trip v1 b
      release 3
        watches muB v2 i
        writes trip v1 b
    program meter
      release 1
        reads muA v1 i
        reads energy v1 e
        writes energy v1 e
      release 1.5
        reads muA v2 i
        reads energy v1 e
        writes energy v1 e
        writes energy v2 e
      release 2
        reads muA v2 i
        reads energy v2 e
        writes energy v2 e
    program hmi
      release 3
        reads muA v1 i
        reads muB v1 i
        reads energy v1 e
        reads trip v1 a b
      release 4
        reads muA v2 i
        reads muB v2 i
        reads energy v2 e
        reads trip v1 a b
    program logger
      release 1
        reads energy v1 e
      release 2
        reads energy v2 e
    program gateway
      release 1
        reads trip v1 a b
        reads muB v1 i
      release 2
        reads trip v1 a b
        reads muB v2 i
    cover main backup
    """
  expected = """
    The upgrade takes 11 steps, one program at a time.

    1. [reversible] Replace muA 1 with 1.5, a bridging release.
         Also pause main: it watches muA.i (bytes 0-5, i16le[3], "phase currents, A"), which muA writes.
         Start muA, then main.
         Left running on the last values written: meter, hmi, gateway.
         To undo: stop them all, put the old releases back, and start muA, then main.
    2. [reversible] Replace main 5 with 6.
    3. [reversible] Replace meter 1 with 1.5, a bridging release.
         Can be done earlier, at any point after step 1.
    4. [reversible] Replace muB 1 with 1.5, a bridging release.
         Also pause backup: it watches muB.i (bytes 0-5, i16le[3], "phase currents, A"), which muB writes.
         Start muB, then backup.
         Left running on the last values written: hmi, gateway.
         To undo: stop them all, put the old releases back, and start muB, then backup.
         Can be done earlier, at any point from the start.
    5. [reversible] Replace hmi 3 with 4.
    6. [reversible] Replace muA 1.5 with 2.
         Also pause main: it watches muA.i (bytes 8-19, f32le[3], "phase currents, A"), which muA writes.
         Start muA, then main.
         Left running on the last values written: meter, hmi, gateway.
         To undo: stop them all, put the old releases back, and start muA, then main.
    7. [reversible] Replace backup 2 with 3.
         Can be done earlier, at any point after step 5.
    8. [reversible] Replace gateway 1 with 2.
    9. [reversible] Replace muB 1.5 with 2.
         Also pause backup: it watches muB.i (bytes 8-19, f32le[3], "phase currents, A"), which muB writes.
         Start muB, then backup.
         Left running on the last values written: hmi, gateway.
         To undo: stop them all, put the old releases back, and start muB, then backup.
    10. [reversible] Replace logger 1 with 2.
         Can be done earlier, at any point after step 3.
    11. [one-way] Replace meter 1.5 with 2.
         No way back: meter 1.5 carries over energy.e (bytes 0-3, u32le, "kWh"), which is no longer written.

    """
  expect run_on_file("--early site", text) == CommandResult { stdout: expected }
}

test "--early changes nothing in a refusal" with scenarios {
  text = """
    layout feeder v1
      field voltage 0 u16le bus voltage, V
    layout feeder v2
      field voltage 8 f32le bus voltage, V
    program meter
      release 1
        writes feeder v1 voltage
      release 2
        writes feeder v2 voltage
    program display
      release 3
        reads feeder v1 voltage
    """
  expected = """
    There's no safe route: the wanted releases can't run together.

    - display 3 reads feeder.voltage (bytes 0-1, u16le, "bus voltage, V"), with no writer that agrees.

    """
  expect run_on_file("--early site", text) == CommandResult { exit_code: 3, stdout: expected }
}

test "--early changes nothing in --pairs" with scenarios {
  expected = """
    6 pairs of releases can't run together.

    display 4 reads feeder.voltage (bytes 8-11, f32le, "bus voltage, V")
      but meter 1.0 doesn't write it

    logger 2 reads feeder.voltage (bytes 8-11, f32le, "bus voltage, V")
      but meter 1.0 doesn't write it

    gateway 8 reads feeder.voltage (bytes 8-11, f32le, "bus voltage, V")
      but meter 1.0 doesn't write it

    display 3 reads feeder.voltage (bytes 0-1, u16le, "bus voltage, tenths of a kV")
      but meter 2.0 doesn't write it

    logger 1 reads feeder.voltage (bytes 0-1, u16le, "bus voltage, tenths of a kV")
      but meter 2.0 doesn't write it

    gateway 7 reads feeder.voltage (bytes 0-1, u16le, "bus voltage, tenths of a kV")
      but meter 2.0 doesn't write it

    """
  expect run_on_file("--early --pairs site", three_readers) == CommandResult { stdout: expected }
}

test "--early changes nothing if there's nothing to do" with scenarios {
  expect run_on_file("--early site", "program meter\nrelease 1")
    == CommandResult { stdout: "Nothing to do: what's wanted is installed, and it's safe.\n" }
}

// Returns what --early prints for the site, once that has been audited.
fn audited_early_plan(site: Site, style: Int) -> Text {
  text = site_writer.text_of(site, style)
  (code, plain) = quick_answer(text)
  (early_code, printed) = quick_answer(text, early: true)
  expect early_code == code
  audit.expect_right_early_lines(site, plain, printed)
  printed
}

test "--early only adds its lines, and any moves that they allow leave every step as it was" {
  set_time_limit(120s)
  outputs = List.filled_by(1000, seed => audited_early_plan(samples.careless_site(seed), seed))
    + List.filled_by(1000, seed => audited_early_plan(samples.watching_site(seed), seed))
  phrases = [
    "any point from the start",
    "any point after step 2",
    "Stop together",
    "one-way",
    "Also pause",
  ]
  expect_phrases(outputs, phrases, beside: "earlier")
}

// A site whose meter stays as it is. Each relay is given as its name and its two releases.
fn relays(histories: [(Str, Str, Str)], covers: Str) -> Text {
  var text = "layout feeder v1\nfield voltage 0 u16le volts\n"
  text.add("program meter\nrelease 1\nwrites feeder v1 voltage\n")
  for (name, installed, wanted) in histories {
    text.add("program {name}\n")
    for version in [installed, wanted] {
      text.add("release {version}\n")
      if version != "absent" { text.add("reads feeder v1 voltage\n") }
    }
  }

  text + covers
}

test "a relay can't be retired ahead of the one that takes over its cover" with scenarios {
  histories = [("new", "absent", "1"), ("main", "5", "absent"), ("old", "9", "absent")]
  steps = """
    The upgrade takes 3 steps, one program at a time.

    1. [reversible] Replace new absent with 1.
    2. [reversible] Replace main 5 with absent.
    3. [reversible] Replace old 9 with absent.
         Can be done earlier, at any point
    """
  (cover, when) = each(
    ("cover old new", "after step 1"),
    ("cover old new meter", "after step 1"),  // The test is simple, though the meter would keep it.
    ("", "from the start"),
  )
  expect run_on_file("--early site", relays(histories, "cover main new\n{cover}"))
    == CommandResult { stdout: "{steps} {when}.\n" }
}

test "a covered relay can't be replaced before its backup is in, or retired before that's replaced"
    with scenarios {
  histories = [("backup", "absent", "1"), ("main", "5", "6")]
  others = [("backup", "1", "2"), ("main", "5", "absent")]
  printed = run_on_stdin("--early", relays(each(histories, others), "cover main backup"))
  expect printed.stdout.contains("2. [reversible] Replace main 5")
  expect not printed.stdout.contains("earlier")
}

test "--early doesn't let both old relays be retired before the new one is in" with scenarios {
  text = """
    layout bus v1
      field voltage 0 u16le bus voltage
    program meter
      release 1
        writes bus v1 voltage
    program new_relay
      release absent
      release 1
        reads bus v1 voltage
    program old_main
      release 5
        reads bus v1 voltage
      release gone
    program old_backup
      release 2
        reads bus v1 voltage
      release gone
    program display
      release 1
        reads bus v1 voltage
      release 2
        reads bus v1 voltage
    cover new_relay old_main old_backup
    """
  expected = """
    The upgrade takes 4 steps, one program at a time.

    1. [reversible] Replace new_relay absent with 1.
    2. [reversible] Replace old_main 5 with gone.
    3. [reversible] Replace old_backup 2 with gone.
    4. [reversible] Replace display 1 with 2.
         Can be done earlier, at any point from the start.

    """
  expect run_on_file("--early site", text) == CommandResult { stdout: expected }
}

test "no moves that --early allows ever lose a cover, and each line names what holds its step" {
  set_time_limit(120s)
  outputs = List.filled_by(1000, seed => audited_early_plan(samples.covered_site(seed), seed))
    + List.filled_by(1000, seed => audited_early_plan(samples.relay_site(seed), seed))
  phrases = ["any point from the start", "any point after step 2", "Also pause"]
  expect_phrases(outputs, phrases, beside: "earlier")
}
