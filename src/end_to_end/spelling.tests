// Names and meanings that are typed in several ways, or differ only in case.
import random
import server/scenarios { CommandResult }
import ../main { expect_no_route, expect_phrases, quick_answer, run_on_file, run_on_stdin }
import ../samples
import ../site_writer

test "a character that doesn't show can't hide a collision" with scenarios {
  text = """
    layout feeder v1
      field voltage 0 u16le volts
    layout feeder\u{200b} v4
      field state 0 u8 tripped
    program a
      release 1
        writes feeder v1 voltage
    program b
      release 1
      release 2
        writes feeder\u{200b} v4 state
    """
  a = `a 1 writes feeder.voltage (bytes 0-1, u16le, "volts")`
  b = `b 2 writes feeder.state (byte 0, u8, "tripped")`
  expect_no_route(text, "the wanted releases can't run together", ["{a}, and {b}", "{b}, and {a}"])
}

test "a no-break space in a meaning doesn't force a stop" with scenarios {
  text = """
    layout bus v1
      field voltage 0 u16le tenths of a kV
    layout bus v2
      field voltage 0 u16le tenths of a\u{a0}kV
    program meter
      release 1
        writes bus v1 voltage
      release 2
        writes bus v2 voltage
    program display
      release 1
        reads bus v1 voltage
      release 2
        reads bus v2 voltage
    """
  expect run_on_file("site", text).exit_code == 0
}

test "a field agrees with itself however it was named, spaced and written" with scenarios {
  text = """
    layout bay v1
      field state 0x0a u8[1] breaker   state
    layout bay v2
      field position 10 u8 breaker\u{200f} state
    program switchgear
      release 1
        writes bay v1 state
    program alarms
      release 7
        watches bay v2 position
    cover alarms
    """
  expect run_on_stdin("", "{text}\n".replace("\n", "\r\n"))
    == CommandResult { stdout: "Nothing to do: what's wanted is installed, and it's safe.\n" }
}

test "an override that could reorder a meaning is refused" with scenarios {
  text = """
    layout bay v1
      field amps 0 u16le current, \u{202e}Am
    program meter
      release 1
        writes bay v1 amps
    """
  expect run_on_file("site", text) == CommandResult {
    exit_code: 2,
    stderr: "upgrade-order: line 2: the line has a control character\n",
  }
}

test "a layout that's listed twice, with its accent typed two ways, is refused" with scenarios {
  text = """
    layout zähler 1
      field x 0 u8 amps
    layout za\u{308}hler 1
      field x 4 u8 amps
    program meter
      release 1
        writes zähler 1 x
    program probe
      release absent
      release 1
        writes za\u{308}hler 1 x
    """
  expect run_on_file(each("site", "--pairs site"), text) == CommandResult {
    exit_code: 2,
    stderr: "upgrade-order: line 3: layout za\u{308}hler 1 is listed twice\n",
  }
}

test "a name is found however its accents were typed, and whatever doesn't show" with scenarios {
  text = """
    layout zähler 1
      field höhe 0 u8 amps
    program meter
      release 1
        writes zähler 1 höhe
    program relé
      release 1
        reads za\u{308}hler 1 ho\u{308}he
    program backup
      release 1
        reads zähler\u{200b} 1 höhe
      release 2
        reads zähler 1\u{200b} höhe
    cover rele\u{301} backup
    """
  expected = """
    The upgrade takes 1 step, one program at a time.

    1. [reversible] Replace backup 1 with 2.

    """
  expect run_on_file("site", text) == CommandResult { stdout: expected }
}

fn undisguised_answer(text: Str) -> (u8, Text) {
  (code, printed) = quick_answer(text) catch mistake {
    (2, "{mistake.line_number}: {mistake.message}")
  }

  (code, site_writer.undisguised(printed))
}

// One line of each file comes twice, which is a mistake if it begins something.
test "no answer depends on how a name or a version was typed, on any kind of line" {
  set_time_limit(120s)
  outputs = List.filled_by(500, seed => {
    var rng = random.new(seed)
    var lines = site_writer.text_of(samples.covered_site(seed), seed).lines().map(line => "{line}")
    repeated = rng.below(lines.size)
    lines.insert(repeated, lines[repeated])
    text = lines.join("\n")

    expected = undisguised_answer(site_writer.with_accents(text, name => "{name}"))
    retyped = site_writer.with_accents(text, name => site_writer.look_alike(edit rng, name))
    expect (seed, undisguised_answer(retyped)) == (seed, expected)
    expected.1
  })

  expect_phrases(outputs, [": layout", ": field", ": program", ": release", "Replace", "is lost"])
}

test "a capital letter can't hide a collision" with scenarios {
  text = """
    layout feeder v1
      field voltage 0 u16le bus voltage
    layout Feeder v1
      field current 0 u16le line current
    program meter
      release 1.0
        writes feeder v1 voltage
    program probe
      release absent
      release 1.0
        writes Feeder v1 current
    """
  expect run_on_file("site", text) == CommandResult {
    exit_code: 2,
    stderr: "upgrade-order: line 3: records feeder and Feeder differ only in case\n",
  }
}

test "an accented capital is refused too, even in a layout that nothing uses" with scenarios {
  text = """
    layout Übergabe v1
      field power 0 f32le power, MW
    layout breaker v1
      field state 0 u8 0 open, 1 closed
    layout übergabe v2
      field power 8 f32le power, MW
    program switchgear
      release 1
        writes breaker v1 state
    """
  expect run_on_file(each("site", "--pairs site"), text) == CommandResult {
    exit_code: 2,
    stderr: "upgrade-order: line 5: records Übergabe and übergabe differ only in case\n",
  }
}

test "a name with both a Turkish and an English capital I can't hide a collision" with scenarios {
  text = """
    layout FİDER_IO 1
      field x 0 u16le volts
    layout fider_io 1
      field y 0 u16le amps
    program meter
      release 1
        writes FİDER_IO 1 x
    program probe
      release absent
      release 1
        writes fider_io 1 y
    """
  expect run_on_file(each("site", "--pairs site"), text) == CommandResult {
    exit_code: 2,
    stderr: "upgrade-order: line 3: records FİDER_IO and fider_io differ only in case\n",
  }
}

test "case still matters in a meaning" with scenarios {
  text = """
    layout feeder v1
      field power 0 f32le power, MW
    layout feeder v2
      field power 0 f32le power, mW
    program meter
      release 1.0
        writes feeder v1 power
      release 2.0
        writes feeder v2 power
    program display
      release 1
        reads feeder v1 power
    """
  expected = """
    There's no safe route: the wanted releases can't run together.

    - display 1 reads feeder.power (bytes 0-3, f32le, "power, MW"), with no writer that agrees.

    """
  expect run_on_file("site", text) == CommandResult { exit_code: 3, stdout: expected }
}
