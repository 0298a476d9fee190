// What --pairs prints.
import server/scenarios { CommandResult }
import ../audit
import ../main { expect_phrases, quick_answer, run_on_file }
import ../model
import ../samples
import ../site_writer
import ../sites { Site }

test "--pairs gives a reason for each pair" with scenarios {
  text = """
    layout feeder v1
      field voltage 0 u16le volts
    layout feeder v2
      field voltage 8 f32le volts
    layout feeder v3
      field voltage 0 u16le kilovolts
    program meter
      release 1
        writes feeder v1 voltage
      release 2
        writes feeder v2 voltage
    program display
      release 1
        reads feeder v1 voltage
    program scaler
      release 1
        writes feeder v3 voltage
    """
  expected = """
    3 pairs of releases can't run together.

    meter 1 writes feeder.voltage (bytes 0-1, u16le, "volts")
      but scaler 1 writes feeder.voltage (bytes 0-1, u16le, "kilovolts")

    display 1 reads feeder.voltage (bytes 0-1, u16le, "volts")
      but meter 2 doesn't write it

    display 1 reads feeder.voltage (bytes 0-1, u16le, "volts")
      but scaler 1 writes feeder.voltage (bytes 0-1, u16le, "kilovolts")

    """
  expect run_on_file("--pairs site", text) == CommandResult { stdout: expected }
}

test "--pairs names a release that can't run with anything" with scenarios {
  text = """
    layout feeder v1
      field voltage 0 u16le volts
    layout feeder v2
      field voltage 8 f32le volts
      field total 16 u64le Wh
    program meter
      release 1
        writes feeder v1 voltage
    program display
      release 1
        reads feeder v1 voltage
      release 2
        reads feeder v2 voltage total
    """
  expected = """
    0 pairs of releases can't run together.

    1 release can't run at all.

    display 2 reads feeder.voltage (bytes 8-11, f32le, "volts")
      but neither it nor any other program's release writes it

    """
  expect run_on_file("--pairs site", text) == CommandResult { stdout: expected }
}

test "--pairs finds a clash in an array's last byte, and lists pairs before releases"
    with scenarios {
  text = """
    layout bay v1
      field phases 0x10 u16le[3] phase currents, A
    layout bay v2
      field state 0x15 u8 0 open, 1 closed
      field temp 0x20 i8 oil temperature, C
    program meter
      release 1
        writes bay v1 phases
    program display
      release 1
        reads bay v1 phases
      release 2
        reads bay v2 temp
    program switchgear
      release absent
      release 1
        writes bay v2 state
    """
  expected = """
    2 pairs of releases can't run together.

    meter 1 writes bay.phases (bytes 16-21, u16le[3], "phase currents, A")
      but switchgear 1 writes bay.state (byte 21, u8, "0 open, 1 closed")

    display 1 reads bay.phases (bytes 16-21, u16le[3], "phase currents, A")
      but switchgear 1 writes bay.state (byte 21, u8, "0 open, 1 closed")

    1 release can't run at all.

    display 2 reads bay.temp (byte 32, i8, "oil temperature, C")
      but neither it nor any other program's release writes it

    """
  expect run_on_file("--pairs site", text) == CommandResult { stdout: expected }
}

test "--pairs takes no notice of covers" (seed: Int) {
  site = samples.covered_site(seed)
  expect quick_answer(site_writer.text_of(site, seed), pairs: true)
    == quick_answer(site_writer.text_of(Site { programs: site.programs }, seed), pairs: true)
}

test "--pairs lists just the pairs that the model has, in order, with true reasons" {
  set_time_limit(120s)
  outputs = List.filled_by(500, seed => {
    site = samples.random_site(seed)
    (code, printed) = quick_answer(site_writer.text_of(site, seed), pairs: true)
    expect code == 0
    audit.expect_every_pair(site, printed)
    printed
  })

  expect_phrases(outputs, ["doesn't write it\n", "]"])  // Only an array's type has a bracket.
}

// Someone who avoids all that's listed is safe. NOTES.md has the one exception.
test "--pairs warns of each unsafe mixture, unless two programs could write what it lacks" {
  set_time_limit(120s)
  for seed in 500..800 {
    site = samples.random_site(seed)
    (_, printed) = quick_answer(site_writer.text_of(site, seed), pairs: true)
    warnings = audit.releases_warned_of(site, printed)
    for combination in model.combinations(site) {
      mixture = model.mixture_of(site, combination)
      is_listed = warnings.any(releases => releases.all(release => mixture.has(release)))
      if not is_listed and model.lacks_what_two_could_write(site, mixture) { continue }
      expect (seed, combination, is_listed) == (seed, combination, not model.is_safe(mixture))
    }
  }
}
