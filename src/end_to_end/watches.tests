// Who is paused for a watch, and how they start again.
import server/scenarios { CommandResult }
import ../main { audited_plan, expect_phrases, quick_answer, run_on_file }
import ../samples
import ../site_writer

test "a watcher is paused with its writer, and so is one that watches it" with scenarios {
  text = """
    layout feeder v1
      field current 0 u16le current, A
    layout verdict v1
      field fault 0 u8 1 if faulted
    program trip
      release 2
        watches verdict v1 fault
    program relay
      release 4
        reads feeder v1 current
        watches feeder v1 current
        writes verdict v1 fault
    program logger
      release 1
        reads verdict v1 fault
    program meter
      release 1.0
        writes feeder v1 current
      release 2.0
        writes feeder v1 current
    """
  expected = """
    The upgrade takes 1 step, one program at a time.

    1. [reversible] Replace meter 1.0 with 2.0.
         Also pause trip: it watches verdict.fault (byte 0, u8, "1 if faulted"), which relay writes.
         Also pause relay: it watches feeder.current (bytes 0-1, u16le, "current, A"), which meter writes.
         Start meter, then relay, then trip.
         Left running on the last values written: logger.
         To undo: stop them all, put the old releases back, and start meter, then relay, then trip.

    """
  expect run_on_file("site", text) == CommandResult { stdout: expected }
}

test "a stop starts in the order of its watches, with those that it pauses" with scenarios {
  text = """
    layout feeder v1
      field current 0 u16le current, A
    layout verdict v1
      field fault 0 u8 1 if faulted
    layout breaker v1
      field state 0 u8 0 open, 1 closed
    layout breaker v2
      field state 0 u8 0 moving, 1 open, 2 closed
    program alarms
      release 7
        reads breaker v1 state
        watches verdict v1 fault
      release 8
        watches breaker v2 state
        watches verdict v1 fault
    program relay
      release 4
        watches feeder v1 current
        writes verdict v1 fault
    program switchgear
      release 2.2
        writes breaker v1 state
        writes feeder v1 current
      release 2.3
        writes breaker v2 state
        writes feeder v1 current
    """
  expected = """
    The upgrade takes 1 step, and some programs must stop together.

    1. [reversible] Stop together: alarms, switchgear.
         Replace alarms 7 with 8.
         Replace switchgear 2.2 with 2.3.
         Also pause relay: it watches feeder.current (bytes 0-1, u16le, "current, A"), which switchgear writes.
         Start switchgear, then relay, then alarms.
         Why not alarms alone: alarms 8 reads breaker.state (byte 0, u8, "0 moving, 1 open, 2 closed"), with no writer that agrees.
         Why not switchgear alone: alarms 7 reads breaker.state (byte 0, u8, "0 open, 1 closed"), with no writer that agrees.
         To undo: stop them all, put the old releases back, and start switchgear, then relay, then alarms.

    """
  expect run_on_file("site", text) == CommandResult { exit_code: 1, stdout: expected }
}

test "programs that watch each other start at once" with scenarios {
  text = """
    layout feeder v1
      field current 0 u16le current, A
      field energy 4 u32le energy, kWh
    layout verdict v1
      field fault 0 u8 1 if faulted
    program meter
      release 1.0
        reads feeder v1 energy
        writes feeder v1 current energy
      release 2.0
        watches verdict v1 fault
        writes feeder v1 current
    program relay
      release 4
        watches feeder v1 current
        writes verdict v1 fault
    """
  expected = """
    The upgrade takes 1 step, one program at a time.

    1. [one-way] Replace meter 1.0 with 2.0.
         Also pause relay: it watches feeder.current (bytes 0-1, u16le, "current, A"), which meter writes.
         Start meter, relay at once.
           meter 2.0 mustn't read verdict.fault (byte 0, u8, "1 if faulted") until relay 4 has written it.
           relay 4 mustn't read feeder.current (bytes 0-1, u16le, "current, A") until meter 2.0 has written it.
         No way back: meter 1.0 carries over feeder.energy (bytes 4-7, u32le, "energy, kWh"), which is no longer written.

    """
  expect run_on_file("site", text) == CommandResult { stdout: expected }
}

test "steps are ordered so that nobody is paused" with scenarios {
  text = """
    layout feeder v1
      field current 0 u16le current, A
    program relay
      release absent
      release 1
        watches feeder v1 current
    program meter
      release 1.0
        writes feeder v1 current
      release 2.0
        writes feeder v1 current
    program recorder
      release 3
        watches feeder v1 current
      release 4
        reads feeder v1 current
    """
  expected = """
    The upgrade takes 3 steps, one program at a time.

    1. [reversible] Replace recorder 3 with 4.
    2. [reversible] Replace meter 1.0 with 2.0.
    3. [reversible] Replace relay absent with 1.

    """
  expect run_on_file("site", text) == CommandResult { stdout: expected }
}

test "a watch counts as a read in --pairs, in the exit code and in a refusal" {
  for seed in 0..500 {
    text = site_writer.text_of(samples.watching_site(seed), seed)
    as_reads = text.replace("watches", "reads")
    expect quick_answer(text, pairs: true) == quick_answer(as_reads, pairs: true)

    (code, printed) = quick_answer(text)
    expected = quick_answer(as_reads)
    expect code == expected.0
    if code == 3 { expect printed == expected.1 }
  }
}

test "what's printed about pauses is the whole truth" {
  set_time_limit(120s)
  outputs = List.filled_by(1500, seed => audited_plan(samples.watching_site(seed), seed))
  phrases = ["Also pause", "at once", "Left running", "Why not", "No way back"]
  expect_phrases(outputs, phrases, beside: "Also pause")
}
