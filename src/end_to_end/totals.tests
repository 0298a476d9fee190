// Running totals that change hands, or are lost.
import server/scenarios { CommandResult }
import ../main { audited_plan, expect_phrases, run_on_file }
import ../samples

test "a program that only stops to hand a field over is told so" with scenarios {
  text = """
    layout feeder v1
      field total 4 u32le kWh
    program old_meter
      release 1
        writes feeder v1 total
      release 2
    program new_meter
      release 1
      release 2
        reads  feeder v1 total
        writes feeder v1 total
    """
  expected = """
    The upgrade takes 1 step, and some programs must stop together.

    1. [reversible] Stop together: old_meter, new_meter.
         Replace old_meter 1 with 2.
         Replace new_meter 1 with 2.
         Start old_meter, then new_meter.
         Why not old_meter alone: new_meter 2 carries over feeder.total (bytes 4-7, u32le, "kWh"), which would no longer be written.
         Why not new_meter alone: new_meter 2 writes feeder.total (bytes 4-7, u32le, "kWh"), and old_meter 1 writes feeder.total (bytes 4-7, u32le, "kWh").
         To undo: stop them all, put the old releases back, and start old_meter, then new_meter.

    """
  expect run_on_file("site", text) == CommandResult { exit_code: 1, stdout: expected }
}

test "a meter that hands its total over doesn't look safe to replace alone" with scenarios {
  text = """
    layout feeder v1
      field energy 0 u32le energy, kWh
    program meter
      release 1.0
        reads feeder v1 energy
        writes feeder v1 energy
      release 2.0
    program totals
      release absent
      release 1.0
        reads feeder v1 energy
        writes feeder v1 energy
    """
  expected = """
    The upgrade takes 1 step, and some programs must stop together.

    1. [reversible] Stop together: meter, totals.
         Replace meter 1.0 with 2.0.
         Replace totals absent with 1.0.
         Start meter, then totals.
         Why not meter alone: totals 1.0 carries over feeder.energy (bytes 0-3, u32le, "energy, kWh"), which would no longer be written.
         Why not totals alone: totals 1.0 writes feeder.energy (bytes 0-3, u32le, "energy, kWh"), and meter 1.0 writes feeder.energy (bytes 0-3, u32le, "energy, kWh").
         To undo: stop them all, put the old releases back, and start meter, then totals.

    """
  expect run_on_file("site", text) == CommandResult { exit_code: 1, stdout: expected }
}

test "of several fields that are handed over, the first heir's first read is named" with scenarios {
  text = """
    layout feeder v1
      field energy 0 u32le energy, kWh
      field hours 4 u16le hours run
      field starts 6 u16le starts
    program runtime
      release absent
      release 1.0
        reads feeder v1 starts hours
        writes feeder v1 hours starts
    program meter
      release 1.0
        writes feeder v1 energy hours starts
      release 2.0
    program totals
      release absent
      release 1.0
        reads feeder v1 energy
        writes feeder v1 energy
    """
  expected = """
    The upgrade takes 1 step, and some programs must stop together.

    1. [reversible] Stop together: runtime, meter, totals.
         Replace runtime absent with 1.0.
         Replace meter 1.0 with 2.0.
         Replace totals absent with 1.0.
         Start runtime, then meter, then totals.
         Why not runtime alone: runtime 1.0 writes feeder.hours (bytes 4-5, u16le, "hours run"), and meter 1.0 writes feeder.hours (bytes 4-5, u16le, "hours run").
         Why not meter alone: runtime 1.0 carries over feeder.starts (bytes 6-7, u16le, "starts"), which would no longer be written.
         Why not totals alone: totals 1.0 writes feeder.energy (bytes 0-3, u32le, "energy, kWh"), and meter 1.0 writes feeder.energy (bytes 0-3, u32le, "energy, kWh").
         To undo: stop them all, put the old releases back, and start runtime, then meter, then totals.

    """
  expect run_on_file("site", text) == CommandResult { exit_code: 1, stdout: expected }
}

test "thirty bays on one clock each hand their total to a new meter" with scenarios {
  var text = """
    layout g 1
      field t 0 u8 time
    layout g 2
      field t 8 u8 time
    program clock
      release 1
        writes g 1 t
      release 2
        writes g 1 t
        writes g 2 t
      release 3
        writes g 2 t

    """
  var expected = """
    The upgrade takes 32 steps, and some programs must stop together.

    1. [reversible] Replace clock 1 with 2, a bridging release.

    """
  for bay in 0..30 {
    text.add("""
      layout bay{bay} 1
        field e 0 u32le kWh
      program old{bay}
        release 1
          reads g 1 t
          reads bay{bay} 1 e
          writes bay{bay} 1 e
        release absent
      program new{bay}
        release absent
        release 1
          reads g 2 t
          reads bay{bay} 1 e
          writes bay{bay} 1 e

      """)

    total = "bay{bay}.e (bytes 0-3, u32le, \"kWh\")"
    expected.add("""
      {bay + 2}. [reversible] Stop together: old{bay}, new{bay}.
           Replace old{bay} 1 with absent.
           Replace new{bay} absent with 1.
           Start old{bay}, then new{bay}.
           Why not old{bay} alone: new{bay} 1 carries over {total}, which would no longer be written.
           Why not new{bay} alone: new{bay} 1 writes {total}, and old{bay} 1 writes {total}.
           To undo: stop them all, put the old releases back, and start old{bay}, then new{bay}.

      """)
  }

  expected.add("32. [reversible] Replace clock 2 with 3.\n")
  expect run_on_file("site", text) == CommandResult { exit_code: 1, stdout: expected }
}

test "what's printed about running totals is the whole truth" {
  set_time_limit(120s)
  outputs = List.filled_by(1000, seed => audited_plan(samples.handover_site(seed), seed))
  expect_phrases(outputs, ["would no longer be written", "which nothing installed writes"])
}

test "a bridge that keeps a total is taken over one that starts it afresh" with scenarios {
  text = """
    layout energy 1
      field total 0 u32le kWh
    layout feeder 1
      field volts 0 u8 volts
    layout feeder 2
      field volts 8 u8 volts
    program meter
      release 1
        reads energy 1 total
        writes energy 1 total
        writes feeder 1 volts
      release 1.4
        reads energy 1 total
        writes energy 1 total
        writes feeder 1 volts
        writes feeder 2 volts
      release 1.5
        writes energy 1 total
        writes feeder 1 volts
        writes feeder 2 volts
      release 2
        reads energy 1 total
        writes energy 1 total
        writes feeder 2 volts
    program display
      release 1
        reads feeder 1 volts
      release 2
        reads feeder 2 volts
    """
  expected = """
    The upgrade takes 3 steps, one program at a time.

    1. [reversible] Replace meter 1 with 1.4, a bridging release.
    2. [reversible] Replace display 1 with 2.
    3. [reversible] Replace meter 1.4 with 2.

    """
  expect run_on_file("site", text) == CommandResult { stdout: expected }
}

test "a second bridge is taken to save a total, and one that's still lost gets a line"
    with scenarios {
  text = """
    layout energy 1
      field import 0 u32le kWh in
      field export 4 u32le kWh out
    layout feeder 1
      field volts 0 u8 volts
      field amps 1 u8 amps
    layout feeder 2
      field volts 8 u8 volts
      field amps 9 u8 amps
    program meter
      release 1
        reads energy 1 import export
        writes energy 1 import export
        writes feeder 1 volts amps
      release 1.3
        reads energy 1 import
        writes energy 1 import export
        writes feeder 1 volts amps
        writes feeder 2 volts
      release 1.4
        reads energy 1 import
        writes energy 1 import export
        writes feeder 1 amps
        writes feeder 2 volts amps
      release 1.5
        writes energy 1 import export
        writes feeder 1 volts amps
        writes feeder 2 volts amps
      release 2
        reads energy 1 import export
        writes energy 1 import export
        writes feeder 2 volts amps
    program display
      release 1
        reads feeder 1 volts
      release 2
        reads feeder 2 volts
    program logger
      release 1
        reads feeder 1 amps
      release 2
        reads feeder 2 amps
    """
  expected = """
    The upgrade takes 5 steps, one program at a time.

    1. [reversible] Replace meter 1 with 1.3, a bridging release.
         Total lost: meter 1 carries over energy.export (bytes 4-7, u32le, "kWh out"), but nothing does after this step.
    2. [reversible] Replace display 1 with 2.
    3. [reversible] Replace meter 1.3 with 1.4, a bridging release.
    4. [reversible] Replace logger 1 with 2.
    5. [reversible] Replace meter 1.4 with 2.

    """
  expect run_on_file("site", text) == CommandResult { stdout: expected }
}

test "only lasting totals get a line, in the order that they're read" with scenarios {
  text = """
    layout energy 1
      field import 0 u32le kWh in
      field export 4 u32le kWh out
      field hours 8 u16le hours run
    program meter
      release 1
        reads energy 1 export hours import
        writes energy 1 import export hours
      release absent
    program totals
      release absent
      release 1
        writes energy 1 import export
      release 2
        reads energy 1 import export
        writes energy 1 import export
    """
  expected = """
    The upgrade takes 3 steps, one program at a time.

    1. [one-way] Replace meter 1 with absent.
         No way back: meter 1 carries over energy.export (bytes 4-7, u32le, "kWh out"), which is no longer written.
         No way back: meter 1 carries over energy.hours (bytes 8-9, u16le, "hours run"), which is no longer written.
         No way back: meter 1 carries over energy.import (bytes 0-3, u32le, "kWh in"), which is no longer written.
         Total lost: meter 1 carries over energy.export (bytes 4-7, u32le, "kWh out"), but nothing does after this step.
         Total lost: meter 1 carries over energy.import (bytes 0-3, u32le, "kWh in"), but nothing does after this step.
    2. [reversible] Replace totals absent with 1, a bridging release.
    3. [reversible] Replace totals 1 with 2.

    """
  expect run_on_file("site", text) == CommandResult { stdout: expected }
}

test "a route loses as few totals as its stops allow, and says so of each" {
  set_time_limit(120s)
  outputs = List.filled_by(1500, seed => audited_plan(samples.lossy_bridge_site(seed), seed))
  phrases = ["Stop together", "No way back", "Also pause", "total2"]
  expect_phrases(outputs, phrases, beside: "Total lost")
}
