# upgrade-order

Finds an order for upgrading programs that share memory records, so that every mixture of old and
new layouts on the way still works. It uses bridging releases where they're needed, and if that
isn't enough, names the programs that must stop together.

    stet build -o tmp/upgrade-order
    tmp/upgrade-order examples/substation.site           # prints the route below
    tmp/upgrade-order --pairs examples/substation.site   # lists releases that can't run together

```text
The upgrade takes 4 steps, and some programs must stop together.

1. [reversible] Replace meter 1.0 with 1.5, a bridging release.
2. [reversible] Replace display 3.1 with 4.0.
3. [one-way] Replace meter 1.5 with 2.0.
     No way back: meter 1.5 carries over feeder.energy (bytes 4-7, u32le, "energy delivered, kWh"), which is no longer written.
4. [reversible] Stop together: alarms, switchgear.
     Replace alarms 7 with 8.
     Replace switchgear 2.2 with 2.3.
     Start switchgear, then alarms.
     Why not alarms alone: alarms 8 reads breaker.state (byte 0, u8, "0 moving, 1 open, 2 closed"), with no writer that agrees.
     Why not switchgear alone: alarms 7 reads breaker.state (byte 0, u8, "0 open, 1 closed"), with no writer that agrees.
     To undo: stop them all, put the old releases back, and start switchgear, then alarms.
```

| Exit code | Meaning |
|-|-|
| 0 | The route replaces one program at a time, or the pairs were listed |
| 1 | The route has a step in which programs must stop together |
| 2 | The command line or the file is wrong |
| 3 | There's no safe route, and the output says why |
| 4 | The output couldn't be written |

## The site file
It's read from standard input if none is named.

```text
# layout RECORD VERSION, and then: field NAME OFFSET TYPE MEANING...
layout feeder v1
  field voltage 0    u16le    bus voltage, tenths of a kV
  field phases  0x10 f32be[3] phase angles, degrees

# program NAME, then: release VERSION, and then: reads or writes RECORD VERSION FIELD...
program meter
  release 1.0
    writes feeder v1 voltage
  release 2.0
    writes feeder v1 voltage phases

program display
  release absent
  release 1.0
    reads feeder v1 voltage phases
```

- List a program's releases oldest first. The first is installed, the last is wanted, and any between
  may serve as bridges. An empty release stands for a program that isn't running.
- Layouts of one record describe the same bytes, and come before the releases that use them. A reader
  and a writer agree if record, offset, type and meaning are the same. Fields' names don't matter.
- The types are `u8` and `i8`, and `u16`, `i16`, `u32`, `i32`, `f32`, `u64`, `i64` and `f64` followed
  by `le` or `be`. `[N]` makes an array.
- A field that a release both reads and writes, such as a running total, is *carried over*: something
  must be writing it just before the release starts. List it only as written if the release starts
  it afresh. A step is one-way if an old release would come back to find such a field gone.
- A comment fills its line. Indentation is optional.

## The route
It has the smallest stops possible: the largest group is as small as it can be, then the next
largest, and so on. Among those routes it has the fewest bridging releases, and then the fewest
one-way steps. It never goes back to an older release.

Let each new release write its fields before you go on. A reversible step can be undone while it's
the latest, so undo steps in reverse order. NOTES.md has the assumptions about pauses in readings.

The search is exact, so it can take exponential time. Without stops, 100 programs with 30,000 fields
took under 3 seconds. Large stops among programs that also have bridges are the hard case: random
sites of 20 to 24 such programs, all linked, took from milliseconds to a few seconds, and 40 may not
finish.

## What's proved, and what isn't
Every route is checked against the fields before it's printed, and the program would panic rather
than print one that failed. **That check is proved** to let a route through only if:
- it leads without a gap from the installed releases to the wanted ones, by listed releases;
- before and after each step, each field that's read has a writer that agrees on its position, type
  and meaning, and no two programs write the same byte;
- each field that's carried over had such a writer just before the step;
- each step is marked reversible exactly if undoing it meets the same conditions.

It's also proved that in such a mixture no byte that's read is written as anything else, and that
the same holds as a release starts, in a step that replaces one program.

**Only tested:** that a route is found whenever there is one, and is the best, which is compared with
a brute-force model on thousands of random sites; the list of pairs; the order for starting a group
again; reading the file; and the printed words. Nothing checks that the file tells the truth about
the programs.

## The code
| In src/ | Job |
|-|-|
| fields, sites, site_file | What a site is, and reading one |
| safety, steps | The rules, and the proved check of a route |
| catalog, pairs | Who uses which bytes, and the incompatible pairs |
| constraints, presolve, board, moves, packing, search | The search |
| planner, stops, report, main | Joining those up, and the output |
