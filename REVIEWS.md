# Reviews

## 2027-01-09, of commit 3257044

### What was tried
- 12,000 drawn sites of 3 to 7 programs, with watches, covers and totals that change hands, against a
  separate model that tries every combination. Each route, mark, pause, refusal for cover and
  `--early` line agreed, and each move that a line allows was safe.
- 160,000 more of 4 to 12 programs, each listed in four orders. Every route could be followed, and
  cost the same in each order. Nothing panicked.
- Timing, on 30 regular shapes and 160,000 drawn sites. None of 12 or 18 programs took over 5 s, and
  nor did five 500-step sites made of ordinary bays, with `--early`. Of 1,066 with 24 programs and
  at most one bridge each, 13 did.
- Look-alike names and meanings, the largest offsets, UTF-16, a file cut short or given twice, the
  program's own output as input, and a full disk.

### Bugs, worst first
**1. A name with both İ and I gets past the check on case, and hides a collision.**

    layout FİDER_IO 1
      field x 0 u16le volts
    layout fider_io 1
      field y 0 u16le amps
    program meter
      release 1
        writes FİDER_IO 1 x
    program probe
      release absent
      release 1
        writes fider_io 1 y

It should exit 2, by rule 8 of NOTES.md. The names are a Turkish word and an English abbreviation,
in capitals and in small letters. `FİDER` is refused with `fider`, and so is `IO` with `io`. But the
program prints "1. [reversible] Replace probe absent with 1." and exits 0, though both write bytes
0-1, and `--pairs` finds no pair. It takes a rare name, but it's a wrong answer with no warning.

**2. Minutes and gigabytes for 26 programs with no bridge, no stop and no change of layout.** In each
of `n` bays, the main and backup relays swap the meters that they watch:

    awk -v n=12 'BEGIN {
      print "layout a 1\nfield x 0 u8 amps\nlayout b 1\nfield x 0 u8 amps"
      print "program meter_a\nrelease 1\nwrites a 1 x\nrelease 2\nwrites a 1 x"
      print "program meter_b\nrelease 1\nwrites b 1 x\nrelease 2\nwrites b 1 x"
      for (i = 0; i < n; i++) {
        print "program main" i "\nrelease 1\nwatches a 1 x\nrelease 2\nwatches b 1 x"
        print "program backup" i "\nrelease 1\nwatches b 1 x\nrelease 2\nwatches a 1 x"
      }
    }' | tmp/main

It should take seconds at most. Every order is safe, and a best one is the mains, meter_a, the
backups and then meter_b. README.md warns that the search can be exponential, but all its hard cases
have bridges. This took 3.6 s with 10 bays, 18 s with 11, and 99 s and 3.8 GB with 12. With 13 it
was stopped after 163 s, at 5.7 GB.

**3. Minutes and 16 GB for a route of three steps.** A meter changes a field in place, so its `n`
readers have to stop with it. Each has one release between installed and wanted:

    awk -v n=25 'BEGIN {
      print "layout f 1\nfield x 0 u8 amps\nlayout f 2\nfield x 0 u8 milliamps"
      print "layout g 1\nfield t 0 u8 time\nlayout g 2\nfield t 8 u8 time"
      print "program meter\nrelease 1\nwrites f 1 x\nrelease 2\nwrites f 2 x"
      print "program clock\nrelease 1\nwrites g 1 t\nrelease 2\nwrites g 1 t\nwrites g 2 t"
      print "release 3\nwrites g 2 t"
      for (i = 0; i < n; i++) {
        print "program r" i "\nrelease 1\nreads f 1 x\nreads g 1 t"
        print "release 2\nreads f 2 x\nreads g 1 t\nrelease 3\nreads f 2 x\nreads g 2 t"
      }
    }' | tmp/main

It should take seconds at most. The route is the clock's bridge, one stop, and the clock's last
release, whatever `n` is. This took 4.6 s with 20 readers, 24 s and 2 GB with 22, and 202 s and 16 GB
with 25, so **try it with 22.** README.md's hard case is a stop with several bridges, but here no
program has more than one.

**4. A route of 500 steps takes three minutes if one record has many fields.** Each of 500 programs
writes its own `n` bytes, and nothing is read or changed:

    awk -v n=400 'BEGIN {
      for (f = 0; f < n; f++) names = names " f" f
      for (p = 0; p < 500; p++) {
        print "layout bus", p
        for (f = 0; f < n; f++) print "field f" f, n * p + f, "u8 reading"
        print "program p" p
        for (v = 1; v <= 2; v++) print "release", v "\nwrites bus", p names
      }
    }' | tmp/main --early

The `--early` ticket says that 500 steps should take seconds at most. This took 12 s with 100 fields
each, and 194 s with 400, or 179 s without `--early`. README.md admits the smaller case.

### Known gaps, for the owner to decide
- **Two `--early` lines can lose a cover between them, and the output doesn't say so.** Take
  `cover new main backup`, where all three only read, and a route that installs new, retires main and
  retires backup. Steps 2 and 3 both say "at any point from the start". If new hasn't arrived, and
  you do both meanwhile, no relay is in service. Only README.md warns of this.
- **`--early` is stricter than its ticket where one move would lose a cover.** With just
  `cover new main`, retiring main gets no line. That's the open question in NOTES.md, and is the safe
  choice.
- **A file that's cut short can look complete.** The first 32 lines of examples/substation.site give
  three steps and exit 0, without the stop that the whole file needs.
- **Another spelling of a record hides its collisions.** Bug 1's site exits 0 with `feeder` and
  `feedr`, as README.md warns. So it does with `bay-1` and `bay‑1`, which has a non-breaking hyphen
  and looks the same.
- **Meanings that look the same can force a needless stop,** as `µA` (micro sign) and `μA` (Greek mu)
  do. The "Why not" lines then show no difference.
- **A refusal that only "shows where to look" doesn't say so.** With two meters that each have a
  total whose only bridge can't run, it names just the first.
- **A step can say "Start p, q at once" though only p is replaced,** if they then watch each other.
  Neither can start unless it writes before it reads, which the file can't say. The step does list
  the reads that have to wait.
