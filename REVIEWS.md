# Reviews

## 2027-01-09, of commit 3257044

### What was tried
- 12,000 drawn sites of 3 to 7 programs, with watches, covers and totals that change hands, against a
  separate model that tries every combination. Each route, mark, pause, refusal for cover and
  `--early` line agreed, and each move that a line allows was safe.
- 160,000 more of 4 to 12 programs, each listed in four orders. Every route could be followed, and
  cost the same in each order. Nothing panicked.
- Timing, on 30 regular shapes and 160,000 drawn sites. None of 12 or 18 programs took over 5 s, and
  nor did five 500-step sites made of ordinary bays, with `--early`. Of 1,066 with 24 programs and
  at most one bridge each, 13 did.
- Look-alike names and meanings, the largest offsets, UTF-16, a file cut short or given twice, the
  program's own output as input, and a full disk.

### Bugs, worst first
**1. A name with both İ and I gets past the check on case, and hides a collision.**

    layout FİDER_IO 1
      field x 0 u16le volts
    layout fider_io 1
      field y 0 u16le amps
    program meter
      release 1
        writes FİDER_IO 1 x
    program probe
      release absent
      release 1
        writes fider_io 1 y

It should exit 2, by rule 8 of NOTES.md. The names are a Turkish word and an English abbreviation,
in capitals and in small letters. `FİDER` is refused with `fider`, and so is `IO` with `io`. But the
program prints "1. [reversible] Replace probe absent with 1." and exits 0, though both write bytes
0-1, and `--pairs` finds no pair. It takes a rare name, but it's a wrong answer with no warning.

**2. Minutes and gigabytes for 26 programs with no bridge, no stop and no change of layout.** In each
of `n` bays, the main and backup relays swap the meters that they watch:

    awk -v n=12 'BEGIN {
      print "layout a 1\nfield x 0 u8 amps\nlayout b 1\nfield x 0 u8 amps"
      print "program meter_a\nrelease 1\nwrites a 1 x\nrelease 2\nwrites a 1 x"
      print "program meter_b\nrelease 1\nwrites b 1 x\nrelease 2\nwrites b 1 x"
      for (i = 0; i < n; i++) {
        print "program main" i "\nrelease 1\nwatches a 1 x\nrelease 2\nwatches b 1 x"
        print "program backup" i "\nrelease 1\nwatches b 1 x\nrelease 2\nwatches a 1 x"
      }
    }' | tmp/main

It should take seconds at most. Every order is safe, and a best one is the mains, meter_a, the
backups and then meter_b. README.md warns that the search can be exponential, but all its hard cases
have bridges. This took 3.6 s with 10 bays, 18 s with 11, and 99 s and 3.8 GB with 12. With 13 it
was stopped after 163 s, at 5.7 GB.

**3. Minutes and 16 GB for a route of three steps.** A meter changes a field in place, so its `n`
readers have to stop with it. Each has one release between installed and wanted:

    awk -v n=25 'BEGIN {
      print "layout f 1\nfield x 0 u8 amps\nlayout f 2\nfield x 0 u8 milliamps"
      print "layout g 1\nfield t 0 u8 time\nlayout g 2\nfield t 8 u8 time"
      print "program meter\nrelease 1\nwrites f 1 x\nrelease 2\nwrites f 2 x"
      print "program clock\nrelease 1\nwrites g 1 t\nrelease 2\nwrites g 1 t\nwrites g 2 t"
      print "release 3\nwrites g 2 t"
      for (i = 0; i < n; i++) {
        print "program r" i "\nrelease 1\nreads f 1 x\nreads g 1 t"
        print "release 2\nreads f 2 x\nreads g 1 t\nrelease 3\nreads f 2 x\nreads g 2 t"
      }
    }' | tmp/main

It should take seconds at most. The route is the clock's bridge, one stop, and the clock's last
release, whatever `n` is. This took 4.6 s with 20 readers, 24 s and 2 GB with 22, and 202 s and 16 GB
with 25, so **try it with 22.** README.md's hard case is a stop with several bridges, but here no
program has more than one.

**4. A route of 500 steps takes three minutes if one record has many fields.** Each of 500 programs
writes its own `n` bytes, and nothing is read or changed:

    awk -v n=400 'BEGIN {
      for (f = 0; f < n; f++) names = names " f" f
      for (p = 0; p < 500; p++) {
        print "layout bus", p
        for (f = 0; f < n; f++) print "field f" f, n * p + f, "u8 reading"
        print "program p" p
        for (v = 1; v <= 2; v++) print "release", v "\nwrites bus", p names
      }
    }' | tmp/main --early

The `--early` ticket says that 500 steps should take seconds at most. This took 12 s with 100 fields
each, and 194 s with 400, or 179 s without `--early`. README.md admits the smaller case.

### Known gaps, for the owner to decide
- **Two `--early` lines can lose a cover between them, and the output doesn't say so.** Take
  `cover new main backup`, where all three only read, and a route that installs new, retires main and
  retires backup. Steps 2 and 3 both say "at any point from the start". If new hasn't arrived, and
  you do both meanwhile, no relay is in service. Only README.md warns of this.
- **`--early` is stricter than its ticket where one move would lose a cover.** With just
  `cover new main`, retiring main gets no line. That's the open question in NOTES.md, and is the safe
  choice.
- **A file that's cut short can look complete.** The first 32 lines of examples/substation.site give
  three steps and exit 0, without the stop that the whole file needs.
- **Another spelling of a record hides its collisions.** Bug 1's site exits 0 with `feeder` and
  `feedr`, as README.md warns. So it does with `bay-1` and `bay‑1`, which has a non-breaking hyphen
  and looks the same.
- **Meanings that look the same can force a needless stop,** as `µA` (micro sign) and `μA` (Greek mu)
  do. The "Why not" lines then show no difference.
- **A refusal that only "shows where to look" doesn't say so.** With two meters that each have a
  total whose only bridge can't run, it names just the first.
- **A step can say "Start p, q at once" though only p is replaced,** if they then watch each other.
  Neither can start unless it writes before it reads, which the file can't say. The step does list
  the reads that have to wait.

## 2027-01-09, a second review, of commit 8384faa
The code is as it was for the review above, so its bugs and gaps stand, and aren't repeated here.

### What was tried
- 276,000 drawn sites of 2 to 6 programs with up to eight releases each, against a new model that
  goes byte by byte. They had arrays, fields that partly overlap, empty bridges, and changes that a
  later release takes back. It checked `--pairs`, the refusals, the route's cost, the Start and To undo
  orders, the reads that have to wait, and each "Also pause", "Left running", "Why not" and "No way
  back" line. All agreed. It didn't check `--early`.
- What becomes of a running total along a whole route, which the rules only judge a step at a time.
- Timing, with and without `--pairs`, on 23 regular shapes: totals that change hands, long histories,
  relays that are retired, stops of up to 1,001 programs, and refusals among many healthy bays. Also
  600 drawn sites of a dozen programs with five releases, watches and covers, of which none took 10 s.
- One name typed in two ways, on different kinds of line. Odd command lines, closed input and output,
  and a file that's a link, a pipe or a folder, or whose name isn't UTF-8.

### Bugs, worst first
**1. The route wipes a running total without a word, though an equally good route keeps it.** The
meter carries its energy over in every release but 1.5, which starts it afresh:

    layout energy 1
      field total 0 u32le kWh
    layout feeder 1
      field volts 0 u8 volts
    layout feeder 2
      field volts 8 u8 volts
    program meter
      release 1
        reads energy 1 total
        writes energy 1 total
        writes feeder 1 volts
      release 1.4
        reads energy 1 total
        writes energy 1 total
        writes feeder 1 volts
        writes feeder 2 volts
      release 1.5
        writes energy 1 total
        writes feeder 1 volts
        writes feeder 2 volts
      release 2
        reads energy 1 total
        writes energy 1 total
        writes feeder 2 volts
    program display
      release 1
        reads feeder 1 volts
      release 2
        reads feeder 2 volts

It should bridge by 1.4, which costs the same by each of README.md's measures, or at least say that
the total is lost. Both the installed and the wanted meter carry it over, and an earlier ticket
counted it a fault that an engineer could lose a total unwarned. But the program prints
"1. [reversible] Replace meter 1 with 1.5, a bridging release.", with no line below it, and exits 0.
Release 2 then carries over a total that began again at step 1, and undoing doesn't bring the old one
back. No written rule forbids this choice. It's listed as a bug because data is lost for nothing.

**2. Minutes and gigabytes for a route of one step, with no bridge, watch or cover.** A central meter
is retired, and each of `n` bays takes over its own total:

    awk -v n=22 'BEGIN {
      print "layout totals 1"
      for (i = 0; i < n; i++) { print "field e" i, 4 * i, "u32le kWh"; all = all " e" i }
      print "program central\nrelease 1\nreads totals 1" all "\nwrites totals 1" all "\nrelease absent"
      for (i = 0; i < n; i++)
        print "program bay" i "\nrelease absent\nrelease 1\nreads totals 1 e" i "\nwrites totals 1 e" i
    }' | tmp/main

It should take seconds at most, since the only route is to stop them all together. This took 3 s with
18 bays, 19 s with 20, 115 s and 1.5 GB with 22, and 252 s and 3.1 GB with 23. The opposite job, in
which 30 bays hand their totals to one program, takes under 0.1 s.

**3. Minutes and 11 GB to replace each bay's meter, if they all read one clock.** Each old meter hands
its total to a new one, and only the clock has a bridge:

    awk -v n=18 'BEGIN {
      print "layout g 1\nfield t 0 u8 time\nlayout g 2\nfield t 8 u8 time"
      print "program clock\nrelease 1\nwrites g 1 t\nrelease 2\nwrites g 1 t\nwrites g 2 t"
      print "release 3\nwrites g 2 t"
      for (i = 0; i < n; i++) {
        total = "reads bay" i " 1 e\nwrites bay" i " 1 e"
        print "layout bay" i, 1 "\nfield e 0 u32le kWh"
        print "program old" i "\nrelease 1\nreads g 1 t\n" total "\nrelease absent"
        print "program new" i "\nrelease absent\nrelease 1\nreads g 2 t\n" total
      }
    }' | tmp/main

It should take seconds at most. The route is the clock's bridge, a stop of two for each bay in any
order, and the clock's last release. This took 13 s and 1.1 GB with 18 bays, 77 s and 5.2 GB with 20,
and 179 s and 11 GB with 21, so **try it with 18.** If each bay's stop is for a field that changes in
place, and not for a total, 50 bays take under 0.1 s.

**4. How an accent was typed in a record's name does matter, and can hide a collision.** NOTES.md says
that it doesn't, and nor do invisible characters. Here `$a` and `$b` are both `zähler`:

    a=$(printf 'z\303\244hler') b=$(printf 'za\314\210hler')
    printf '%s\n' "layout $a 1" 'field x 0 u8 amps' "layout $b 1" 'field x 4 u8 amps' \
      'program meter' 'release 1' "writes $a 1 x" \
      'program probe' 'release absent' 'release 1' "writes $b 1 x" | tmp/main

It should exit 2 with "layout zähler 1 is listed twice", as it does if `b=$a`. But it takes the two
for different layouts, prints "1. [reversible] Replace probe absent with 1." and exits 0, though on
screen both programs write the same field of the same layout. A zero-width space does the same.

The likelier case is a good file that's refused. With just the first layout, `writes $b 1 x` should
be accepted, but gives "there's no layout zähler 1 above this line" and exit 2.

### Known gaps, for the owner to decide
- **Listing one more release can turn a stop that saves a total into steps that lose it.** A meter
  that hands its total to `totals 2` gets a stop, with exit 1. Add a release `totals 1` that starts it
  afresh, and the route retires the meter first, and exits 0. That's the best route by README.md's
  measures. The step is marked one-way, but nothing says that `totals 2` won't get the old total.
- **Capitals that drop their accents hide a collision.** That's the usual way to write Greek, so
  `τάση` in capitals is `ΤΑΣΗ`. They're taken as separate records, and two writers of one byte exit 0.
  `état` and `ETAT` are accepted together too. It follows NOTES.md's rule that `ü` isn't `u`.
- **A program that's listed twice can be its own backup.** `relé`, typed in the two ways of bug 4, is
  taken as two programs. So `cover relé relé` is accepted, and the route replaces relé with exit 0.
- **A Start line names programs that have just been retired,** as in "Replace central 1 with absent"
  and then "Start central, then bay0". The given cases do the same in "To undo". But an engineer who
  starts the old program again would have two writers of the same bytes.
- **Covered pairs that each need a bridge are slow,** as README.md admits. With one meter that all
  the relays watch, except in their bridges, 10 pairs took 7 s and 11 took 30 s.
- **Very long histories and very wide releases are slow.** Two programs that take turns through 200
  releases each took 4 s, and through 400, 93 s. One writer and one reader of 65,536 fields took 20 s.
- **A left-to-right or right-to-left mark in a meaning is refused** as "a control character", though
  NOTES.md says that invisible characters don't matter. Hebrew and Arabic text often has them.
