# upgrade-order

A substation's monitoring programs exchange readings through shared memory records, and engineers
can replace only one program at a time. When the records' layouts change, a careless order leaves
some program reading the wrong bytes. This command finds an order in which every mixture of old and
new releases on the way still works.

You list each program's releases, and the fields that they read and write, in a *site file*. The
command prints the steps, which it calls a *route*. It uses bridging releases where they're needed,
and if that isn't enough, it names the programs that must stop together. It also pauses programs
that can't run on frozen values, and keeps main and backup protection from being out together.

## Running it
From the top of the project, build the command and give it the example site:

```sh
stet build -o tmp/upgrade-order
tmp/upgrade-order examples/substation.site
```

It prints this route, and exits with 1 because the last step stops two programs together.

```text
The upgrade takes 4 steps, and some programs must stop together.

1. [reversible] Replace meter 1.0 with 1.5, a bridging release.
2. [reversible] Replace display 3.1 with 4.0.
3. [one-way] Replace meter 1.5 with 2.0.
     No way back: meter 1.5 carries over feeder.energy (bytes 4-7, u32le, "energy delivered, kWh"), which is no longer written.
4. [reversible] Stop together: alarms, switchgear.
     Replace alarms 7 with 8.
     Replace switchgear 2.2 with 2.3.
     Start switchgear, then alarms.
     Why not alarms alone: alarms 8 reads breaker.state (byte 0, u8, "0 moving, 1 open, 2 closed"), with no writer that agrees.
     Why not switchgear alone: alarms 7 reads breaker.state (byte 0, u8, "0 open, 1 closed"), with no writer that agrees.
     To undo: stop them all, put the old releases back, and start switchgear, then alarms.
```

If you name no file, it reads the site from standard input. With `--early`, it also says which steps
can be done earlier. With `--pairs`, it lists the releases that can't run together, in place of a
route.

| Exit code | Meaning |
|-|-|
| 0 | The route replaces one program at a time, or the pairs were listed. |
| 1 | The route has a step in which programs must stop together. |
| 2 | The command line or the file is wrong. |
| 3 | There's no safe route, and the output says why. |
| 4 | The output couldn't be written. |

## The site file
This small site has every kind of line.

```text
# layout RECORD VERSION, and then: field NAME OFFSET TYPE MEANING...
layout feeder v1
  field voltage 0    u16le    bus voltage, tenths of a kV
  field phases  0x10 f32be[3] phase angles, degrees

# program NAME, then: release VERSION, and then: reads, watches or writes RECORD VERSION FIELD...
program meter
  release 1.0
    writes feeder v1 voltage
  release 2.0
    writes feeder v1 voltage phases

program display
  release absent
  release 1.0
    reads feeder v1 voltage phases

program main
  release 5
    watches feeder v1 voltage

program backup
  release 2
    reads feeder v1 voltage

# cover PROGRAM...
cover main backup
```

- List a program's releases oldest first. The first is installed, the last is wanted, and any between
  may serve as bridges. An empty release stands for a program that isn't running.
- Layouts of one record describe the same bytes, and come before the releases that use them. A reader
  and a writer agree if record, offset, type and meaning are the same. Fields' names don't matter.
- In every name and version, invisible characters and the way that an accent was typed don't matter.
- Records aren't declared, so **spell each one the same way everywhere.** A file is refused if two
  records' names differ only in case, as `feeder` and `Feeder` do. For that, i, I, İ and ı are one
  letter, so `kır` clashes with `kir`.
- The types are `u8` and `i8`, and `u16`, `i16`, `u32`, `i32`, `f32`, `u64`, `i64` and `f64` followed
  by `le` or `be`. `[N]` makes an array.
- A field that a release both reads and writes, such as a running total, is *carried over*: something
  must be writing it just before the release starts. List it only as written if the release starts
  it afresh. A step is one-way if an old release would come back to find such a field gone.
- `watches` counts as `reads`, and also says that the release can't go on with the last values. A
  field on both kinds of line is watched.
- `cover` names programs that are listed above it. At least one of them must be *in service* before,
  during and after every step, which means that it isn't out and its release isn't empty.
- A comment fills its line. Indentation is optional.

## The route
A *stop* is a step that replaces several programs together. Of the routes that keep every cover, the
command prints one with the smallest stops possible: the largest group is as small as it can be,
then the next largest, and so on. Among those, it takes the one with the fewest lost totals, then
the fewest bridging releases, then the fewest one-way steps, and then the fewest pauses, summed over
its steps. A route never goes back to an older release.

A *lasting total* is a field that some installed release carries over, and some wanted one too. A
step *loses* it if a release carries it over before the step, and none does after. Each loss gets a
line, which doesn't change the step's mark or the exit code.

```text
1. [reversible] Replace meter 1 with 1.5, a bridging release.
     Total lost: meter 1 carries over energy.total (bytes 0-3, u32le, "kWh"), but nothing does after this step.
```

In a step, a program is *out* if it's replaced, or if it watches a field written by another that's
out. One that's out but not replaced is *paused*: it goes down with the others, and starts again on
the same release, after those that it watches. Pauses don't make a step a stop, and don't change its
mark or the exit code.

```text
1. [reversible] Replace meter 1.0 with 2.0.
     Also pause main: it watches feeder.voltage (bytes 0-1, u16le, "bus voltage, tenths of a kV"), which meter writes.
     Start meter, then main.
     Left running on the last values written: backup.
     To undo: stop them all, put the old releases back, and start meter, then main.
```

Each program in a stop has one "Why not" line. It gives a fault in the mixture that you'd get by
replacing that program alone. If that mixture is safe, it names a field that the program hands over,
and that would go unwritten before the release which carries it over had started.

Let each new release write its fields before you go on. A reversible step can be undone while it's
the latest, so undo steps in reverse order. While a writer is out, readers that don't watch it go on
with the last values.

Programs that need each other's new fields, or watch each other, are started "at once", and the step
lists the reads that have to wait.

If both ends are safe but there's no route, the refusal lists each field that a wanted release
carries over and that *can't be prepared*: nothing installed writes it, and every release that
writes it also carries it over.

If only the covers rule out every route, the refusal names the first that can't be kept along with
those above it, and says where a best route that keeps those loses it.

## Doing a step earlier
If a step is held up, `--early` says which later ones you could do meanwhile. It prints the same
route, and ends each step that can be brought forward with one more line.

```text
1. [reversible] Replace meter 1.0 with 1.5, a bridging release.
2. [reversible] Replace display 3 with 4.
3. [reversible] Replace logger 1 with 2.
     Can be done earlier, at any point after step 1.
4. [reversible] Replace clock 1 with 2.
     Can be done earlier, at any point from the start.
```

Moves can be combined, so you may bring forward as many steps as their lines allow. **"After step 3"
means once steps 1 to 3 are all done.** A step with no line waits for all those before it.

Two steps are *tied* if some program is out in both, or if one that's out in either writes a byte
which one that's out in the other reads, watches or writes. That counts their releases both before
and after the step, and goes by a record's bytes, whatever the layout. Just reading the same bytes
doesn't tie two steps. A step never goes ahead of one that it's tied to.

A step *installs* a program if it replaces an empty release with one that isn't, and *retires* it if
the reverse. Two rules apply to each cover, even if another of its programs would keep it:
- A step with one of its programs out, even just paused, never goes ahead of a step that installs
  one.
- A step that retires one never goes ahead of a step with one out.

The line names the latest earlier step that holds this one back, by a tie or for a cover. It's left
out of step 1, and of a step that's held back by the one just before.

`--early` changes nothing in a refusal, in "Nothing to do" or in `--pairs`.

## Limits
The command only knows what the file says, so check these things yourself:
- **A file that's cut short can look complete.** The example's first 32 lines give a route without
  the stop that the whole site needs.
- **Names and meanings that merely look alike are separate.** That goes for a misspelling such as
  `feedr`, a non-breaking hyphen, `τάση` and `ΤΑΣΗ`, or the micro sign and Greek mu in a meaning. It
  can hide a collision, or force a stop whose "Why not" lines show no difference.
- **Programs that start "at once" each have to write before they make the reads that must wait.**
  The file can't say whether they do. This can come up even in a step that replaces just one.
- **A Start line may name a program that has just been retired.** There's nothing to start for it,
  and starting its old release again could put two writers on the same bytes.
- **A total that moves to another field isn't followed,** so nothing is said if its value isn't
  brought across. And since stops weigh most, listing one more bridge can turn a stop that saves a
  total into single steps that lose it, with a "Total lost" line.
- **A refusal may only show where to look, and doesn't say so.** That happens if there's no route,
  though each field could be prepared by some release. The list may then leave out programs that are
  stuck, and have fields that a bridge would prepare.

The search is exact and has no limit, so it can take exponential time and memory. It's usually quick:
500 programs with six releases each, or 300 bays that each get a new meter, took under a second, and
`--early` adds little. Many bridges are the usual cause of a slow search, but sites with few or none
can be slow too. These are the slow kinds that are known, and the time climbs steeply with size.

| Kind of site | One that was timed |
|-|-|
| Main and backup swap the meters that they watch. | 11 bays took 15 s and 1 GB. |
| A stop's readers each have one needless release. | 22 readers took 16 s and 2 GB. |
| Linked programs have several bridges each, above all if they need a stop. | 20 programs took up to a minute or more, and 3 GB. |
| Each program's bridges watch different programs. | 12 programs with five releases each sometimes took over a minute. |
| Covered pairs each need a bridge. | 10 pairs took from 7 s to over 20 s. |
| Totals change hands, and the meters watch a clock that's replaced, or have bridges to choose from. | 16 to 18 bays took 3 to 4 s. |
| One total can be saved and another can't, for a reason that takes three programs to see. | 30 programs often took over 2 s, and were stopped there. |
| Two programs take turns through long histories. | 200 releases each took 4 s, and 400 took 93 s. |
| One record has very many fields. | 500 steps over 50,000 fields took 12 to 19 s. One writer and one reader of 65,536 took 20 s. |

## What's proved, and what's only tested
### Checked on every run, by a proved check
The search and the ordering of a group aren't proved. Their answers are checked before anything is
printed, and the program would panic rather than print one that failed. A route gets through only if
all of these are true:
- It leads without a gap from the installed releases to the wanted ones, by listed releases.
- Each step replaces something, and only ever with a release that's listed later.
- Before and after each step, each field that's read has a writer that agrees on its position, type
  and meaning, and no two programs write the same byte.
- Each field that's carried over had such a writer just before the step.
- Each step is marked reversible exactly if undoing it meets those last two conditions.
- Each cover has a program in service at first, and one in service all through each step.

An order for starting a group, or for undoing that, gets through only if it has just the programs
that are out, each new field's writer starts no later than its readers, and none starts before one
that it watches. A stop gets through only if a reason is found why each of its programs can't go
alone. A refusal for cover gets through only with a safe route that keeps the covers above the one
that's named, and first loses that one where it says.

### Proved
These are about what the program finds. That it prints those findings correctly is only tested.
- On a route that gets through, no byte that's read is written as anything else, even as a release
  starts. In a group, that relies on you: programs that start "at once" mustn't read each other's
  new fields until they're written.
- A program is out exactly if it's replaced, or watches one that is through some chain of watches.
  Undoing a step takes out the same programs, so it keeps every cover that the step keeps.
- A program is paused exactly if it's out but not replaced. The reason is a field that it watches,
  and whose writer is out.
- Programs that start at once have to wait for just their reads of each other's new fields, and
  their watches of each other. None has to wait for a field that it carries over.
- The programs "Left running" are exactly those that aren't out, and read a field written by one
  that is. They're only listed if several programs are out.
- A step replaces exactly the programs that change, and it's a stop exactly if there are several.
- Without `--pairs`, the exit code is 1 if the route has a stop, 0 if it has none, and 3 if it's
  refused. It's 2 if a mistake is found in the file, and 4 if the output can't be written.
- If what's installed is unsafe, the site is refused, with a reason for each program at fault.
  Otherwise the same goes for what's wanted.
- If both ends are safe, and a wanted release carries over a field that can't be prepared, the site
  is refused for all such fields and no others. No safe route exists for such a site.
- Each reason for a refusal, for "Why not" or for "No way back" is true of the fields.
- "Why not" gives a fault in the mixture exactly if replacing that program alone would leave an
  unsafe one. Otherwise it names the first field that one of the stop's new releases carries over,
  and that would then have no writer.
- However many steps you move as `--early` allows, every step stays safe, replaces the same
  releases, takes out the same programs, and keeps its mark and every cover.
- `--early` has each step wait for just the latest one that holds it back, by a tie or by the two
  rules for covers. The route that's chosen and the exit code don't depend on it.
- The totals that a step is found to lose are exactly the lasting ones that are carried over before
  it and not after. Until a step loses one, every release that writes it carries it over.
- Every line of the file is read, and no later line takes away what an earlier one gave. Each field
  that a `reads`, `watches` or `writes` line names ends up in the latest release, as it was stored
  for that layout. A watched field is also read. Each `cover` line adds a cover of as many programs
  as it names. The rest of reading the file is only tested.
- In a file that's accepted, no two programs have the same name once invisible characters are
  dropped and accents are composed. The function that does that is only tested, and so is the same
  rule for layouts, fields and releases.
- In a file that's accepted, no two fields that are read or written are in records whose names
  differ only in case, by Unicode's default rules. That i, I, İ and ı are also taken as one letter
  is only tested.

### Only tested
The tests draw thousands of sites, write them out as files, and compare the answers with a model
that goes byte by byte and tries every combination. These things are tested, but not proved:
- A route is found whenever there is one, and it's the best. So it's only tested that it loses the
  fewest totals, that a cover which is refused can't be kept, and that the step named is on a best
  route.
- An "Also pause" line names the right one of several watched fields.
- Programs start at once only if they must.
- `--early` only adds its lines to the text, they name the steps that were found, and all else
  that's printed of each step stays true after any moves.
- A step's "Total lost" lines, and a refusal's fields, are in order, and none is given twice.
- `--pairs` lists just the right pairs, and the releases that can't run at all, with true reasons.
- A file reads back as the site that was written. The proofs don't cover which record a field is in,
  the offsets, types and meanings in `field` lines, how many bytes each type takes, where a program
  or a release begins, which programs a `cover` line names, the short loop that carries what was
  read from line to line, or that nothing extra is added.
- A file is refused at the first `layout` whose record clashes in case, used or not, and other names
  are accepted.
- No answer depends on how a name or a version was typed.
- The printed words are right. A test follows the printed route and checks each line of it, or of
  the refusal.

The model only goes up to six programs. Larger sites are only tried in a few shapes whose best route
is known, and the command line and the messages for bad input on fixed examples. Nothing checks that
the file tells the truth about the programs.

## The code
To check a change, run `stet prove --thorough` and then `stet test --thorough --scripts`. NOTES.md
has the rules that must always hold, and the finer ones that this page leaves out.

| Modules in src/ | Job |
|-|-|
| fields, sites | They say what a site is. |
| site_file, characters, names | They read a site, screen its lines and say when two names are the same. |
| safety, outages, steps, covers, totals | They state the rules, and make the proved check of a route. |
| catalog, pairs | They list who uses which bytes, and find the incompatible pairs. |
| search, passes, a_star, costs, packing | They search for the best route. Start with search. |
| moves, group, involvement, board, id_stack | They find the moves that the search tries. |
| constraints, watching, presolve, outlook, foresight | They boil the site down for the search, and tell it what lies ahead. |
| early, ties, byte_sets | They find which steps can be done earlier. |
| one_step_proof, any_order_proof | They prove that doing so is safe. |
| planner, stops, report, main | They join those up, and word the output. |

In the code, only a total is *lost*, and a cover that isn't kept *lapses*.

A module's tests are beside it, and src/end_to_end/ tests what the command prints, a subject to a
file. They share six helpers. samples draws small sites, shapes builds large regular ones, and
site_writer writes sites as files. model and wording work out the right answers, and audit compares
those with what was printed. test/run.sh runs the largest sites through the built command.
