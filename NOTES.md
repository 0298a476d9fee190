# Notes

## Open questions about the spec
1. **Do the characters that reorder a line count as invisible?** Direction marks (U+200E, U+200F and
   U+061C) do, so they're ignored. But overrides, embeddings and isolates (U+202A to U+202E, and
   U+2066 to U+2069) can make a line seem to say something else, so they're refused as control
   characters, even in a name.

## Rules that must always hold
1. Before and after every step, each field that is read has a writer that agrees on its position,
   type and meaning.
2. No two running programs ever write the same byte.
3. No program ever reads bytes that were written as something else, even as it starts.
4. A step is marked reversible if undoing it is equally safe, and only then.
5. A route leads from what I have installed to what I want, with no gaps. Each step replaces
   something, and never with an older release.
6. I'm never told to stop programs together if a route could do without, or to install a bridging
   release for nothing. Nor am I told that there's no route when there is one. Only routes that keep
   every cover count.
7. Every read, watch, write and cover that I list counts. What's printed, and the exit code, are
   true of my site.
8. Records whose names differ only in case are never taken as separate.
9. For every program that I'm told to stop with others, I'm given a true reason why it can't go
   alone.
10. If any field that a wanted release carries over can't be prepared, and both ends are safe, the
    refusal lists just those fields.
11. No program is left running while the writer of a field that it watches is out, and none is
    paused otherwise.
12. No step that I'm given, and no undoing of one, ever loses a cover. That includes any order that
    the `--early` lines allow.
13. I'm refused for cover only if no route keeps them all.
14. However many steps I bring forward as their lines allow, each stays safe, and keeps its mark and
    every cover.
15. `--early` only adds its lines. The route and the exit code are the same as without it.
16. No step loses a lasting total without saying so. No route that keeps every cover, and has the
    same stops, loses fewer.
17. Names that differ only in invisible characters, or in how an accent was typed, are never taken
    as separate.

## Other rules
- Carried-over fields are what make a step one-way. A release reads such a field before it has
  written it, so it needs an agreeing writer just before it starts. A step is one-way if an old
  release would come back to find one gone.
- "Total lost" lines come last in a step, but before an `--early` line. They're by the programs'
  order, and then by the release's `reads` lines. A total that's lost twice gets a line, and counts,
  each time. Undoing a step doesn't bring its value back, though the step may be marked reversible.
- Readers go on with the last values while a writer is out, unless they watch the field. The record
  keeps the values in the agreed form, so the field counts as written throughout.
- A watch counts as a read in every rule and message, in the place where the release first names
  the field. A release that watches a field which it writes carries it over, and isn't paused for it.
- "Also pause" lines are in the file's order, and name the writer before the step. Of several
  fields, a line takes those whose writer is the fewest watches away from a replaced program, and
  names the first in the release's `watches` lines, by the name that it has there.
- Pauses don't make a step a stop. They get no "Why not", and don't change the marks, the first line
  or the exit code.
- A route never goes back to an older release, though it may skip any. "Must stop together" and
  "no safe route" are said of such routes.
- In a Start or To undo order, a program comes after those whose fields it watches, and those whose
  new fields it reads. That goes by the releases being started. Programs in a circle start at once,
  with those reads and watches of each other listed as having to wait. This needs each of them to
  write before it makes those reads.
- A `cover` line ends the program or layout above it. A name that's repeated in it, or isn't a
  program listed above it, is bad input, with or without `--pairs`. Covers may share programs.
- Other refusals come before one for cover. That names the first cover which no route can keep along
  with those above it, and the programs replaced in the first step that loses it, on a best route
  that keeps those above. If several are best, it's the one that you'd get with just those covers.
- A cover with no program in service is refused as "lost from the start", even if there's nothing to
  upgrade.
- Two steps are tied if some program is out in both, or if one that's out in either writes a byte
  which one that's out in the other reads, watches or writes. Paused programs count, and so do the
  releases both before and after each step.
- An `--early` line comes last in its step. It names the latest earlier step that holds this one
  back, by a tie or for a cover. There's no line for step 1, or if it would name the step just
  before. A paused program counts as out for a cover too.
- The route is always the best, and the search has no limit.
- A release that writes one of its own fields over another is refused as bad input. Fields of a
  layout may overlap, as in a union, so long as no release writes both.
- A comment with a lone carriage return, a form feed or any other line break inside it is refused,
  since what follows may look like a line of its own.
- An array agrees only with an array of the same length, and not with one of its items. `u8[1]` is
  `u8`.
- Meanings, names and versions are compared word for word. Spacing, invisible characters and the way
  that an accent was typed don't matter. Case matters in a meaning, since mW isn't MW.
- A route prints records and meanings without those differences. It prints a program or a release as
  it was typed on its own line, and a field as it was on the line that reads or writes it.
- Two records' names that differ only in case are bad input, with or without `--pairs`, even if no
  release uses them. The message has both, and the line of the first `layout` that clashes.
- Case goes by Unicode's rules, in which ß counts as ss, except that i, I, İ and ı are all one
  letter. So `Straße` clashes with `STRASSE` and with `Strasse`, and `kır` with `kir`. `Maße`
  clashes with `Masse`, since both are `MASSE` in capitals. `ü` doesn't clash with `u`.
- `--pairs` gives one reason for each pair. It leaves out a reader whose field could be written by
  two other programs, since no single release is to blame. The route still allows for it. After
  the pairs, it lists each release that reads a field which could never have a writer.
- An unsafe installed or wanted mixture is reported with one reason for each program at fault.
- Fields that can't be prepared are listed by the programs' order in the file, and then by each
  release's `reads` lines.
- "Why not" lines are in the file's order. Of several fields that a program hands over, its line
  names one of the first program that takes any over, and the first in that release's `reads` lines.
- Of equally good routes, the same file always gives the same one.
