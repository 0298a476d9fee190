# Notes

## Rules that must always hold
1. Before and after every step, each field that is read has a writer that agrees on its position,
   type and meaning, and no two running programs write the same byte. No program ever reads bytes
   that were written as something else, even as it starts.
2. A step is marked reversible if undoing it is equally safe, and only then.
3. A route leads from what's installed to what's wanted, with no gaps. Each step replaces something,
   and never with an older release, though it may skip any.
4. No step, and no undoing of one, loses a cover.
5. A site is refused, or refused for cover, only if no route keeps rules 1, 3 and 4. Nobody is told
   to stop programs together if such a route could do without, or to install a bridging release for
   nothing.
6. No step loses a lasting total without saying so. No route that keeps every cover, and has the
   same stops, loses fewer.
7. No program is left running while the writer of a field that it watches is out, and none is paused
   otherwise.
8. In any order that the `--early` lines allow, each step stays safe, and keeps its mark and every
   cover. The route and the exit code never depend on `--early`.
9. Every read, watch, write and cover in the file counts, and what's printed and the exit code are
   true of the site. Each program in a stop gets a true reason why it can't go alone. If both ends
   are safe, but some fields that wanted releases carry over can't be prepared, the refusal lists
   just those.
10. Names that differ only in invisible characters, or in how an accent was typed, are never taken
    as separate. Nor are records whose names differ only in case.

## Other rules

### The file
- Direction marks (U+200E, U+200F and U+061C) are invisible characters, so they're ignored.
  Overrides, embeddings and isolates (U+202A to U+202E, and U+2066 to U+2069) can make a line seem
  to say something else, so outside a comment they're refused, like other control characters.
- A comment with a lone carriage return, a form feed or any other line break inside it is refused,
  since what follows may look like a line of its own.
- Meanings are compared word for word, as names and versions are, so spacing, invisible characters
  and the way that an accent was typed don't matter. Case does, since mW isn't MW.
- Records' names that differ only in case are refused even with `--pairs`, and even if no release
  uses them. The message has both, and the line of the first `layout` that clashes.
- Apart from the four forms of i, case goes by Unicode's rules, in which ß counts as ss. So `Straße`
  clashes with `STRASSE` and `Strasse`, and `Maße` with `Masse`. `ü` doesn't clash with `u`.
- An array agrees only with an array of the same length, and not with one of its items. `u8[1]` is
  `u8`.
- Fields of a layout may overlap, as in a union, but a release that writes one of its own fields
  over another is refused.
- A `cover` line ends the program or layout above it. A name that's repeated in it, or isn't a
  program listed above it, is refused, even with `--pairs`. Covers may share programs.
- A watch takes its place among a release's reads where the release first names the field. A release
  that watches a field which it writes carries it over, and isn't paused for it.

### A route
- Of equally good routes, the same file always gives the same one.
- While a writer is out, the record keeps its last values in the agreed form, so its fields count as
  written throughout the step.
- Records and meanings are printed without the differences that don't matter. A program or a release
  is printed as it was typed on its own line, and a field as on the line that reads or writes it.
- In a Start or To undo order, a program comes after those whose fields it watches, and those whose
  new fields it reads. That goes by the releases being started. Any circle of them starts at once.
- "Also pause" lines are in the file's order, and name the writer before the step. Of several
  fields, a line takes those whose writer is the fewest watches away from a replaced program, and
  names the first in the release's `watches` lines, by the name that it has there.
- "Why not" lines are in the file's order, and paused programs get none. Of several fields that a
  program hands over, its line names one of the first program that takes any over, and the first in
  that release's `reads` lines.
- "Total lost" lines come last in a step, but before an `--early` line. They're by the programs'
  order, and then by the release's `reads` lines. A total that's lost twice gets a line, and counts,
  each time. Undoing a step doesn't bring its value back, though the step may be marked reversible.

### A refusal
- An unsafe installed or wanted mixture is reported with one reason for each program at fault.
- Fields that can't be prepared are listed by the programs' order in the file, and then by each
  release's `reads` lines.
- A refusal for cover names the programs replaced in the first step that loses it. Of several best
  routes, it goes by the one that the file would give with just the covers above that one.
- A cover with no program in service is refused as "lost from the start", even if there's nothing to
  upgrade.

### `--pairs`
- It gives one reason for each pair. It leaves out a reader whose field could be written by two
  other programs, since no single release is to blame. The route still allows for that reader.
- After the pairs, it lists each release that reads a field which could never have a writer.
