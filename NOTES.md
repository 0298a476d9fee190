# Notes

## Open questions about the spec
1. **What can make undoing a step unsafe?** An undo returns to a mixture that already worked, so
   mixtures alone would make every step reversible. But the records outlive the programs. We take a
   field that a release both reads and writes, such as a running total, to be *carried over*: the
   release reads it before it has written it, so it needs an agreeing writer just before the release
   starts. A step is one-way if an old release would come back to find such a field gone.
2. **Does a field lose its writer while that program is being replaced?** We say no. The record
   keeps the last value, in the agreed form, and its readers go on. The same holds for readers
   outside a group that stops together. A reader that can't bear a pause in its readings isn't
   catered for.
3. **May a route go back to an older release?** We say no. A program's releases are listed oldest
   first, and a route may skip any but never turns back. "Must stop together" is among such routes.
4. **Can programs be started "at once"?** If each needs another's new field, no order is safe, so we
   list the reads that have to wait for their writers, and take it that engineers can arrange that.
   A program that can't write before it has read can't be started so, and the route ignores that.
5. **Must the route be the best, however long that takes?** We say yes, so a hard site of 20 programs
   can take minutes and gigabytes (README.md). The search could instead stop at a limit, and print a
   safe route with a warning that it may have needless bridges or stops.

## Rules that must always hold
1. Before and after every step, each field that is read has a writer that agrees on its position,
   type and meaning.
2. No two running programs ever write the same byte.
3. No program ever reads bytes that were written as something else, even as it starts.
4. A step is marked reversible if undoing it is equally safe, and only then.
5. A route leads from what I have installed to what I want, with no gaps. Each step replaces
   something, and never with an older release.
6. I'm never told to stop programs together if a route could do without, or to install a bridging
   release for nothing. Nor am I told that there's no route when there is one.
7. Every read and write that I list counts. What's printed, and the exit code, are true of my site.
8. Records whose names differ only in case are never taken as separate.
9. For every program that I'm told to stop with others, I'm given a true reason why it can't go
   alone.
10. If any field that a wanted release carries over can't be prepared, and both ends are safe, the
    refusal lists just those fields.

## Other rules
- A release that writes one of its own fields over another is refused as bad input. Fields of a
  layout may overlap, as in a union, so long as no release writes both.
- A comment with a lone carriage return, a form feed or any other line break inside it is refused,
  since what follows may look like a line of its own.
- An array agrees only with an array of the same length, and not with one of its items. `u8[1]` is
  `u8`.
- Meanings and records' names are compared word for word. Spacing, invisible characters and the way
  that an accent was typed don't matter. Case matters in a meaning, since mW isn't MW.
- Two records' names that differ only in case are bad input, with or without `--pairs`, even if no
  release uses them. The message has both, and the line of the first `layout` that clashes.
- Case goes by Unicode's rules, in which ß counts as ss, and by Turkish ones too. So `Straße`
  clashes with `STRASSE` and with `Strasse`, and `ışık` with `IŞIK`. `ü` doesn't clash with `u`.
- `--pairs` gives one reason for each pair. It leaves out a reader whose field could be written by
  two other programs, since no single release is to blame. The route still allows for it. After
  the pairs, it lists each release that reads a field which could never have a writer.
- An unsafe installed or wanted mixture is reported with one reason for each program at fault.
- Fields that can't be prepared are listed by the programs' order in the file, and then by each
  release's `reads` lines.
- "Why not" lines are in the file's order. Of several fields that a program hands over, its line
  names one of the first program that takes any over, and the first in that release's `reads` lines.
- Of equally good routes, the same file always gives the same one.
