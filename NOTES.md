# Notes

## Open questions about the spec
1. **Do `Maße` and `Masse` differ only in case?** Both are `MASSE` in capitals. We say yes, as
   Unicode does, and refuse the file. That may cost you a renaming, but can't hide a collision.

## Rules that must always hold
1. Before and after every step, each field that is read has a writer that agrees on its position,
   type and meaning.
2. No two running programs ever write the same byte.
3. No program ever reads bytes that were written as something else, even as it starts.
4. A step is marked reversible if undoing it is equally safe, and only then.
5. A route leads from what I have installed to what I want, with no gaps. Each step replaces
   something, and never with an older release.
6. I'm never told to stop programs together if a route could do without, or to install a bridging
   release for nothing. Nor am I told that there's no route when there is one.
7. Every read and write that I list counts. What's printed, and the exit code, are true of my site.
8. Records whose names differ only in case are never taken as separate.
9. For every program that I'm told to stop with others, I'm given a true reason why it can't go
   alone.
10. If any field that a wanted release carries over can't be prepared, and both ends are safe, the
    refusal lists just those fields.

## Other rules
- Carried-over fields are what make a step one-way. A release reads such a field before it has
  written it, so it needs an agreeing writer just before it starts. A step is one-way if an old
  release would come back to find one gone.
- Readers go on with the last values while a writer is replaced, alone or in a stop. The record
  keeps them in the agreed form, so the field counts as written throughout.
- A route never goes back to an older release, though it may skip any. "Must stop together" and
  "no safe route" are said of such routes.
- Programs that each need another's new field start at once, with the reads that have to wait
  listed. This needs each of them to write before it makes those reads.
- The route is always the best, and the search has no limit.
- A release that writes one of its own fields over another is refused as bad input. Fields of a
  layout may overlap, as in a union, so long as no release writes both.
- A comment with a lone carriage return, a form feed or any other line break inside it is refused,
  since what follows may look like a line of its own.
- An array agrees only with an array of the same length, and not with one of its items. `u8[1]` is
  `u8`.
- Meanings and records' names are compared word for word. Spacing, invisible characters and the way
  that an accent was typed don't matter. Case matters in a meaning, since mW isn't MW.
- Two records' names that differ only in case are bad input, with or without `--pairs`, even if no
  release uses them. The message has both, and the line of the first `layout` that clashes.
- Case goes by Unicode's rules, in which ß counts as ss, and by Turkish ones too. So `Straße`
  clashes with `STRASSE` and with `Strasse`, and `ışık` with `IŞIK`. `ü` doesn't clash with `u`.
- `--pairs` gives one reason for each pair. It leaves out a reader whose field could be written by
  two other programs, since no single release is to blame. The route still allows for it. After
  the pairs, it lists each release that reads a field which could never have a writer.
- An unsafe installed or wanted mixture is reported with one reason for each program at fault.
- Fields that can't be prepared are listed by the programs' order in the file, and then by each
  release's `reads` lines.
- "Why not" lines are in the file's order. Of several fields that a program hands over, its line
  names one of the first program that takes any over, and the first in that release's `reads` lines.
- Of equally good routes, the same file always gives the same one.
