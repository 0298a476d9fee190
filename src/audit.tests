// Reads what the program printed about a site, and expects it to be the whole truth and no more.
import ./model { Change, Price }
import ./sites { Mixture, Program, Release, Site }
import ./wording

// Each piece of the output has to be one of the wordings that are allowed for it.
fn expect_pieces(printed: [Str], allowed: [List<Text>]) {
  for index, piece in printed {
    choices = allowed.get(index) else []
    expect choices.filter(choice => choice == piece).first() == piece
  }

  expect printed.size == allowed.size
}

pub fn expect_every_pair(site: Site, printed: Str) {
  releases = site.programs.flat_map(program => program.releases)
  var pairs = List<List<Text>>()
  for position, one in releases {
    for other in releases[position + 1..] {
      if one.program == other.program { continue }
      reasons = wording.pair_reasons(site, one, other)
      if not reasons.is_empty() { pairs.push(reasons) }
    }
  }

  heading = "{pairs.size.with_noun("pair", "pairs")} of releases can't run together."
  pairs.insert(0, [heading])

  hopeless = releases
    .map(release => wording.hopeless_reads(site, release))
    .filter(reasons => not reasons.is_empty())
  if not hopeless.is_empty() {
    pairs.push(["{hopeless.size.with_noun("release", "releases")} can't run at all."])
    pairs += hopeless
  }

  expect printed.ends_with("\n")
  expect_pieces(printed[..printed.size - 1].split_text("\n\n"), pairs)
}

// Returns the releases that each entry of `--pairs` names.
pub fn releases_warned_of(site: Site, printed: Str) -> List<Mixture> {
  releases = site.programs.flat_map(program => program.releases)
  entries = printed.split_text("\n\n").filter(piece => piece.contains("\n  but "))
  entries.map(entry => releases.filter(release => entry.contains("{release.title()} ")))
}

pub fn expect_right_plan(site: Site, exit_code: Int, printed: Str) {
  installed = site.programs.map(program => program.releases[0])
  wanted = site.programs.map(program => program.releases[program.releases.size - 1])
  if not model.is_safe(installed) {
    expect_refusal(exit_code, printed, "what's installed is already unsafe", faults_of(installed))
  } else if not model.is_safe(wanted) {
    expect_refusal(exit_code, printed, "the wanted releases can't run together", faults_of(wanted))
  } else if model.lowest_price(site) is not none {
    expect_best_route(site, exit_code, printed)
  } else if not site.covers.is_empty()
      and model.lowest_price(with_first_covers(site, 0)) is not none {
    expect_refusal(exit_code, printed, "no order keeps every cover", [lapses_of(site, installed)])
  } else {
    heading = "no order, even with stops, prepares all that the wanted releases carry over"
    expect_refusal(exit_code, printed, heading, causes_of(site, installed, wanted, printed))
  }
}

fn with_first_covers(site: Site, count: Int) -> Site {
  Site { programs: site.programs, covers: copy site.covers[..count] }
}

// Words each way in which the first cover that can't be kept first lapses on a best route.
fn lapses_of(site: Site, installed: Mixture) -> List<Text> {
  var above = 0
  while model.lowest_price(with_first_covers(site, above + 1)) is not none { above += 1 }

  cover = site.covers[above]
  members = cover.programs.map(id => installed[id].program).join(" ")
  opening = "cover {members} (line {cover.line_number}) is lost"
  if not model.is_covered(cover, installed) { return ["{opening} from the start"] }

  best = model.best_routes(with_first_covers(site, above), cover) else panic("those can be kept")
  best.first_lapses.map(group => "{opening} on replacing {names(group, installed)}")
}

fn expect_refusal(exit_code: Int, printed: Str, heading: Str, reasons: [List<Text>]) {
  expect exit_code == 3 and not reasons.is_empty()

  var allowed: List<List<Text>> = [["There's no safe route: {heading}."], [""]]
  for choices in reasons { allowed.push(choices.map(reason => "- {reason}.")) }
  expect_pieces(printed.lines(), allowed)
}

fn faults_of(mixture: Mixture) -> List<List<Text>> {
  positions(mixture).map(id => wording.faults(mixture, id)).filter(faults => not faults.is_empty())
}

// If any fields can't be prepared, the refusal lists just those. Otherwise it may blame just some
// of the programs. But each has to be among linked programs that have no route by themselves, and
// all that it lacks has to be listed.
fn causes_of(site: Site, installed: Mixture, wanted: Mixture, printed: Str) -> List<List<Text>> {
  hopeless = wanted.flat_map(release => wording.hopeless_carries(site, release))
  if not hopeless.is_empty() {
    return hopeless.map(missed => ["{missed}, which nothing installed writes"])
  }

  var causes = List<List<Text>>()
  for id, release in wanted {
    if not printed.contains("- {release.program} ") { continue }
    expect model.lowest_price(linked_to(site, id)) is none
    for missed in wording.missed_carries(release, installed) {
      causes.push(["{missed}, which nothing installed writes"])
    }
  }

  causes
}

fn linked_to(site: Site, id: Int) -> Site {
  var linked: List<Program> = [site.programs[id]]
  for _ in site.programs {
    releases = linked.flat_map(program => program.releases)
    for program in site.programs {
      if program.releases.any(own => releases.any(other => wording.are_linked(own, other))) {
        linked.push_unique(program)
      }
    }
  }

  Site { programs: linked }
}

// Follows a printed route as an engineer would, knowing nothing of it but its words.
fn expect_best_route(site: Site, exit_code: Int, printed: Str) {
  [summary, listing] = printed.split_text("\n\n") else {
    expect printed == "Nothing to do: what's wanted is installed, and it's safe.\n"
    expect exit_code == 0 and site.programs.all(program => program.releases.size == 1)
    return
  }

  blocks = blocks_of(listing)
  var before = site.programs.map(program => program.releases[0]), price = Price {}
  for index, lines in blocks {
    after = mixture_after(site, before, lines)
    expect_right_step(site, index + 1, before, after, lines)
    price = price.with_step(site, before, after)
    before = after
  }

  expect before == site.programs.map(program => program.releases[program.releases.size - 1])
  expect model.lowest_price(site) == price

  (code, manner) = if price.stops.is_empty() {
    (0, "one program at a time")
  } else {
    (1, "and some programs must stop together")
  }

  expect exit_code == code
  expect summary == "The upgrade takes {blocks.size.with_noun("step", "steps")}, {manner}."
}

// Returns the lines of each step.
fn blocks_of(listing: Str) -> List<List<Str>> {
  var blocks = List<List<Str>>()
  for line in listing.lines() {
    if not line.starts_with(" ") { blocks.push([]) }
    blocks[blocks.size - 1].push(line)
  }

  blocks
}

fn expect_right_step(site: Site, number: Int, before: Mixture, after: Mixture, lines: [Str]) {
  expect model.is_safe(after) and after.all(release => model.can_start(release, before))
  expect site.covers.all(cover => model.keeps(cover, before, after))
  expect_pieces(lines, step_lines(site, number, before, after, lines))
}

// `plain` is what's printed without --early. In every order that the lines allow, every step has
// to be safe, and all that's printed of it has to stay true, from its mark to its pauses.
pub fn expect_right_early_lines(site: Site, plain: Str, printed: Str) {
  if not plain.starts_with("The upgrade takes") {
    expect printed == plain
    return
  }

  [summary, listing] = plain.split_text("\n\n") else panic("a route has two parts")
  blocks = blocks_of(listing)
  var route = List<Change>(), expected = "{summary}\n\n"
  for lines in blocks {
    before = route.last()?.after else site.programs.map(program => program.releases[0])
    route.push(Change { before, after: mixture_after(site, before, lines) })
  }

  places = List.filled_by(route.size, from => model.earliest_place(site, route, from))
  for from, lines in blocks {
    for line in lines { expected.add("{line}\n") }
    earliest = places[from]
    if earliest == from { continue }
    when = if earliest == 0 { "from the start" } else { "after step {earliest}" }
    expected.add("     Can be done earlier, at any point {when}.\n")
  }

  expect printed == expected
  for (index, change) in model.in_every_order(route, places) {
    expect_right_step(site, index + 1, change.before, change.after, blocks[index])
  }
}

// Does what the lines say to, if that's to replace a running release with a newer one.
fn mixture_after(site: Site, before: Mixture, lines: [Str]) -> Mixture {
  List.filled_by(before.size, id => {
    releases = site.programs[id].releases
    running = releases.find(before[id]) else panic("it's one of the program's releases")
    releases[running + 1..].first_where(release => {
      lines.any(line => line.ends_with(replacement(site, id, before[id], release)))
    }) else before[id]
  })
}

fn replacement(site: Site, id: Int, from: Frozen<Release>, to: Frozen<Release>) -> Text {
  role = if site.programs[id].releases.last() == to { "" } else { ", a bridging release" }
  "Replace {from.program} {from.version} with {to.version}{role}."
}

// Returns the wordings that are allowed for each of a step's lines.
fn step_lines(
  site: Site,
  number: Int,
  before: Mixture,
  after: Mixture,
  printed: [Str],
) -> List<List<Text>> {
  group = positions(before).filter(id => before[id] != after[id])
  expect not group.is_empty()

  replacements = group.map(id => replacement(site, id, before[id], after[id]))
  unprepared = before.flat_map(release => wording.missed_carries(release, after))
  action = if group.size == 1 { replacements[0] } else { "Stop together: {names(group, before)}." }

  out = model.distances(before, after).keys().sorted()
  var details = List<List<Text>>()
  if out.size > 1 {
    if group.size > 1 { details += replacements.map(line => List.filled(1, line)) }
    details += pause_lines(before, after)
    details += start_lines("Start ", printed, out, before, after).map(line => [line])
    details += left_running_lines(out, before)
    if group.size > 1 { details += why_not_lines(group, before, after) }
    if unprepared.is_empty() {
      opening = "To undo: stop them all, put the old releases back, and start "
      undone = model.distances(after, before).keys().sorted()
      details += start_lines(opening, printed, undone, after, before).map(line => [line])
    }
  }

  for missed in unprepared {
    details.push(["No way back: {missed}, which is no longer written."])
  }

  lost = model.lost_totals(site, before, after)
  for total in before.flat_map(release => wording.carries_among(release, lost)) {
    details.push(["Total lost: {total}, but nothing does after this step."])
  }

  var allowed = details.map(choices => choices.map(line => "     {line}"))
  allowed.insert(0, [
    "{number}. [{if unprepared.is_empty() { "reversible" } else { "one-way" }}] {action}",
  ])
  allowed
}

fn pause_lines(before: Mixture, after: Mixture) -> List<List<Text>> {
  distances = model.distances(before, after)
  paused = positions(before).filter(id => distances.has(id) and before[id] == after[id])
  paused.map(id => {
    reasons = positions(before).flat_map(distance => {
      writers = positions(before).filter(writer => distances.get(writer) == distance)
      wording.watches_of(before[id], writers.map(writer => before[writer]))
    })

    ["Also pause {before[id].program}: {reasons[0]}."]
  })
}

fn left_running_lines(out: [Int], before: Mixture) -> List<List<Text>> {
  left = positions(before).filter(id => {
    not out.has(id) and out.any(writer => wording.reads_from(before[id], before[writer]))
  })

  if left.is_empty() { return [] }
  [["Left running on the last values written: {names(left, before)}."]]
}

fn why_not_lines(group: [Int], before: Mixture, after: Mixture) -> List<List<Text>> {
  var lines = List<List<Text>>()
  for id in group {
    var alone = copy before
    alone[id] = after[id]
    faults = positions(alone).flat_map(program => wording.faults(alone, program))
    if faults.is_empty() {
      handed_over = group.flat_map(heir => wording.missed_carries(after[heir], alone))
      expect not handed_over.is_empty()
      lines.push([
        "Why not {before[id].program} alone: {handed_over[0]}, which would no longer be written.",
      ])
    } else {
      lines.push(faults.map(fault => "Why not {before[id].program} alone: {fault}."))
    }
  }

  lines
}

// Several orders may be right. So this checks the one that's printed, and words it again. Just
// those reads have to be delayed that would find nothing written when their stage starts, and
// watches within a stage.
fn start_lines(
  opening: Str,
  printed: [Str],
  group: [Int],
  before: Mixture,
  after: Mixture,
) -> List<Text> {
  line = printed.first_where(line => line.trim().starts_with(opening)) else return ["{opening}..."]
  stages = line.split_text(", then ").map(stage => {
    words = stage.words().map(word => word.trim_suffix(",").trim_suffix("."))
    positions(after).filter(id => words.has(after[id].program))
  })

  expect stages.flat_map(stage => stage).sorted() == group
  expect model.is_finest_start_order(stages, before, after)

  worded =
    stages.map(stage => "{names(stage, after)}{if stage.size > 1 { " at once" } else { "" }}")
  var lines: List<Text> = ["{opening}{worded.join(", then ")}."], have_written = copy before
  for stage in stages {
    starting = stage.map(id => after[id])
    for reader in starting {
      lines += wording.early_reads(reader, have_written, starting, after).map(early => "  {early}.")
    }

    have_written += starting
  }

  lines
}

fn positions(mixture: Mixture) -> List<Int> { List.filled_by(mixture.size, id => id) }

fn names(programs: [Int], mixture: Mixture) -> Text {
  programs.map(id => mixture[id].program).join(", ")
}
