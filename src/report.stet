// Puts the program's findings into words.
import ./covers { Lapse, keeps }
import ./early
import ./outages
import ./pairs { Conflict }
import ./planner { NoRoute }
import ./safety { Access, Hazard }
import ./sites { Cover, Mixture, Site }
import ./steps { Step, is_route }
import ./stops
import ./totals

const indent = "     "

pub fn describe_route(site: Site, route: [Step], shows_early: Bool) -> Text {
  proved require is_route(site, route), every cover in site.covers { keeps(site, route, cover) }

  if route.is_empty() {
    return "Nothing to do: what's wanted is installed, and it's safe.\n"
  }

  manner = if route.any(step => step.is_stop()) {
    "and some programs must stop together"
  } else {
    "one program at a time"
  }

  var text = "The upgrade takes {route.size.with_noun("step", "steps")}, {manner}.\n\n"
  wanted = site.wanted()
  lasting = totals.lasting(site)
  places: List<Int> = if shows_early { early.earliest_places(site, route) } else { [] }
  for index, step in route {
    mark = if step.is_reversible { "reversible" } else { "one-way" }
    (heading, details) = describe_step(step, wanted)
    text.add("{index + 1}. [{mark}] {heading}\n")
    losses = totals.lost(step, lasting).map(loss_line)
    for line in details + undo_lines(step) + losses { text.add("{indent}{line}\n") }
    if shows_early and places[index] < index { text.add("{indent}{early_line(places[index])}\n") }
  }

  text
}

// Returns the step's heading, and the lines that go below it.
fn describe_step(step: Step, wanted: Mixture) -> (Text, List<Text>) {
  programs = step.replaced()
  if programs is [program] {
    return (replacement(step, program, wanted), outage_lines(step))
  }

  var lines = programs.map(program => replacement(step, program, wanted)) + outage_lines(step)
  for program in programs {
    reason = match stops.why_not_alone(step, program) {
      :hazard(hazard) => describe_hazard(hazard)
      :handover(heir) => "{carries_over(heir)}, which would no longer be written"
    }

    lines.push("Why not {step.before[program].program} alone: {reason}.")
  }

  ("Stop together: {names(programs, step.before)}.", lines)
}

// If several programs are out, says who is paused, how they all start, and who is left running.
fn outage_lines(step: Step) -> List<Text> {
  if step.out.size == 1 { return [] }

  var lines = outages.pauses(step.before, step.after).map(pause => {
    (paused, writer) = (step.before[pause.program].program, step.before[pause.writer].program)
    "Also pause {paused}: it watches {pause.field.description()}, which {writer} writes."
  })

  lines += start_lines("Start", step)
  bystanders = stops.bystanders(step)
  if not bystanders.is_empty() {
    lines.push("Left running on the last values written: {names(bystanders, step.before)}.")
  }

  lines
}

fn replacement(step: Step, program: Int, wanted: Mixture) -> Text {
  incoming = step.after[program]
  role = if incoming == wanted[program] { "" } else { ", a bridging release" }
  "Replace {step.before[program].title()} with {incoming.version}{role}."
}

fn undo_lines(step: Step) -> List<Text> {
  if step.is_reversible and step.out.size == 1 { return [] }
  if step.undoing() is some(undo) {
    return start_lines("To undo: stop them all, put the old releases back, and start", undo)
  }

  step.replaced().flat_map(program => {
    release = step.before[program]
    safety.unprepared(step.after, release).map(field => {
      "No way back: {carries_over(Access { release, field })}, which is no longer written."
    })
  })
}

fn loss_line(total: Access) -> Text {
  "Total lost: {carries_over(total)}, but nothing does after this step."
}

fn early_line(place: Int) -> Text {
  when = if place == 0 { "from the start" } else { "after step {place}" }
  "Can be done earlier, at any point {when}."
}

fn start_lines(opening: Str, step: Step) -> List<Text> {
  stages = stops.start_order(step)
  order = stages.map(stage => {
    listed = names(stage, step.after)
    if stage.size == 1 { listed } else { "{listed} at once" }
  })

  var lines: List<Text> = ["{opening} {order.join(", then ")}."]
  for delayed in stages.flat_map(stage => stops.delayed_reads(step, stage)) {
    reader = step.after[delayed.reader].title()
    writer = step.after[delayed.writer].title()
    lines.push(
      "  {reader} mustn't read {delayed.field.description()} until {writer} has written it."
    )
  }

  lines
}

fn names(programs: [Int], mixture: Mixture) -> Text {
  programs.map(program => mixture[program].program).join(", ")
}

pub fn describe_refusal(site: Site, refusal: NoRoute) -> Text {
  (heading, reasons): (Str, List<Text>) = match refusal {
    :unsafe_start(hazards) => ("what's installed is already unsafe", hazards.map(describe_hazard))
    :unsafe_end(hazards) => ("the wanted releases can't run together", hazards.map(describe_hazard))
    :stuck(accesses) => (
      "no order, even with stops, prepares all that the wanted releases carry over",
      accesses.map(access => "{carries_over(access)}, which nothing installed writes"),
    )
    :uncovered(cover, lapse) => ("no order keeps every cover", [describe_lapse(site, cover, lapse)])
  }

  var text = "There's no safe route: {heading}.\n\n"
  for reason in reasons { text.add("- {reason}.\n") }
  text
}

fn describe_lapse(site: Site, cover: Cover, lapse: Lapse) -> Text {
  members = cover.programs.map(program => site.programs[program].name).join(" ")
  when = match lapse {
    :from_the_start => "from the start"
    :on(step) => "on replacing {names(step.replaced(), step.before)}"
  }

  "cover {members} (line {cover.line_number}) is lost {when}"
}

fn describe_hazard(hazard: Hazard) -> Text {
  match hazard {
    :unwritten(reader) => "{reads(reader)}, with no writer that agrees"
    :collision(one, other) => "{writes(one)}, and {writes(other)}"
  }
}

pub fn describe_conflicts(conflicts: [Conflict], hopeless: [Access]) -> Text {
  var text = "{conflicts.size.with_noun("pair", "pairs")} of releases can't run together.\n"
  for conflict in conflicts {
    (first, second) = match conflict {
      :collision(one, other) => (writes(one), writes(other))
      :misread(reader, writer) => (reads(reader), writes(writer))
      :dropped(reader, release) => (reads(reader), "{release.title()} doesn't write it")
    }

    text.add("\n{first}\n  but {second}\n")
  }

  if hopeless.is_empty() { return text }

  text.add("\n{hopeless.size.with_noun("release", "releases")} can't run at all.\n")
  for reader in hopeless {
    text.add("\n{reads(reader)}\n  but neither it nor any other program's release writes it\n")
  }

  text
}

fn reads(access: Access) -> Text {
  "{access.release.title()} reads {access.field.description()}"
}

fn writes(access: Access) -> Text {
  "{access.release.title()} writes {access.field.description()}"
}

fn carries_over(access: Access) -> Text {
  "{access.release.title()} carries over {access.field.description()}"
}
