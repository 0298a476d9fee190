// The steps of a route. Only this module can make one: `check` does from mixtures that it has found
// safe, and `undoing` from a step that's reversible. So a step that gets printed has been checked.
import ./outages { is_out }
import ./safety { can_follow, is_safe }
import ./sites { Mixture, Site, never_goes_back }

// The programs that differ between the two mixtures are all stopped, replaced and started again.
// Those that are paused stop and start with them.
pub type Step {
  pub readonly before: Mixture,
  pub readonly after: Mixture,
  pub readonly is_reversible: Bool,
  pub readonly out: List<Int>,  // The programs that are replaced or paused, in ascending order
}
  claim @before.size == @after.size
  claim @before != @after
  claim is_safe_change(@before, @after)
  claim @is_reversible == is_safe_change(@after, @before)
  claim every program: Int { @out.has(program) == is_out(@before, @after, program) }

pub spec fn is_safe_change(before: Mixture, after: Mixture) -> Bool {
  is_safe(before) and is_safe(after) and can_follow(before, after)
}

// Whether the steps take the site from what's installed to what's wanted, only ever forward.
pub spec fn is_route(site: Site, steps: [Step]) -> Bool {
  is_safe(site.wanted())
    and leads(site.installed(), steps, site.wanted())
    and every step in steps { goes_forward(site, step.before, step.after) }
}

// Whether `after` has one of each program's own releases, and none that's older than in `before`.
spec fn goes_forward(site: Site, before: Mixture, after: Mixture) -> Bool {
  before.size == site.programs.size
    and after.size == site.programs.size
    and every id, program in site.programs {
      program.releases.has(after[id]) and never_goes_back(program, before[id], after[id])
    }
}

// Whether the steps go from `start` to `end`, each beginning where the last one ended.
spec fn leads(start: Mixture, steps: [Step], end: Mixture) -> Bool {
  if steps.is_empty() { return start == end }
  steps[0].before == start
    and steps[steps.size - 1].after == end
    and every i in 1..steps.size { steps[i].before == steps[i - 1].after }
}

// Turns the mixture after each step into a step. Returns none unless they're a safe route.
pub fn check(site: Site, mixtures: [Mixture]) -> List<Step>? {
  claim if result is some(steps) { is_route(site, steps) }

  var steps = List<Step>(), before = site.installed()
  if not safety.hazards(before).is_empty() { return none }
  for after in mixtures {
    invariant is_safe(before) and leads(site.installed(), steps, before)
    invariant every step in steps { goes_forward(site, step.before, step.after) }

    if not site.offers(after) { return none }
    if before == after or not site.is_upgrade(before, after) { return none }
    if safety.new_hazard(before, after) is not none { return none }
    if not safety.is_prepared(before, after) { return none }
    is_reversible = safety.is_prepared(after, before)
    steps.push(Step { before, after, is_reversible, out: outages.out(before, after) })
    before = after
  }

  if before == site.wanted() { steps } else { none }
}

// Returns the positions of the programs that the step replaces.
pub fn Step.replaced(self) -> List<Int> {
  claim every program: Int { result.has(program) == replaces(self, program) }
  claim every i in 1..result.size { result[i - 1] < result[i] }
  claim not result.is_empty()

  List
    .filled_by(@before.size, program => program)
    .filter(program => @before[program] != @after[program])
}

pub fn Step.is_stop(self) -> Bool {
  claim result == replaces_several(self)

  @replaced().size > 1
}

pub fn Step.installs(self, program: Int) -> Bool {
  @before[program].is_empty() and not @after[program].is_empty()
}

pub fn Step.retires(self, program: Int) -> Bool {
  not @before[program].is_empty() and @after[program].is_empty()
}

// Returns the step that puts the old releases back, if that's safe.
pub fn Step.undoing(self) -> Step? {
  claim (result is not none) == @is_reversible
  claim if result is some(undo) {
    identical(undo.before, @after) and identical(undo.after, @before)
  }

  if not @is_reversible { return none }
  proof outages.undoing_is_alike(@before, @after)
  Step { before: @after, after: @before, is_reversible: true, out: @out }
}

pub spec fn replaces(step: Step, program: Int) -> Bool {
  0 <= program < step.before.size and step.before[program] != step.after[program]
}

pub spec fn replaces_several(step: Step) -> Bool {
  any one in 0..step.before.size {
    any other in 0..one { replaces(step, one) and replaces(step, other) }
  }
}
