// The proved check that a route keeps a cover.
import ./outages { is_out }
import ./sites { Cover, Mixture, Site }
import ./steps { Step }

// Where a cover lapses, which is to have no program in service. The output says that it "is lost".
pub type Lapse = from_the_start | on(Step)

// Whether one of the cover's programs is in service at first, and all through each step.
pub spec fn keeps(site: Site, route: [Step], cover: Cover) -> Bool {
  is_kept_in(site.installed(), cover) and every step in route { is_kept_through(step, cover) }
}

pub spec fn is_kept_in(mixture: Mixture, cover: Cover) -> Bool {
  any program in cover.programs { is_running(mixture, program) }
}

// Whether the same program is in service before, during and after the step.
pub spec fn is_kept_through(step: Step, cover: Cover) -> Bool {
  is_kept_between(step.before, step.after, cover)
}

pub spec fn is_kept_between(before: Mixture, after: Mixture, cover: Cover) -> Bool {
  any program in cover.programs {
    is_running(before, program)
      and is_running(after, program)
      and not is_out(before, after, program)
  }
}

pub spec fn is_running(mixture: Mixture, program: Int) -> Bool {
  0 <= program < mixture.size and mixture[program].reads.size + mixture[program].writes.size > 0
}

// The harm is the same either way, so a cover that a step keeps is kept by its undoing.
pub proof fn undoing_keeps_it(step: Step, undo: Step, cover: Cover) {
  require identical(undo.before, step.after), identical(undo.after, step.before)
  require is_kept_through(step, cover)
  claim is_kept_through(undo, cover)

  outages.undoing_is_alike(step.before, step.after)
}

// Whether the cover first lapses there, on this route.
pub spec fn is_first_lapse(site: Site, route: [Step], cover: Cover, lapse: Lapse) -> Bool {
  match lapse {
    :from_the_start => not is_kept_in(site.installed(), cover)
    :on(step) => is_kept_in(site.installed(), cover)
      and route.first_where(other => not is_kept_through(other, cover)) == step
  }
}

pub fn first_lapse(site: Site, route: [Step], cover: Cover) -> Lapse? {
  claim (result is none) == keeps(site, route, cover)
  claim if result is some(lapse) { is_first_lapse(site, route, cover, lapse) }

  if cover.programs.all(program => site.programs[program].releases[0].is_empty()) {
    return :from_the_start
  }

  :on(try route.first_where(step => not survives(cover, step)))
}

fn survives(cover: Cover, step: Step) -> Bool {
  claim result == is_kept_through(step, cover)

  cover.programs.any(program => not step.before[program].is_empty() and not step.out.has(program))
}
