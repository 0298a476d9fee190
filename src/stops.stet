// Explains a step that stops several programs, and says how to start them again.
import graph
import ./fields { Slot }
import ./safety { Hazard }
import ./sites { Mixture }
import ./steps { Step }

// Returns what would go wrong if just one of the step's programs were replaced. It's none for a
// program that's only in the group to hand a field over.
pub fn hazard_alone(step: Step, program: Int) -> Hazard? {
  var alone = step.before
  alone[program] = step.after[program]
  safety.new_hazard(step.before, alone)
}

// Orders the programs so that a new field is written before it's read. Programs that each need
// another's new field can't be ordered, and share a stage.
pub fn start_order(programs: [Int], before: Mixture, after: Mixture) -> List<List<Int>> {
  var waits_for = List<(Int, Int)>()
  for reader in programs {
    for field in after[reader].reads {
      if safety.has_writer(before, field.slot) { continue }
      writer = programs.first_where(program => after[program].is_writer_of(field.slot)) else {
        panic("in a safe step, a new field's writer is one of the programs that start")
      }

      waits_for.push((reader, writer))
    }
  }

  graph.strongly_connected_components(programs, waits_for).map(stage => stage.sorted())
}

// Returns the programs that keep running through the step, but read a field of one that stops.
pub fn bystanders(step: Step) -> List<Int> {
  stopped = step.replaced()
  var paused = Set<Slot>()
  for program in stopped {
    for field in step.before[program].writes { paused.add(field.slot) }
  }

  var found = List<Int>()
  for program, release in step.before {
    if release.reads.any(field => paused.has(field.slot)) and not stopped.has(program) {
      found.push(program)
    }
  }

  found
}
