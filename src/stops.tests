import ./planner
import ./samples
import ./sites { Release }

fn is_fed(reader: Release, writers: Mixture) -> Bool {
  reader.reads.all(
    wanted => writers.any(writer => writer.writes.any(own => own.slot == wanted.slot))
  )
}

fn expect_writers_first(programs: [Int], before: Mixture, after: Mixture) {
  stages = start_order(programs, before, after)
  expect stages.flat_map(stage => stage).sorted() == programs

  var have_written = before
  for stage in stages {
    have_written += stage.map(program => after[program])
    expect stage.all(program => is_fed(after[program], have_written))
  }
}

test "no program starts before the writers of what it reads, either way" (seed: Int) {
  route = planner.plan(samples.random_site(seed)) catch :stuck(_) { return }
  for step in route {
    expect_writers_first(step.replaced(), step.before, step.after)
    if step.is_reversible {
      expect_writers_first(step.replaced(), step.after, step.before)
    }
  }
}
