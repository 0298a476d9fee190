import ./model
import ./planner
import ./samples
import ./shapes { migrating }
import ./sites { Site }

fn expect_writers_first(step: Step) {
  stages = start_order(step)
  expect stages.flat_map(stage => stage).sorted() == step.replaced()
  expect model.is_finest_start_order(stages, step.before, step.after)
}

test "programs start after their writers, and at once only if they must, either way" (seed: Int) {
  route = planner.plan(samples.random_site(seed)) catch :stuck(_) { return }
  for step in route {
    expect_writers_first(step)
    if step.undoing() is some(undo) { expect_writers_first(undo) }
  }
}

test "a ring starts at once, after what feeds it and before what it feeds" {
  sources: List<List<Int>> = [[2], [3, 4], [1], [2], []]
  programs = List.filled_by(sources.size, id => migrating(id, ["1/1", "2/2"], sources[id]))
  [step] = planner.plan(Site { programs }) else panic("they all have to stop")
  expect start_order(step) == [[4], [1, 2, 3], [0]]
}
