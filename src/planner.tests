import ./model { Price }
import ./samples

fn planned_price(site: Site) -> Price? {
  route = plan(site) catch :stuck { return none }
  var price = Price {}
  for step in route {
    expect model.is_safe(step.after)
    expect step.after.all(release => model.can_start(release, step.before))
    expect step.is_reversible == step.before.all(release => model.can_start(release, step.after))
    price = price.with_step(step.before, step.after)
  }

  price
}

test "a route is safe, and as cheap as the model's" (seed: Int) {
  site = samples.random_site(seed)
  expect planned_price(site) == model.lowest_price(site)
}
